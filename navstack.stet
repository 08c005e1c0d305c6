// Keeps track of where someone is in an application, as a stack of screens for each tab, with modal
// flows above them.
//
// `D` is your type for destinations, and `R` is your type for the results that they return. A
// navigation is a list of steps, which happens wholly or not at all.

pub module

part layout, plan, tickets

// What a call did. A screen that one navigation both opens and closes is in both lists.
pub data Report<D: Owned + Copy, R: Owned + Copy> {
  // The screens that were opened, in that order.
  entered: List<Screen<D>> = [],
  // The screens that were removed, in that order, so each comes before the one it was covering.
  left: List<Screen<D>> = [],
  // One for each screen in `left` that had a ticket, in the same order.
  settled: List<Settlement<R>> = [],
}

// The ticket that this call issued, or the last one if there were several.
pub fn Report.ticket(self) -> Ticket? {
  (try @entered.last_where(screen => screen.ticket is not none)).ticket
}

// How this call settled a ticket, or none if it didn't.
pub fn Report.outcome(self, ticket: Ticket) -> Outcome<R>? {
  (try @settled.first_where(settlement => settlement.ticket == ticket)).outcome
}

// Why a navigation is impossible. A call that fails has changed nothing.
pub type Problem = no_tabs | no_such_tab(Int) | at_root | not_open | no_flow | flow_is_open

Problem is Shown {
  fn text(self) -> Text {
    match self {
      :no_tabs => "there has to be at least one tab"
      :no_such_tab(tab) => "there is no tab {tab}"
      :at_root => "a tab's first screen can't be closed"
      :not_open => "that screen is no longer open"
      :no_flow => "there is no flow to dismiss"
      :flow_is_open => "a tab can't be selected while a flow is open"
    }
  }
}

pub type Navigator<D: Owned + Copy, R: Owned + Copy> { layout: Layout<D> }

// Starts with one tab for each of the roots, and the first tab selected.
pub fn Navigator.new(roots: [D]) -> Navigator<D, R> fails Problem {
  var plan = Plan<D, R> { layout: Layout {} }
  plan.reset(roots)
  Navigator { layout: plan.layout }
}

// The screen that the user is on.
pub fn Navigator.current(self) -> read Screen<D> {
  stack = @stack()
  stack[stack.size - 1]
}

// The stack that the current screen is on top of, from the bottom up.
pub fn Navigator.stack(self) -> [Screen<D>] { @layout.stacks[@layout.front()] }

// Each tab's stack, from the bottom up.
pub fn Navigator.tabs(self) -> [List<Screen<D>>] { @layout.stacks[..@layout.tab_count] }

// Each modal flow's stack. The first is just above the selected tab, and the user is on the last.
pub fn Navigator.flows(self) -> [List<Screen<D>>] { @layout.stacks[@layout.tab_count..] }

// The selected tab's position in `tabs()`.
pub fn Navigator.selected_tab(self) -> Size { @layout.selected_tab }

// Takes the steps in order, as one navigation. If any of them is impossible, none is taken.
pub fn Navigator.navigate(edit self, steps: [Step<D, R>]) -> Report<D, R> fails Problem {
  Plan { layout, report } = plan_for(@layout, steps)
  @layout = layout
  report
}
