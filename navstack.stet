// Keeps track of where someone is in an application, as a stack of screens for each tab, with modal
// flows above them.
//
// `D` is your type for destinations, and `R` is your type for the results that they return. A
// navigation is a list of steps, which happens wholly or not at all.

pub module

// An importer's release checks this too, and may not use the claims. So where only a claim shows
// that an index is in range, the code says `else panic`, and `claim never panics` rules that out.
must only panic explicitly

import json { Json, RawJson }

// The code, with each function's own claims.
part guards, layout, plan, restoring, saving, tickets, updating

// The definitions that claims all over the package use. Any other is in the file that needs it.
part accounting, meaning

// The rules that take more than one function's claims to state.
part laws/app, laws/harms, laws/restoring, laws/sequences

// The lemmas, which only help the prover.
part proofs/accounting, proofs/meaning, proofs/restoring, proofs/updating

pub type Status<D: Owned + Copy> =
  // The whole navigation has happened.
  | done
  // The navigation waits until this question is answered.
  | waiting(Question<D>)
  // A guard said no, so the navigation was dropped.
  | refused
  // The answer was late or repeated, and changed nothing.
  | ignored

// What a call did. The lists are empty unless the status is `done`. A screen that one navigation
// both opens and closes is in both `entered` and `left`.
pub data Report<D: Owned + Copy, R: Owned + Copy> {
  status: Status<D>,
  // The screens that were opened, in that order.
  entered: List<Screen<D>> = [],
  // The screens that were removed, in that order, so each comes before the one it was covering.
  left: List<Screen<D>> = [],
  // One for each screen in `left` that had a ticket, in the same order.
  settled: List<Settlement<R>> = [],
}

// The ticket that this call issued, or the last one if there were several.
pub fn Report.ticket(self) -> Ticket? {
  claim never panics
  claim (result is none) == every screen in @entered { screen.ticket is none }
  claim every at, screen in @entered {
    if screen.ticket is not none and every later in @entered[at + 1..] { later.ticket is none } {
      result == screen.ticket
    }
  }

  (try @entered.last_where(screen => screen.ticket is not none)).ticket
}

// How this call settled a ticket, or none if it didn't.
pub fn Report.outcome(self, ticket: Ticket) -> Outcome<R>? {
  claim never panics
  claim (result is none) == (times_settled(@settled, ticket) == 0)
  claim if result is some(outcome) {
    any settlement in @settled { identical(settlement, Settlement { ticket, outcome }) }
  }

  (try @settled.first_where(settlement => settlement.ticket == ticket)).outcome
}

// Why a navigation is impossible. A call that fails has changed nothing.
pub type Problem = no_tabs | no_such_tab(Int) | at_root | not_open | no_flow | flow_is_open | busy

Problem is Shown {
  fn text(self) -> Text {
    match self {
      :no_tabs => "there has to be at least one tab"
      :no_such_tab(tab) => "there is no tab {tab}"
      :at_root => "a tab's first screen can't be closed"
      :not_open => "that screen is no longer open"
      :no_flow => "there is no flow to dismiss"
      :flow_is_open => "a tab can't be selected while a flow is open"
      :busy => "another navigation is waiting for a guard's answer"
    }
  }
}

pub type Navigator<D: Owned + Copy, R: Owned + Copy> {
  layout: Layout<D>,
  guarded: Set<ScreenId> = Set(),
  // While a navigation waits, only an update changes the layout, and it changes the plan to match.
  waiting: WaitingNavigation<D, R>? = none,
  // The next question's number, which is also how many have ever been asked.
  next_question: Size = 0,
}
  claim @layout.is_whole()
  claim every mark: Mark<D> {
    @layout.tally(mark) <= if mark.number() < @layout.opened { 1 } else { 0 }
  }
  claim every id: ScreenId {
    if @guarded.has(id) { @layout.tally(:screen(id)) > 0 }
  }
  claim if @waiting is some(waiting) { waiting.is_sound(@layout, @guarded, @next_question) }

  // This holds from `new` or `restore` on. It isn't part of `is_sound`, since an importer that
  // relies on the claims above has to prove them again, and can't prove this one.
  claim every pub method {
    if (old self).has_steps_of_plan() { @has_steps_of_plan() }
  }

  // A question that has been answered is never open again.
  claim every pub method {
    every question: QuestionId {
      if (old self).is_answered(question) { @is_answered(question) }
    }
  }

// Starts with one tab for each of the roots, and the first tab selected.
pub fn Navigator.new(roots: [D]) -> Navigator<D, R> fails Problem {
  claim never panics except [next_number]
  claim if roots.is_empty() { fails :no_tabs } else { succeeds }
  claim if succeeds {
    have_only_roots(result.tabs(), roots) and result.flows().is_empty()
  }

  claim if succeeds {
    result.selected_tab() == 0 and result.guarded.is_empty() and result.waiting is none
  }

  layout = Layout<D> {}
  var plan = Plan<D, R> { start: proof_only(layout), layout }
  plan.reset(roots)
  Navigator { layout: plan.layout }
}

// The screen that the user is on.
pub fn Navigator.current(self) -> read Screen<D> {
  claim never panics
  claim identical(result, @stack().last())

  @stack().last() else panic("no tab or flow is empty")
}

// The stack that the current screen is on top of, from the bottom up.
pub fn Navigator.stack(self) -> [Screen<D>] {
  claim never panics
  claim identical(result, @flows().last() else @tabs()[@selected_tab()])

  @layout.stack(@layout.front())
}

// Each tab's stack, from the bottom up.
pub fn Navigator.tabs(self) -> [List<Screen<D>>] {
  claim never panics
  claim result.size == @layout.tab_count and identical(result + @flows(), @layout.stacks)
  claim every stack in result { stack.size > 0 }

  @layout.stacks.slice(0, @layout.tab_count) else panic("each tab has a stack")
}

// Each modal flow's stack. The first is just above the selected tab, and the user is on the last.
pub fn Navigator.flows(self) -> [List<Screen<D>>] {
  claim never panics
  claim every stack in result { stack.size > 0 }

  @layout.stacks.slice(@layout.tab_count, @layout.stacks.size) else panic("each tab has a stack")
}

// The selected tab's position in `tabs()`.
pub fn Navigator.selected_tab(self) -> Size {
  claim never panics
  claim result == @layout.selected_tab and result < @tabs().size

  @layout.selected_tab
}

// Takes the steps in order, as one navigation. If any of them is impossible, none is taken. If
// they would remove a guarded screen, they wait until `answer` is called.
//
// This fails with `busy` while another navigation waits. To replace that one, answer no first.
pub fn Navigator.navigate(edit self, steps: [Step<D, R>]) -> Report<D, R> fails Problem {
  // It can only run out of numbers for screens or questions.
  claim never panics except [next_number]
  claim terminates

  claim if old @waiting is not none { fails :busy }
  claim if fails { identical(self, old self) }
  claim if old @waiting is none and plan_for(old @layout, steps) returns plan {
    succeeds and @waits_or_did(plan, old self, result)
  }

  // It's accepted exactly when every step is possible, and otherwise names the first problem.
  spec asked_for = after_steps((old @layout).course(), steps)
  claim if old @waiting is none and asked_for succeeds { succeeds }
  claim if old @waiting is none and asked_for fails problem { fails problem }

  claim if succeeds { plan_for(old @layout, steps) returns _ }
  claim if succeeds {
    accounts_for(old @layout, @layout, result.entered, result.left, result.settled)
  }

  // A new navigation starts with nobody's consent.
  claim if succeeds { @heeds_guards(old self, result, _ => false) }

  if @waiting is not none { fail :busy }
  @ask_or_commit(plan_for(@layout, steps), steps, Set())
}

// Carries out a plan. Nothing else opens, closes or moves a screen.
fn Navigator.commit(edit self, take plan: Plan<D, R>) -> Report<D, R> {
  proved require plan.layout.is_whole() and identical(plan.start, @layout) and @waiting is none

  claim every id: ScreenId {
    @is_guarded(id)
      == (((old self).is_guarded(id) or (old plan).new_guards.has(id))
        and tally(result.left, :screen(id)) == 0)
  }

  claim @has_opened((old plan).openings(), result)

  Plan { layout, entered, left, settled, new_guards, .. } = take plan
  @layout = layout
  @guarded.extend(new_guards)
  spec all_guarded = @guarded
  for done, screen in left {
    invariant every id: ScreenId {
      @guarded.has(id) == (all_guarded.has(id) and tally(left[..done], :screen(id)) == 0)
    }

    _ = @guarded.swap_remove(screen.id)
  }

  Report { status: :done, entered, left, settled }
}

// Counts one more screen or question, and panics after 2^56 of them. The claims excuse any panic
// that's written here, so it does nothing else.
fn next_number(number: Size) -> Size {
  claim result == number + 1

  Size.of(number + 1) else panic("a navigator needs fewer than 2^56 screens and questions")
}

// The claims are written in terms of these definitions, which are never compiled.

// Whether a call either kept all of a plan for later, or carried all of it out.
spec fn Navigator.waits_or_did(
  self,
  plan: Plan<D, R>,
  before: Navigator<D, R>,
  report: Report<D, R>,
) -> Bool {
  match report.status {
    :waiting(question) => @did_nothing(before, report)
      and @waiting is some(waiting)
      and identical(waiting.plan, plan)
      and identical(waiting.question, question)
    :done => @waiting is none
      and identical(@layout, plan.layout)
      and identical(report.entered, plan.entered)
      and identical(report.left, plan.left)
      and identical(report.settled, plan.settled)
      and @has_opened(plan.openings(), report)
      and every id: ScreenId {
        @is_guarded(id)
          == ((before.is_guarded(id) or plan.new_guards.has(id))
            and tally(plan.left, :screen(id)) == 0)
      }
    :refused | :ignored => false
  }
}

// Whether each screen that entered is as it was asked for, with its guard unless it has left again.
spec fn Navigator.has_opened(self, openings: [Opening<D>], report: Report<D, R>) -> Bool {
  opaque

  report.entered.size == openings.size and every at, screen in report.entered {
    identical(screen.destination, openings[at].destination)
      and (screen.ticket is not none) == openings[at].wants_result
      and @is_guarded(screen.id)
        == (openings[at].is_guarded and tally(report.left, :screen(screen.id)) == 0)
  }
}

// Whether a call left every stack, ticket and guard as it was, and reported no change.
spec fn Navigator.did_nothing(self, before: Navigator<D, R>, report: Report<D, R>) -> Bool {
  identical(@layout, before.layout)
    and identical(@guarded, before.guarded)
    and report.entered.is_empty()
    and report.left.is_empty()
    and report.settled.is_empty()
}
