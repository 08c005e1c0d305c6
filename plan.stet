// Works out what a navigation would do, on a copy of the layout. Abandoning a navigation is then
// just dropping its plan, with nothing to undo.

part of navstack

// One part of a navigation.
pub type Step<D: Owned + Copy> =
  // Opens a screen above the current one.
  | push(D)
  // Starts a modal flow, which is a new stack above the current one.
  | present(D)
  // Closes the current screen, and opens another in its place.
  | replace(D)
  // Closes the current screen. If that's the only one in a flow, the flow ends.
  | back
  // Makes a screen the current one, by selecting its tab and closing whatever covers it.
  | back_to(ScreenId)
  // Closes all but the first screen of the current stack.
  | back_to_root
  // Closes the topmost flow.
  | dismiss
  // Closes every flow, if there are any.
  | dismiss_all
  // Shows another tab. The one that was showing keeps its stack. No flow may be open.
  | select_tab(Int)
  // Closes every screen, and starts again with a tab for each of these roots.
  | reset(List<D>)

// The layout that a navigation leads to, and what it opens and closes on the way.
type Plan<D: Owned + Copy> {
  layout: Layout<D>,
  entered: List<Screen<D>> = [],
  left: List<Screen<D>> = [],
}

fn plan_for<D: Owned + Copy>(layout: Layout<D>, steps: [Step<D>]) -> Plan<D> fails Problem {
  var plan = Plan { layout }
  for step in steps { plan.apply(step) }
  plan
}

fn Plan.apply(edit self, step: Step<D>) fails Problem {
  front = @layout.front()
  match step {
    :push(destination) => @open(front, destination)
    :present(destination) => @open_stack(destination)
    :replace(destination) => {
      @close_top(front)
      @open(front, destination)
    }
    :back => @close(front, @layout.stacks[front].size - 1)
    :back_to(id) => {
      Position { stack, height } = @layout.find(id) else fail :not_open
      if stack < @layout.tab_count { @layout.selected_tab = stack }
      @uncover(stack, height)
    }
    :back_to_root => @shorten(front, 1)
    :dismiss => {
      if not @layout.has_flow() { fail :no_flow }
      @keep_stacks(front)
    }
    :dismiss_all => @keep_stacks(@layout.tab_count)
    :select_tab(tab) => {
      if not 0 <= tab < @layout.tab_count { fail :no_such_tab(tab) }
      if @layout.has_flow() { fail :flow_is_open }
      @layout.selected_tab = tab
    }
    :reset(roots) => @reset(roots)
  }
}

fn Plan.reset(edit self, roots: [D]) fails Problem {
  if roots.is_empty() { fail :no_tabs }
  @keep_stacks(0)
  for root in roots { @open_stack(root) }
  @layout.tab_count = roots.size
  @layout.selected_tab = 0
}

// Closes the screen that's on top of its stack, and its flow if that leaves it empty.
fn Plan.close(edit self, stack: Size, height: Size) fails Problem {
  if height == 0 and stack < @layout.tab_count { fail :at_root }
  @close_top(stack)
  if height == 0 { @keep_stacks(stack) }
}

// Closes whatever covers a screen. Flows cover the selected tab, and none of the others.
fn Plan.uncover(edit self, stack: Size, height: Size) {
  if stack >= @layout.tab_count or stack == @layout.selected_tab {
    @keep_stacks(max(stack + 1, @layout.tab_count))
  }

  @shorten(stack, height + 1)
}

fn Plan.open_stack(edit self, destination: D) {
  @layout.stacks.push([])
  @open(@layout.stacks.size - 1, destination)
}

// Closes every stack after the first `count`, starting with the last.
fn Plan.keep_stacks(edit self, count: Size) {
  while @layout.stacks.size > count {
    @shorten(@layout.stacks.size - 1, 0)
    @layout.stacks.pop()
  }
}

// Closes a stack's screens from the top down, until `size` are left.
fn Plan.shorten(edit self, stack: Size, size: Size) {
  while @layout.stacks[stack].size > size { @close_top(stack) }
}

// Every screen enters through here.
fn Plan.open(edit self, stack: Size, destination: D) {
  screen = Screen { id: ScreenId { number: @layout.opened }, destination }
  @layout.opened += 1
  @entered.push(screen)
  @layout.stacks[stack].push(screen)
}

// Every screen leaves through here.
fn Plan.close_top(edit self, stack: Size) {
  screen = @layout.stacks[stack].pop() else panic("only a stack with a screen is closed")
  @left.push(screen)
}
