// What each step means, as the README's table gives it. The plan is proved to match this. It shares
// no function with the plan, so that one slip can't change both. None of it is compiled.

part of navstack

// Where the steps so far have led, and what they opened, closed and guarded on the way.
spec data Course<D: Owned + Copy> {
  // The tabs, and then the flows.
  stacks: List<List<Screen<D>>>,
  tab_count: Int,
  selected_tab: Int,
  opened: Int,
  entered: List<Screen<D>>,
  left: List<Screen<D>>,
  new_guards: List<ScreenId>,
}

spec fn Layout.course(self) -> Course<D> {
  Course {
    stacks: @stacks,
    tab_count: @tab_count,
    selected_tab: @selected_tab,
    opened: @opened,
    entered: [],
    left: [],
    new_guards: [],
  }
}

spec fn Plan.course(self) -> Course<D> {
  Course { ..@layout.course(), entered: @entered, left: @left, new_guards: @new_guards }
}

// Where these steps lead, or the problem with the first one that's impossible.
spec fn after_steps<D: Owned + Copy, R: Owned + Copy>(
  start: Course<D>,
  steps: [Step<D, R>],
) -> Course<D> fails Problem {
  last = steps.last() else return start
  after_step(after_steps(start, steps[..steps.size - 1]), last)
}

spec fn after_step<D: Owned + Copy, R: Owned + Copy>(now: Course<D>, step: Step<D, R>) -> Course<D>
    fails Problem {
  flow_count = now.stacks.size - now.tab_count
  front = if flow_count > 0 { now.stacks.size - 1 } else { now.selected_tab }
  top = now.stack(front).size - 1
  match step {
    :push(opening) => now.with_screen(front, opening)
    :present(opening) => now.with_stack(opening)
    :replace(opening) => now.cut(front, top).with_screen(front, opening)
    :back => now.closed(front, top)
    :back_to(id) => {
      (stack, height) = now.place_of(:screen(id))
      selected_tab = if stack < now.tab_count { stack } else { now.selected_tab }
      Course { ..now, selected_tab }.uncovered(stack, height)
    }
    :back_to_root => now.cut(front, 1)
    :finish(ticket, _) => {
      (stack, height) = now.place_of(:ticket(ticket))
      now.uncovered(stack, height).closed(stack, height)
    }
    :dismiss => if flow_count > 0 { now.first_stacks(front) } else { fail :no_flow }
    :dismiss_all => now.first_stacks(now.tab_count)
    :select_tab(tab) => {
      if tab < 0 or tab >= now.tab_count { fail :no_such_tab(tab) }
      if flow_count > 0 { fail :flow_is_open }
      Course { ..now, selected_tab: tab }
    }
    :reset(roots) => {
      if roots.size == 0 { fail :no_tabs }
      Course { ..now.first_stacks(0).with_roots(roots), tab_count: roots.size, selected_tab: 0 }
    }
  }
}

// The tickets that these steps finish, and the results that they give.
spec fn results_given<D: Owned + Copy, R: Owned + Copy>(steps: [Step<D, R>]) -> [(Ticket, R)] {
  steps.filter_map(step => if step is :finish(ticket, value) { (ticket, value) } else { none })
}

// What these steps ask to open, in order.
spec fn openings_in<D: Owned + Copy, R: Owned + Copy>(steps: [Step<D, R>]) -> [Opening<D>] {
  steps.flat_map(step => openings_of(step))
}

spec fn openings_of<D: Owned + Copy, R: Owned + Copy>(step: Step<D, R>) -> [Opening<D>] {
  match step {
    :push(opening) | :present(opening) | :replace(opening) => [opening]
    :reset(roots) => roots.map(root => plain_opening(root))
    :back
      | :back_to(_)
      | :back_to_root
      | :finish(_, _)
      | :dismiss
      | :dismiss_all
      | :select_tab(_) => []
  }
}

spec fn plain_opening<D: Owned + Copy>(destination: D) -> Opening<D> {
  Opening { destination, wants_result: false, is_guarded: false }
}

spec fn Course.stack(self, stack: Int) -> [Screen<D>] {
  if 0 <= stack < @stacks.size { @stacks[stack] } else { [] }
}

// The stack and height of the screen that has a mark.
spec fn Course.place_of(self, mark: Mark<D>) -> (Int, Int) fails Problem {
  stack = @stacks.find_where(screens => screens.any(screen => screen.has(mark))) else fail :not_open
  (stack, @stacks[stack].find_where(screen => screen.has(mark)) else fail :not_open)
}

// Puts a new screen on top of a stack, with a ticket and a guard if they were asked for.
spec fn Course.with_screen(self, stack: Int, opening: Opening<D>) -> Course<D> {
  if not 0 <= stack < @stacks.size { return self }

  // The code panics before it runs out of numbers.
  number = Size.of(@opened) else return self
  id = ScreenId { number }
  ticket: Ticket? = if opening.wants_result { Ticket { number } } else { none }
  screen = Screen { id, destination: opening.destination, ticket }
  Course {
    ..self,
    stacks: @stacks.with_item_at(stack, @stacks[stack] + [screen]),
    opened: @opened + 1,
    entered: @entered + [screen],
    new_guards: if opening.is_guarded { @new_guards + [id] } else { @new_guards },
  }
}

spec fn Course.with_stack(self, opening: Opening<D>) -> Course<D> {
  Course { ..self, stacks: @stacks + [[]] }.with_screen(@stacks.size, opening)
}

spec fn Course.with_roots(self, roots: [D]) -> Course<D> {
  destination = roots.last() else return self
  @with_roots(roots[..roots.size - 1])
    .with_stack(Opening { destination, wants_result: false, is_guarded: false })
}

// Keeps the bottom `size` screens of a stack. The others leave, from the top down.
spec fn Course.cut(self, stack: Int, size: Int) -> Course<D> {
  if not (0 <= stack < @stacks.size and 0 <= size <= @stacks[stack].size) { return self }
  Course {
    ..self,
    stacks: @stacks.with_item_at(stack, @stacks[stack][..size]),
    left: @left + @stacks[stack][size..].reversed(),
  }
}

// Keeps the first `count` stacks. The others' screens leave, starting with the last.
spec fn Course.first_stacks(self, count: Int) -> Course<D> {
  if not 0 <= count <= @stacks.size { return self }
  Course {
    ..self,
    stacks: @stacks[..count],
    left: @left + @stacks[count..].flat_map(screens => screens).reversed(),
  }
}

// A screen is covered by those above it in its stack, and unless its tab is hidden, by later flows.
spec fn Course.uncovered(self, stack: Int, height: Int) -> Course<D> {
  if stack >= @tab_count {
    @first_stacks(stack + 1).cut(stack, height + 1)
  } else if stack == @selected_tab {
    @first_stacks(@tab_count).cut(stack, height + 1)
  } else {
    @cut(stack, height + 1)
  }
}

// Closes a screen that nothing covers. A flow ends with its first screen, and a tab can't.
spec fn Course.closed(self, stack: Int, height: Int) -> Course<D> fails Problem {
  if height > 0 { return @cut(stack, height) }
  if stack < @tab_count { fail :at_root }
  @first_stacks(stack)
}
