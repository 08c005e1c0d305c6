// Works out what a navigation would do, on a copy of the layout. Abandoning a navigation is then
// just dropping its plan, with nothing to undo.

part of navstack

// A destination, and how to open it.
pub data Opening<D: Owned + Copy> { destination: D, wants_result: Bool, is_guarded: Bool }

// Says what a step opens, as in `:push(to(:cart))`. With `wants_result`, the screen gets a ticket.
// With `is_guarded`, later navigations have to ask before they remove it.
pub fn to<D: Owned + Copy>(
  take destination: D,
  wants_result: Bool = false,
  is_guarded: Bool = false,
) -> Opening<D> {
  claim identical(result.destination, old destination)
  claim result.wants_result == wants_result and result.is_guarded == is_guarded

  Opening { destination, wants_result, is_guarded }
}

// One part of a navigation. A step that closes a screen cancels its ticket, unless it's `finish`
// and names that ticket.
pub type Step<D: Owned + Copy, R: Owned + Copy> =
  // Opens a screen above the current one.
  | push(Opening<D>)
  // Starts a modal flow, which is a new stack above the current one.
  | present(Opening<D>)
  // Closes the current screen, and opens another in its place.
  | replace(Opening<D>)
  // Closes the current screen. If that's the only one in a flow, the flow ends.
  | back
  // Makes a screen the current one, by selecting its tab and closing whatever covers it.
  | back_to(ScreenId)
  // Closes all but the first screen of the current stack.
  | back_to_root
  // Closes a ticket's screen and whatever covers it, and settles the ticket with a result. To
  // finish a whole flow, give the ticket of its first screen. The selected tab doesn't change.
  | finish(Ticket, R)
  // Closes the topmost flow.
  | dismiss
  // Closes every flow, if there are any.
  | dismiss_all
  // Shows another tab. The one that was showing keeps its stack. No flow may be open.
  | select_tab(Int)
  // Closes every screen, and starts again with a tab for each of these roots.
  | reset(List<D>)

// The layout that a navigation leads to, and what it opens and closes on the way.
type Plan<D: Owned + Copy, R: Owned + Copy> {
  start: ProofOnly<Layout<D>>,
  layout: Layout<D>,
  entered: List<Screen<D>> = [],
  left: List<Screen<D>> = [],
  settled: List<Settlement<R>> = [],
  new_guards: List<ScreenId> = [],
}
  claim accounts_for(@start, @layout, @entered, @left, @settled)
  claim @layout.opened == @start.opened + @entered.size
  claim every screen in @entered { screen.id.number < @layout.opened }
  claim every id in @new_guards {
    id.number < @layout.opened and tally(@entered, :screen(id)) > 0
  }
  claim every method except [update] { identical(@start, old @start) }

fn plan_for<D: Owned + Copy, R: Owned + Copy>(layout: Layout<D>, steps: [Step<D, R>]) -> Plan<D, R>
    fails Problem {
  proved require layout.is_whole()

  claim if succeeds { result.layout.is_whole() and identical(result.start, layout) }

  // The plan holds just what the steps ask for, and it only fails where one of them is impossible.
  claim if succeeds { is_plan_for(layout, steps, result) }
  claim if fails problem { after_steps(layout.course(), steps) fails problem }

  // It uses no more numbers than the steps open screens.
  claim before next_number(number) { number < layout.opened + openings_in(steps).size }

  var plan = Plan<D, R> { start: proof_only(layout), layout }
  for done, step in steps {
    invariant after_steps(layout.course(), steps[..done]) returns course
      and identical(plan.course(), course)

    invariant plan.layout.opened == layout.opened + openings_in(steps[..done]).size

    prove openings_in(steps[..=done]).size <= openings_in(steps).size
    proof first_problem_stands(layout.course(), steps, done + 1)
    plan.apply(step)
  }

  plan
}

fn Plan.apply(edit self, step: Step<D, R>) fails Problem {
  proved require @layout.is_whole()

  claim if succeeds { @layout.is_whole() }
  claim if succeeds {
    identical(results_in(@settled), results_in(old @settled) + results_given([step]))
  }

  claim if succeeds {
    after_step((old self).course(), step) returns course and identical(@course(), course)
  }

  claim if fails problem { after_step((old self).course(), step) fails problem }
  claim if succeeds {
    identical(@openings(), (old self).openings() + openings_of(step))
  }

  claim before next_number(number) { number < old @layout.opened + openings_of(step).size }

  front = @layout.front()
  match step {
    :push(opening) => @open(front, opening)
    :present(opening) => @open_stack(opening)
    :replace(opening) => {
      @close_top(front, :canceled)
      @open(front, opening)
    }
    :back => @close(front, :canceled)
    :back_to(id) => {
      Position { stack, height } = @layout.find(screen => screen.id == id) else fail :not_open
      if stack < @layout.tab_count { @layout.selected_tab = stack }
      @uncover(stack, height)
    }
    :back_to_root => @shorten(front, 1)
    :finish(ticket, value) => {
      Position { stack, height } =
        @layout.find(screen => screen.ticket == ticket) else fail :not_open
      @uncover(stack, height)
      @close(stack, :returned(value))
    }
    :dismiss => {
      if not @layout.has_flow() { fail :no_flow }
      @keep_stacks(front)
    }
    :dismiss_all => @keep_stacks(@layout.tab_count)
    :select_tab(tab) => {
      if not 0 <= tab < @layout.tab_count { fail :no_such_tab(tab) }
      if @layout.has_flow() { fail :flow_is_open }
      @layout.selected_tab = tab
    }
    :reset(roots) => @reset(roots)
  }
}

fn Plan.reset(edit self, roots: [D]) fails Problem {
  claim fails == roots.is_empty()
  claim @only_canceled(old self)
  claim if succeeds {
    @layout.is_whole() and have_only_roots(@layout.stacks, roots)
  }

  claim if fails {
    fails :no_tabs
  } else {
    identical(@course(), Course {
      ..(old self).course().first_stacks(0).with_roots(roots),
      tab_count: roots.size,
      selected_tab: 0,
    })
  }

  claim if succeeds {
    identical(@openings(), (old self).openings() + roots.map(root => plain_opening(root)))
  }

  claim before next_number(number) { number < old @layout.opened + roots.size }

  if roots.is_empty() { fail :no_tabs }
  @keep_stacks(0)
  for done, root in roots {
    invariant have_only_roots(@layout.stacks, roots[..done])
    invariant @layout.opened == old @layout.opened + done
    invariant identical(@course(), (old self).course().first_stacks(0).with_roots(roots[..done]))
    invariant identical(
      @openings(),
      (old self).openings() + roots[..done].map(root => plain_opening(root)),
    )

    @open_stack(to(root))
  }

  @layout.tab_count = roots.size
  @layout.selected_tab = 0
}

// Closes the screen that's on top of its stack, and its flow if that leaves it empty.
fn Plan.close(edit self, stack: Size, take outcome: Outcome<R>) fails Problem {
  proved require stack < @layout.stacks.size and @layout.stacks[stack].size > 0

  is_only_screen = @layout.stack(stack).size == 1
  if is_only_screen and stack < @layout.tab_count { fail :at_root }
  @close_top(stack, outcome)
  if is_only_screen { @keep_stacks(stack) }
}

// Closes whatever covers a screen. Flows cover the selected tab, and none of the others.
fn Plan.uncover(edit self, stack: Size, height: Size) {
  // This is a plain `require` because `stack + 1` and `height + 1` below have to fit in a Size, and
  // a release that doesn't use the claims can't learn that from a `proved require`. Both callers
  // prove it from what `find` returns, so it's never tested.
  require stack < @layout.stacks.size and height < @layout.stacks[stack].size
  proved require @layout.is_whole()

  claim @only_canceled(old self)
  claim @layout.is_whole() and @layout.tab_count == old @layout.tab_count
  claim stack < @layout.stacks.size
    and identical(@layout.stacks[stack], (old @layout.stacks)[stack][..=height])
  claim identical(@course(), (old self).course().uncovered(stack, height))

  if stack >= @layout.tab_count or stack == @layout.selected_tab {
    @keep_stacks(max(stack + 1, @layout.tab_count))
  }

  @shorten(stack, height + 1)
}

fn Plan.open_stack(edit self, opening: Opening<D>) {
  claim before next_number(number) { number == old @layout.opened }

  @layout.stacks.push([])
  @open(@layout.stacks.size - 1, opening)
}

// Closes every stack after the first `count`, starting with the last.
fn Plan.keep_stacks(edit self, count: Size) {
  claim @only_canceled(old self)
  claim @has_stacks((old @layout.stacks).first_items(count), old self)
  claim identical(@course(), (old self).course().first_stacks(count))

  while @layout.stacks.size > count {
    decreases @layout.stacks.size
    invariant identical(@course(), (old self).course().first_stacks(@layout.stacks.size))

    @shorten(@layout.stacks.size - 1, 0)
    @layout.stacks.pop()
  }
}

// Closes a stack's screens from the top down, until `size` are left.
fn Plan.shorten(edit self, stack: Size, size: Size) {
  proved require stack < @layout.stacks.size and size <= @layout.stacks[stack].size

  spec stacks = old @layout.stacks

  claim @only_canceled(old self)
  claim @has_stacks(stacks.with_item_at(stack, stacks[stack][..size]), old self)
  claim identical(@course(), (old self).course().cut(stack, size))

  for height in reverse size..@layout.stack(stack).size {
    invariant identical(@course(), (old self).course().cut(stack, height))

    @close_top(stack, :canceled)
  }
}

// Every screen enters through here, and so does every ticket.
fn Plan.open(edit self, stack: Size, opening: Opening<D>) {
  proved require stack < @layout.stacks.size

  claim identical(@openings(), (old self).openings() + [opening])

  id = ScreenId { number: @layout.opened }
  ticket: Ticket? = if opening.wants_result { Ticket { number: id.number } } else { none }
  screen = Screen { id, destination: opening.destination, ticket }
  @layout.opened = next_number(@layout.opened)
  if opening.is_guarded { @new_guards.push(id) }
  @entered.push(screen)
  @layout.stack(stack).push(screen)
}

// Every screen leaves through here, which is what settles its ticket.
fn Plan.close_top(edit self, stack: Size, take outcome: Outcome<R>) {
  proved require stack < @layout.stacks.size and @layout.stacks[stack].size > 0

  screen = @layout.stack(stack).pop() else panic("only a stack with a screen is closed")
  if screen.ticket is some(ticket) { @settled.push(Settlement { ticket, outcome }) }
  @left.push(screen)
}

// Whether these steps are possible, and the plan holds just what they ask for.
spec fn is_plan_for<D: Owned + Copy, R: Owned + Copy>(
  layout: Layout<D>,
  steps: [Step<D, R>],
  plan: Plan<D, R>,
) -> Bool {
  opaque

  after_steps(layout.course(), steps) returns course
    and identical(plan.course(), course)
    // Each screen gets a ticket and a guard exactly if its own step asked for them.
    and identical(plan.openings(), openings_in(steps))
    // The results that are delivered are exactly those that the steps give, each to its own ticket.
    and identical(results_in(plan.settled), results_given(steps))
}

// Whether the layout now has these stacks, with the same tabs as before and the same one selected.
spec fn Plan.has_stacks(self, stacks: [List<Screen<D>>], before: Plan<D, R>) -> Bool {
  identical(@layout.stacks, stacks)
    and @layout.tab_count == before.layout.tab_count
    and @layout.selected_tab == before.layout.selected_tab
}

// Whether no ticket has been given a result since then.
spec fn Plan.only_canceled(self, before: Plan<D, R>) -> Bool {
  identical(results_in(@settled), results_in(before.settled))
}
