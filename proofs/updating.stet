// Why an update leaves a waiting navigation sound. Its plan still accounts for every screen, and is
// still the one that its steps lead to, since no step looks at an open screen's destination.

part of navstack

// The mark that a screen must have had, to have this one after an update. It's none if no screen
// can have this one then.
spec fn Mark.before_update(self, id: ScreenId, destination: D) -> Mark<D>? {
  if self is :exactly(screen) and screen.id == id {
    if identical(screen.destination, destination) {
      :id_and_ticket(id, screen.ticket)
    } else {
      none
    }
  } else {
    self
  }
}

// Each count after an update is a count from before it, so the rules about every mark carry over.
proof fn tally_after_update<D: Owned + Copy>(
  screens: [Screen<D>],
  id: ScreenId,
  destination: D,
  mark: Mark<D>,
) {
  about tally(updated(screens, id, destination), mark)

  claim tally(updated(screens, id, destination), mark)
    == if mark.before_update(id, destination) is some(was) { tally(screens, was) } else { 0 }
}

proof fn layout_tally_after_update<D: Owned + Copy>(
  layout: Layout<D>,
  id: ScreenId,
  destination: D,
  mark: Mark<D>,
) {
  about layout.updated(id, destination).tally(mark)

  claim layout.updated(id, destination).tally(mark)
    == if mark.before_update(id, destination) is some(was) { layout.tally(was) } else { 0 }
}

proof fn update_repeats_nothing<D: Owned + Copy>(layout: Layout<D>, id: ScreenId, destination: D) {
  require every mark: Mark<D> {
    layout.tally(mark) <= if mark.number() < layout.opened { 1 } else { 0 }
  }

  claim every mark: Mark<D> {
    layout.updated(id, destination).tally(mark) <= if mark.number() < layout.opened { 1 } else { 0 }
  } by {
    layout_tally_after_update(layout, id, destination, mark)
  }
}

proof fn update_of_closed_screen<D: Owned + Copy>(layout: Layout<D>, id: ScreenId, destination: D) {
  claim if layout.tally(:screen(id)) == 0 { identical(layout.updated(id, destination), layout) }
}

proof fn update_keeps_screen<D: Owned + Copy>(
  screens: [Screen<D>],
  screen: Screen<D>,
  id: ScreenId,
  destination: D,
) {
  claim if tally(screens, :exactly(screen)) > 0 {
    tally(updated(screens, id, destination), :exactly(screen.updated(id, destination))) > 0
  }
}

proof fn update_keeps_tickets<D: Owned + Copy>(screens: [Screen<D>], id: ScreenId, destination: D) {
  claim updated(screens, id, destination).filter_map(screen => screen.ticket)
    == screens.filter_map(screen => screen.ticket)

  if screens.size > 0 {
    update_keeps_tickets(screens[..screens.size - 1], id, destination)
  }
}

proof fn update_is_accounted_for<D: Owned + Copy, R: Owned + Copy>(
  before: Layout<D>,
  after: Layout<D>,
  entered: [Screen<D>],
  left: [Screen<D>],
  settled: [Settlement<R>],
  id: ScreenId,
  destination: D,
) {
  require accounts_for(before, after, entered, left, settled), id.number < before.opened

  claim accounts_for(
    before.updated(id, destination),
    after.updated(id, destination),
    entered,
    updated(left, id, destination),
    settled,
  )

  prove every mark: Mark<D> {
    after.updated(id, destination).tally(mark)
      == before.updated(id, destination).tally(mark)
        + tally(entered, mark)
        - tally(updated(left, id, destination), mark)
  } by {
    layout_tally_after_update(after, id, destination, mark)
    layout_tally_after_update(before, id, destination, mark)
  }

  update_keeps_tickets(left, id, destination)
  prove every screen: Screen<D> {
    if tally(left, :exactly(screen)) > 0 {
      tally(updated(left, id, destination), :exactly(screen.updated(id, destination))) > 0
    }
  }
}

// Updating a waiting navigation's plan gives what planning its steps again would.
proof fn plan_survives_update<D: Owned + Copy, R: Owned + Copy>(
  layout: Layout<D>,
  steps: [Step<D, R>],
  before: Plan<D, R>,
  after: Plan<D, R>,
  id: ScreenId,
  destination: D,
) {
  require after.is_update_of(before, id, destination), id.number < layout.opened

  claim if is_plan_for(layout, steps, before) {
    is_plan_for(layout.updated(id, destination), steps, after)
  }

  steps_ignore_update(layout.course(), steps, id, destination)
  prove identical(
    layout.updated(id, destination).course(),
    layout.course().updated(id, destination),
  )
}

// Updating a screen and then taking some steps is the same as taking them and then updating it.
proof fn steps_ignore_update<D: Owned + Copy, R: Owned + Copy>(
  start: Course<D>,
  steps: [Step<D, R>],
  id: ScreenId,
  destination: D,
) {
  require id.number < start.opened

  claim if after_steps(start, steps) returns end {
    id.number < end.opened
      and after_steps(start.updated(id, destination), steps) returns other
      and identical(other, end.updated(id, destination))
  }

  if steps.last() is some(last) {
    steps_ignore_update(start, steps[..steps.size - 1], id, destination)
    if after_steps(start, steps[..steps.size - 1]) returns now {
      step_ignores_update(now, last, id, destination)
    }
  }
}

proof fn step_ignores_update<D: Owned + Copy, R: Owned + Copy>(
  now: Course<D>,
  step: Step<D, R>,
  id: ScreenId,
  destination: D,
) {
  require id.number < now.opened

  claim if after_step(now, step) returns next {
    id.number < next.opened
      and after_step(now.updated(id, destination), step) returns other
      and identical(other, next.updated(id, destination))
  }

  if step is :back_to(target) and now.place_of(:screen(target)) returns place {
    (stack, height) = place
    selected_tab = if stack < now.tab_count { stack } else { now.selected_tab }
    place_of_ignores_update(now, :screen(target), id, destination)
    uncovered_ignores_update(Course { ..now, selected_tab }, stack, height, id, destination)
  }

  if step is :reset(roots) {
    first_stacks_ignores_update(now, 0, id, destination)
    with_roots_ignores_update(now.first_stacks(0), roots, id, destination)
  }
}

// The same goes for each piece that meaning.stet builds a step from.

proof fn cut_ignores_update<D: Owned + Copy>(
  now: Course<D>,
  stack: Int,
  size: Int,
  id: ScreenId,
  destination: D,
) {
  about now.cut(stack, size), now.updated(id, destination)

  claim identical(
    now.updated(id, destination).cut(stack, size),
    now.cut(stack, size).updated(id, destination),
  )
}

proof fn first_stacks_ignores_update<D: Owned + Copy>(
  now: Course<D>,
  count: Int,
  id: ScreenId,
  destination: D,
) {
  about now.first_stacks(count), now.updated(id, destination)

  claim identical(
    now.updated(id, destination).first_stacks(count),
    now.first_stacks(count).updated(id, destination),
  )

  if 0 <= count <= now.stacks.size {
    joining_ignores_update(now.stacks[count..], id, destination)
    prove identical(
      now.updated(id, destination).stacks[count..],
      now.stacks[count..].map(stack => updated(stack, id, destination)),
    )
  }
}

proof fn joining_ignores_update<D: Owned + Copy>(
  stacks: [List<Screen<D>>],
  id: ScreenId,
  destination: D,
) {
  claim identical(
    stacks.map(stack => updated(stack, id, destination)).flat_map(screens => screens),
    updated(stacks.flat_map(screens => screens), id, destination),
  )

  if stacks.size > 0 {
    joining_ignores_update(stacks[..stacks.size - 1], id, destination)
  }
}

proof fn uncovered_ignores_update<D: Owned + Copy>(
  now: Course<D>,
  stack: Int,
  height: Int,
  id: ScreenId,
  destination: D,
) {
  claim identical(
    now.updated(id, destination).uncovered(stack, height),
    now.uncovered(stack, height).updated(id, destination),
  )
}

proof fn with_screen_ignores_update<D: Owned + Copy>(
  now: Course<D>,
  stack: Int,
  opening: Opening<D>,
  id: ScreenId,
  destination: D,
) {
  about now.with_screen(stack, opening), now.updated(id, destination)

  claim if id.number < now.opened {
    identical(
      now.updated(id, destination).with_screen(stack, opening),
      now.with_screen(stack, opening).updated(id, destination),
    )
  }
}

proof fn with_stack_ignores_update<D: Owned + Copy>(
  now: Course<D>,
  opening: Opening<D>,
  id: ScreenId,
  destination: D,
) {
  about now.with_stack(opening), now.updated(id, destination)

  claim if id.number < now.opened {
    identical(
      now.updated(id, destination).with_stack(opening),
      now.with_stack(opening).updated(id, destination),
    )
  }
}

proof fn with_roots_ignores_update<D: Owned + Copy>(
  now: Course<D>,
  roots: [D],
  id: ScreenId,
  destination: D,
) {
  about now.with_roots(roots), now.updated(id, destination)

  claim now.opened <= now.with_roots(roots).opened
  claim if id.number < now.opened {
    identical(
      now.updated(id, destination).with_roots(roots),
      now.with_roots(roots).updated(id, destination),
    )
  }

  if roots.size > 0 {
    with_roots_ignores_update(now, roots[..roots.size - 1], id, destination)
  }
}

proof fn place_of_ignores_update<D: Owned + Copy>(
  now: Course<D>,
  mark: Mark<D>,
  id: ScreenId,
  destination: D,
) {
  about now.updated(id, destination).place_of(mark)

  claim if mark is not :exactly(_) and now.place_of(mark) returns place {
    now.updated(id, destination).place_of(mark) returns other and other == place
  }
}
