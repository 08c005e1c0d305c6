// Changes an open screen's destination in place. A waiting navigation has its own copies of the
// open screens, so those change too, and its plan stays the one that its steps lead to.

part of navstack

// Gives an open screen a new destination at once, even if it's covered or hidden, or a navigation
// is waiting. The screen keeps its id, ticket, guard and place, and no guard is asked.
pub fn Navigator.set_destination(edit self, screen: ScreenId, destination: D) fails Problem {
  claim never panics
  claim terminates

  claim if (old @layout).tally(:screen(screen)) > 0 { succeeds } else { fails :not_open }
  claim if fails { identical(self, old self) }
  claim if succeeds {
    identical(@layout, (old @layout).updated(screen, destination))
  }

  claim identical(@guarded, old @guarded) and @next_question == old @next_question

  // The same navigation waits on the same question, with the same yeses.
  claim identical(@waiting?.steps, (old @waiting)?.steps)
    and identical(@waiting?.agreed, (old @waiting)?.agreed)
  claim if succeeds and old @waiting is some(before) {
    @waiting is some(waiting)
      and waiting.question.id == before.question.id
      and identical(waiting.question.screen, before.question.screen.updated(screen, destination))
      and waiting.plan.is_update_of(before.plan, screen, destination)
  }

  if @layout.find(open => open.id == screen) is none { fail :not_open }
  spec before = self
  prove screen.number < @layout.opened
  proof update_repeats_nothing(@layout, screen, destination)
  @layout.update(screen, destination)
  if edit @waiting is some(waiting) {
    spec plan = waiting.plan
    spec in_question = waiting.question.screen
    waiting.plan.update(screen, destination)
    waiting.question.screen.update(screen, destination)
    proof plan_survives_update(
      before.layout, waiting.steps, plan, waiting.plan, screen, destination,
    )
    proof update_keeps_screen(plan.left, in_question, screen, destination)
    prove @layout.tally(:exactly(waiting.question.screen)) > 0
  }
}

// A screen that was open at the start either stays or leaves, and never enters.
fn Plan.update(edit self, id: ScreenId, destination: D) {
  proved require id.number < @start.opened

  claim @is_update_of(old self, id, destination)

  @start = proof_only(@start.updated(id, destination))
  @layout.update(id, destination)
  update_screens(edit @left, id, destination)
  proof update_is_accounted_for(
    old @start,
    old @layout,
    @entered,
    old @left,
    @settled,
    id,
    destination,
  )
}

fn Layout.update(edit self, id: ScreenId, destination: D) {
  claim identical(self, (old self).updated(id, destination))

  for edit stack in @stacks { update_screens(edit stack, id, destination) }
}

fn update_screens<D: Owned + Copy>(edit screens: List<Screen<D>>, id: ScreenId, destination: D) {
  claim identical(screens, updated(old screens, id, destination))

  for edit screen in screens { screen.update(id, destination) }
}

// Leaves a screen with any other id alone.
fn Screen.update(edit self, id: ScreenId, destination: D) {
  if @id == id { @destination = destination }
}

// What an update means. None of this is compiled.

spec fn Screen.updated(self, id: ScreenId, destination: D) -> Screen<D> {
  if @id == id { Screen { id, destination, ticket: @ticket } } else { self }
}

spec fn updated<D: Owned + Copy>(
  screens: [Screen<D>],
  id: ScreenId,
  destination: D,
) -> [Screen<D>] {
  screens.map(screen => screen.updated(id, destination))
}

spec fn Layout.updated(self, id: ScreenId, destination: D) -> Layout<D> {
  Layout { ..self, stacks: @stacks.map(stack => updated(stack, id, destination)) }
}

spec fn Course.updated(self, id: ScreenId, destination: D) -> Course<D> {
  Course {
    ..self,
    stacks: @stacks.map(stack => updated(stack, id, destination)),
    left: updated(@left, id, destination),
  }
}

// Whether two plans differ only by an update.
spec fn Plan.is_update_of(self, before: Plan<D, R>, id: ScreenId, destination: D) -> Bool {
  identical(@start, before.start.updated(id, destination))
    and identical(@layout, before.layout.updated(id, destination))
    and identical(@left, updated(before.left, id, destination))
    and identical(@entered, before.entered)
    and identical(@settled, before.settled)
    and identical(@new_guards, before.new_guards)
}
