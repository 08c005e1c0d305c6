// Changes an open screen's destination in place. A held navigation has its own copies of the open
// screens, so those change too, and its plan stays the one that its steps lead to.

part of navstack

// Gives an open screen a new destination at once, even if it's covered or hidden, or a navigation
// is held. The screen keeps its id, ticket, guard and place, and no guard is asked.
pub fn Navigator.set_destination(edit self, screen: ScreenId, destination: D) fails Problem {
  if @layout.find(open => open.id == screen) is none { fail :not_open }
  @layout.update(screen, destination)
  if edit @held is some(held) {
    held.plan.update(screen, destination)
    held.question.screen.update(screen, destination)
  }
}

// A screen that was open at the start either stays or leaves, and never enters.
fn Plan.update(edit self, id: ScreenId, destination: D) {
  @layout.update(id, destination)
  for edit screen in @left { screen.update(id, destination) }
}

fn Layout.update(edit self, id: ScreenId, destination: D) {
  for edit stack in @stacks {
    for edit screen in stack { screen.update(id, destination) }
  }
}

// Leaves a screen with any other id alone.
fn Screen.update(edit self, id: ScreenId, destination: D) {
  if @id == id { @destination = destination }
}
