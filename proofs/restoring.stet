// Why restoring accepts whatever a navigator saves.

part of navstack

// A navigation that really is waiting is saved as one that can be restored.
proof fn waiting_can_be_restored<D: Owned + Copy, R: Owned + Copy>(
  save: Save<D, R>,
  navigator: Navigator<D, R>,
) {
  claim if save.describes(navigator)
      and navigator.has_steps_of_plan()
      and save.waiting is some(saved) {
    saved.can_be_restored(navigator.layout, save.guarded, navigator.next_question)
  }

  if save.describes(navigator)
      and navigator.has_steps_of_plan()
      and navigator.waiting is some(waiting) {
    screen = waiting.question.screen
    prove screen.id.number < navigator.layout.opened
    prove tally(waiting.plan.left, :screen(screen.id)) > 0
    prove waiting.agreed.keys().all_distinct(id => id)
  }
}
