// Why restoring accepts whatever a navigator saves.

part of navstack

// A navigation that really is held is saved as a sound one.
proof fn held_is_sound<D: Owned + Copy, R: Owned + Copy>(
  save: Save<D, R>,
  navigator: Navigator<D, R>,
) {
  claim if save.describes(navigator)
      and navigator.has_steps_of_plan()
      and save.waiting is some(waiting) {
    waiting.is_sound(navigator.layout, save.guarded, navigator.asked)
  }

  if save.describes(navigator) and navigator.has_steps_of_plan() and navigator.held is some(held) {
    screen = held.question.screen
    prove screen.id.number < navigator.layout.opened
    prove tally(held.plan.left, :screen(screen.id)) > 0
    prove held.agreed.keys().all_distinct(id => id)
  }
}
