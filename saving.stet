// Writes a navigator as JSON text.

part of navstack

const save_version = 1

// The form of a save, which README.md shows. Its numbers are Ints, so that one that's out of range
// is read, and then refused for the rule that it breaks.
data Save<D: Owned + Copy, R: Owned + Copy> {
  navstack_version: Int,
  tabs: List<List<Screen<D>>>,
  flows: List<List<Screen<D>>>,
  selected_tab: Int,
  guarded: List<ScreenId>,
  next_screen: Int,
  next_question: Int,
  waiting: Waiting<D, R>?,
}

Save<D: Json + Owned + Copy, R: Json + Owned + Copy> is Json { is_saved = true }

// A held navigation is saved as its steps and not its plan, so that no save can hold a plan that
// steps couldn't lead to.
data Waiting<D: Owned + Copy, R: Owned + Copy> {
  steps: List<Step<D, R>>,
  question: QuestionId,
  about: ScreenId,
  agreed: List<ScreenId>,
}

// Returns the whole state as JSON text, even while a navigation waits. It only fails if a
// destination or a result is nested too deeply to be read back.
pub fn Navigator.save<D: Json + Owned + Copy, R: Json + Owned + Copy>(self) -> Text fails TooDeep {
  json.encode_deep(@to_save())
}

fn Navigator.to_save(self) -> Save<D, R> {
  Save {
    navstack_version: save_version,
    tabs: @tabs(),
    flows: @flows(),
    selected_tab: @selected_tab(),
    guarded: @guarded.keys(),
    next_screen: @layout.opened,
    next_question: @asked,
    waiting: @held.map(held => Waiting {
      steps: held.steps,
      question: held.question.id,
      about: held.question.screen.id,
      agreed: held.agreed.keys(),
    }),
  }
}
