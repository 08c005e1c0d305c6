// Writes a navigator as JSON text.

part of navstack

const save_version = 1

// The form of a save, which README.md shows. Its numbers are Ints, so that one that's out of range
// is read, and then rejected for the rule that it breaks.
data Save<D: Owned + Copy, R: Owned + Copy> {
  navstack_version: Int,
  tabs: List<List<Screen<D>>>,
  flows: List<List<Screen<D>>>,
  selected_tab: Int,
  guarded: List<ScreenId>,
  next_screen: Int,
  next_question: Int,
  waiting: Waiting<D, R>?,
}

Save<D: Json + Owned + Copy, R: Json + Owned + Copy> is Json

// A save whose destinations and results are JSON already. Only this is written and read, since
// `stet add` can't prove std's JSON code for a record of types that it doesn't know.
type RawSave = Save<RawJson, RawJson>

// The saved form of a WaitingNavigation, in a save's field `waiting`. It has the steps and not the
// plan, so that no save can hold a plan that steps couldn't lead to.
//
// Don't rename this, or any other type in a Save. Apps have recorded them by name with
// `stet accept`, and each app's next release would be stopped.
data Waiting<D: Owned + Copy, R: Owned + Copy> {
  steps: List<Step<D, R>>,
  question: QuestionId,
  about: ScreenId,
  agreed: List<ScreenId>,
}

// Returns the whole state as JSON text, even while a navigation waits. It only fails if a
// destination or a result is nested too deeply to be read back.
pub fn Navigator.save<D: Json + Owned + Copy, R: Json + Owned + Copy>(self) -> Text fails TooDeep {
  json.encode(@to_save().map(destination => to_raw(destination), value => to_raw(value)))
}

fn to_raw<T: Json>(value: T) -> RawJson fails TooDeep {
  RawJson.read_json(json.encode_deep(value)) else panic("a type's JSON writer writes JSON")
}

fn Navigator.to_save(self) -> Save<D, R> {
  claim result.describes(self)

  Save {
    navstack_version: save_version,
    tabs: @tabs(),
    flows: @flows(),
    selected_tab: @selected_tab(),
    guarded: @guarded.keys(),
    next_screen: @layout.opened,
    next_question: @next_question,
    waiting: @waiting.map(waiting => Waiting {
      steps: waiting.steps,
      question: waiting.question.id,
      about: waiting.question.screen.id,
      agreed: waiting.agreed.keys(),
    }),
  }
}

// The same save, with each destination and each result converted.
fn Save.map<D, R, D2: Owned + Copy, R2: Owned + Copy, E>(
  self,
  destination_of: fn(D) -> D2 fails E,
  result_of: fn(R) -> R2 fails E,
) -> Save<D2, R2> fails E {
  Save {
    navstack_version: @navstack_version,
    tabs: @tabs.map(stack => stack.map(screen => screen.map(destination_of))),
    flows: @flows.map(stack => stack.map(screen => screen.map(destination_of))),
    selected_tab: @selected_tab,
    guarded: @guarded,
    next_screen: @next_screen,
    next_question: @next_question,
    waiting: @waiting.map(saved => Waiting {
      steps: saved.steps.map(step => step.map(destination_of, result_of)),
      question: saved.question,
      about: saved.about,
      agreed: saved.agreed,
    }),
  }
}

fn Screen.map<D, D2: Owned + Copy, E>(self, destination_of: fn(D) -> D2 fails E) -> Screen<D2>
    fails E {
  Screen { id: @id, destination: destination_of(@destination), ticket: @ticket }
}

fn Opening.map<D, D2: Owned + Copy, E>(self, destination_of: fn(D) -> D2 fails E) -> Opening<D2>
    fails E {
  to(destination_of(@destination), @wants_result, @is_guarded)
}

fn Step.map<D, R, D2: Owned + Copy, R2: Owned + Copy, E>(
  self,
  destination_of: fn(D) -> D2 fails E,
  result_of: fn(R) -> R2 fails E,
) -> Step<D2, R2> fails E {
  match self {
    :push(opening) => :push(opening.map(destination_of))
    :present(opening) => :present(opening.map(destination_of))
    :replace(opening) => :replace(opening.map(destination_of))
    :back => :back
    :back_to(id) => :back_to(id)
    :back_to_root => :back_to_root
    :finish(ticket, value) => :finish(ticket, result_of(value))
    :dismiss => :dismiss
    :dismiss_all => :dismiss_all
    :select_tab(tab) => :select_tab(tab)
    :reset(roots) => :reset(roots.map(destination_of))
  }
}

// Whether a save holds just what a navigator does.
spec fn Save.describes(self, navigator: Navigator<D, R>) -> Bool {
  identical(@tabs + @flows, navigator.layout.stacks)
    and @tabs.size == navigator.layout.tab_count
    and @selected_tab == navigator.layout.selected_tab
    and @next_screen == navigator.layout.opened
    and @guarded == navigator.guarded.keys()
    and @next_question == navigator.next_question
    and if @waiting is some(saved) {
      navigator.waiting is some(waiting) and saved.describes(waiting)
    } else {
      navigator.waiting is none
    }
}

spec fn Waiting.describes(self, waiting: WaitingNavigation<D, R>) -> Bool {
  identical(@steps, waiting.steps)
    and @question == waiting.question.id
    and @about == waiting.question.screen.id
    and @agreed == waiting.agreed.keys()
}
