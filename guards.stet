// Keeps a navigation waiting until each guarded screen that it removes has agreed. They're asked
// one at a time, in the order that they would leave.

part of navstack

// Names one asking of a guard. A navigator never gives the same id to two questions, even if
// they're about the same screen. Use it only with the navigator that it came from, or one restored
// from it.
pub type QuestionId { number: Size }

pub QuestionId is Equal, Json

// It's written as a plain number.
pub QuestionId is StandIn {
  is_lossless = true

  fn stand_in(self) -> Size { @number }
  fn from_stand_in(take number: Size) -> QuestionId? { QuestionId { number } }
}

// Asks whether a screen may be removed.
pub data Question<D: Owned + Copy> { id: QuestionId, screen: Screen<D> }

pub type Answer = yes | no

// A navigation that has been planned, and waits for a guard's answer.
type WaitingNavigation<D: Owned + Copy, R: Owned + Copy> {
  plan: Plan<D, R>,
  // What the plan was worked out from. A save holds these in its place.
  steps: List<Step<D, R>>,
  // The screens that have said yes to this plan.
  agreed: Set<ScreenId>,
  question: Question<D>,
}

// The question that a navigation is waiting on, if one is.
pub fn Navigator.question(self) -> read Question<D>? {
  claim never panics
  claim identical(result, @waiting?.question)

  // The screen in a question is the very one that's open.
  claim if result is some(question) { @layout.tally(:exactly(question.screen)) == 1 }

  if @waiting is some(waiting) { waiting.question } else { none }
}

pub fn Navigator.is_guarded(self, screen: ScreenId) -> Bool {
  claim never panics

  @guarded.has(screen)
}

// Turns an open screen's guard on or off, as when a form gains or loses unsaved changes.
//
// A waiting navigation goes by the guards as they are at each answer, but a question that has been
// asked still needs its answer.
pub fn Navigator.set_guard(edit self, screen: ScreenId, is_guarded: Bool) fails Problem {
  claim never panics
  claim terminates

  claim if (old @layout).tally(:screen(screen)) > 0 { succeeds } else { fails :not_open }
  claim identical(@layout, old @layout)
  claim identical(@waiting?.plan, (old @waiting)?.plan)
    and identical(@question(), (old self).question())
  claim if fails { identical(self, old self) } else { @is_guarded(screen) == is_guarded }
  claim every other: ScreenId {
    other == screen or @is_guarded(other) == (old self).is_guarded(other)
  }

  claim every other: ScreenId {
    @has_agreed(other)
      == ((old self).has_agreed(other) and (fails or is_guarded or other != screen))
  }

  if @layout.find(open => open.id == screen) is none { fail :not_open }
  if is_guarded {
    @guarded.add(screen)
  } else {
    _ = @guarded.swap_remove(screen)

    // If the guard comes back, it's for new work, which an earlier yes didn't give up.
    if edit @waiting is some(waiting) { _ = waiting.agreed.swap_remove(screen) }
  }
}

// Answers the open question. A yes moves on to the next guard, or completes the navigation if there
// are no more. A no drops the navigation. An answer to any other question is ignored.
pub fn Navigator.answer(edit self, question: QuestionId, answer: Answer) -> Report<D, R> {
  // It can only run out of numbers for questions.
  claim never panics except [next_number]
  claim terminates

  claim accounts_for(old @layout, @layout, result.entered, result.left, result.settled)
  claim if old @waiting is some(waiting) and waiting.question.id == question {
    @is_answered(question) and match answer {
      :yes => @waits_or_did(waiting.plan, old self, result)
      :no => result.status is :refused and @did_nothing(old self, result) and @waiting is none
    }
  } else {
    result.status is :ignored and @did_nothing(old self, result) and identical(self, old self)
  }

  // A yes counts only for the screen that was asked.
  claim if old @waiting is some(waiting) and waiting.question.id == question and answer is :yes {
    @heeds_guards(
      old self,
      result,
      id => waiting.agreed.has(id)
        or (id == waiting.question.screen.id and (old self).is_guarded(id)),
    )
  }

  if @question()?.id != question { return Report { status: :ignored } }
  var waiting = @waiting.take() else panic("a question belongs to a waiting navigation")
  match answer {
    :no => Report { status: :refused }
    :yes => {
      screen = waiting.question.screen.id
      if @is_guarded(screen) { waiting.agreed.add(screen) }
      @ask_or_commit(waiting.plan, waiting.steps, waiting.agreed)
    }
  }
}

fn Navigator.ask_or_commit(
  edit self,
  take plan: Plan<D, R>,
  take steps: List<Step<D, R>>,
  take agreed: Set<ScreenId>,
) -> Report<D, R> {
  proved require plan.layout.is_whole() and identical(plan.start, @layout) and @waiting is none
  proved require may_have_agreed(agreed, plan, @guarded)

  claim accounts_for(old @layout, @layout, result.entered, result.left, result.settled)
  claim @waits_or_did(old plan, old self, result)
  claim if @waiting is some(waiting) { waiting.question.id.number == old @next_question }
  claim if @waiting is some(waiting) { identical(waiting.steps, old steps) }
  claim old @next_question <= @next_question <= old @next_question + 1
  claim @heeds_guards(old self, result, id => (old agreed).has(id))

  screen = plan.left.first_where(screen => @is_guarded(screen.id) and not agreed.has(screen.id))
    else return @commit(plan)

  question = Question { id: QuestionId { number: @next_question }, screen }
  @next_question = next_number(@next_question)
  @waiting = WaitingNavigation { plan, steps, agreed, question }
  Report { status: :waiting(question) }
}

// Whether a navigation may be waiting in a navigator with these screens, guards and next question.
spec fn WaitingNavigation.is_sound(
  self,
  layout: Layout<D>,
  guarded: Set<ScreenId>,
  next_question: Int,
) -> Bool {
  // The plan starts from the screens that are open, and leaves a screen to show.
  identical(@plan.start, layout)
    and @plan.layout.is_whole()
    // The question is the last one that was asked.
    and @question.id.number + 1 == next_question
    // It's about a screen that's open, just as the question shows it, and that would leave.
    and layout.tally(:exactly(@question.screen)) > 0
    and tally(@plan.left, :exactly(@question.screen)) > 0
    // A yes only stands for a guarded screen that would leave, and that isn't being asked.
    and may_have_agreed(@agreed, @plan, guarded)
    and not @agreed.has(@question.screen.id)
}

// Whether the steps that a save would hold are those of the waiting navigation's plan, if any.
spec fn Navigator.has_steps_of_plan(self) -> Bool {
  if @waiting is some(waiting) { is_plan_for(@layout, waiting.steps, waiting.plan) } else { true }
}

// Whether each of these screens is guarded, and would leave.
spec fn may_have_agreed<D: Owned + Copy, R: Owned + Copy>(
  agreed: Set<ScreenId>,
  plan: Plan<D, R>,
  guarded: Set<ScreenId>,
) -> Bool {
  every id: ScreenId {
    if agreed.has(id) { guarded.has(id) and tally(plan.left, :screen(id)) > 0 }
  }
}

// Whether a question was asked, and is no longer open.
spec fn Navigator.is_answered(self, question: QuestionId) -> Bool {
  question.number < @next_question
    and not (@waiting is some(waiting) and waiting.question.id == question)
}

// Whether a screen has said yes to the navigation that's waiting.
spec fn Navigator.has_agreed(self, screen: ScreenId) -> Bool {
  @waiting is some(waiting) and waiting.agreed.has(screen)
}

// Whether a call was right to wait or to go ahead, given the screens that had agreed.
spec fn Navigator.heeds_guards(
  self,
  before: Navigator<D, R>,
  report: Report<D, R>,
  has_agreed: fn(ScreenId) -> Bool,
) -> Bool {
  if @waiting is some(waiting) {
    // It only waits for a guarded screen that would leave, and has yet to agree.
    id = waiting.question.screen.id
    before.is_guarded(id)
      and not has_agreed(id)
      and tally(waiting.plan.left, :screen(id)) > 0
      // And that's the first such screen to leave.
      and identical(
        waiting.plan.left.first_where(
          screen => before.is_guarded(screen.id) and not has_agreed(screen.id)
        ),
        waiting.question.screen,
      )
      and every other: ScreenId { waiting.agreed.has(other) == has_agreed(other) }
  } else {
    // Each guarded screen has either agreed to leave, or stays and keeps its guard.
    every id: ScreenId {
      if before.is_guarded(id) {
        if tally(report.left, :screen(id)) > 0 { has_agreed(id) } else { @is_guarded(id) }
      }
    }
  }
}
