// Reads a navigator back from a save. The text may have been damaged or edited, so each rule that
// a navigator relies on is checked here.

part of navstack

// Why a text can't be restored.
pub type RestoreProblem =
  // It isn't a save of these types for destinations and results. This holds the reason.
  | not_a_save(Text)
  // It's a save in another version of the format.
  | unknown_version(Int)
  // It's a save of a state that no navigator may be in. This holds the reason.
  | breaks_rules(Text)

RestoreProblem is Shown {
  fn text(self) -> Text {
    match self {
      :not_a_save(reason) => "this isn't a save of this app's screens: {reason}"
      :unknown_version(version) =>
        "the save has version {version}, and only version {save_version} can be read"
      :breaks_rules(reason) => "the save is damaged: {reason}"
    }
  }
}

// All that a save of any version is sure to have.
data Header is Json { navstack_version: Int }

// Returns the navigator that `save` wrote, with the same ids and tickets. It enters, leaves and
// settles nothing, and a navigation that was waiting still waits on the same question.
pub fn Navigator.restore<D: Json + Owned + Copy, R: Json + Owned + Copy>(
  text: Str,
) -> Navigator<D, R> fails RestoreProblem {
  save = json.decode_saved<RawSave>(text) catch error {
    // Another version may have any form.
    header = json.decode<Header>(text) catch other { fail :not_a_save("{other}") }
    check_version(header.navstack_version)
    fail :not_a_save("{error}")
  }

  check_version(save.navstack_version)
  save.map(raw => from_raw<D>(raw), raw => from_raw<R>(raw)).to_navigator()
}

fn from_raw<T: Json + Owned>(raw: RawJson) -> T fails RestoreProblem {
  json.decode_saved<T>(raw.text()) catch error {
    fail :not_a_save("a destination or a result can't be read: {error}")
  }
}

fn check_version(version: Int) fails RestoreProblem {
  if version != save_version { fail :unknown_version(version) }
}

fn Save.to_navigator(self) -> Navigator<D, R> fails RestoreProblem {
  // The one line that's excused only panics on the last number, and it's never given that.
  claim never panics except [next_number]
  claim before next_number(number) { number < Size.largest() }
  claim terminates

  claim if succeeds { @describes(result) and result.has_steps_of_plan() }

  // It's only rejected if no navigator that keeps the rules would be saved like this.
  claim every navigator: Navigator<D, R> {
    if @describes(navigator) and navigator.has_steps_of_plan() { succeeds }
  }

  layout = @to_layout()
  screens = layout.stacks.flat_map(stack => stack)
  prove every mark: Mark<D> { layout.tally(mark) == tally(screens, mark) } by {
    tally_of_stacks(layout.stacks, mark)
  }

  open = checked_ids(screens, layout.opened)
  guarded = set_within(@guarded, open)
    else fail :breaks_rules("a guard is repeated, or is on a screen that isn't open")
  next_question =
    Size.of(@next_question) else fail :breaks_rules("the next question's id is out of range")
  prove every navigator: Navigator<D, R> {
    if @describes(navigator) and navigator.has_steps_of_plan() and @waiting is some(saved) {
      saved.can_be_restored(layout, guarded.keys(), next_question)
    }
  } by {
    waiting_can_be_restored(self, navigator)
  }

  waiting = if @waiting is some(saved) {
    saved.to_navigation(layout, guarded, next_question)
  } else {
    none
  }

  Navigator { layout, guarded, waiting, next_question }
}

fn Save.to_layout(self) -> Layout<D> fails RestoreProblem {
  if @tabs.any(stack => stack.is_empty()) { fail :breaks_rules("a tab is empty") }
  if @flows.any(stack => stack.is_empty()) { fail :breaks_rules("a flow is empty") }
  if not 0 <= @selected_tab < @tabs.size { fail :breaks_rules("the selected tab doesn't exist") }
  opened = Size.of(@next_screen) else fail :breaks_rules("the next screen's id is out of range")
  Layout { stacks: @tabs + @flows, tab_count: @tabs.size, selected_tab: @selected_tab, opened }
}

// The ids of these screens. It fails if an id or a ticket is repeated, or is yet to be given out.
fn checked_ids<D: Owned + Copy>(screens: [Screen<D>], opened: Size) -> Set<ScreenId>
    fails RestoreProblem {
  claim succeeds == every mark: Mark<D> {
    tally(screens, mark) <= if mark.number() < opened { 1 } else { 0 }
  }

  claim if succeeds {
    every id: ScreenId { result.has(id) == (tally(screens, :screen(id)) > 0) }
  }

  var ids = Set<ScreenId>(), tickets = Set<Ticket>()
  for done, screen in screens {
    invariant every id: ScreenId { ids.has(id) == (tally(screens[..done], :screen(id)) > 0) }
    invariant every ticket: Ticket {
      tickets.has(ticket) == (tally(screens[..done], :ticket(ticket)) > 0)
    }

    invariant every mark: Mark<D> {
      tally(screens[..done], mark) <= if mark.number() < opened { 1 } else { 0 }
    }

    prove tally(screens, :screen(screen.id)) > tally(screens[..done], :screen(screen.id))
    prove tally(screens[..done], :exactly(screen)) <= tally(screens[..done], :screen(screen.id))
    prove tally(screens[..done], :id_and_ticket(screen.id, screen.ticket))
      <= tally(screens[..done], :screen(screen.id))
    if screen.id.number >= opened { fail :breaks_rules("an id would be given out again") }
    if not ids.add(screen.id) { fail :breaks_rules("two screens have the same id") }
    ticket = screen.ticket else continue
    prove tally(screens, :ticket(ticket)) > tally(screens[..done], :ticket(ticket))
    if ticket.number >= opened { fail :breaks_rules("a ticket would be given out again") }
    if not tickets.add(ticket) { fail :breaks_rules("two screens have the same ticket") }
  }

  ids
}

// Returns none if an id is repeated, or isn't allowed.
fn set_within(ids: [ScreenId], allowed: Set<ScreenId>) -> Set<ScreenId>? {
  claim if result is some(set) {
    set.keys() == ids and every id in set { allowed.has(id) }
  }

  claim if ids.all_distinct(id => id) and every id in ids { allowed.has(id) } { result is not none }

  var set = Set<ScreenId>()
  for done, id in ids {
    invariant set.keys() == ids[..done]

    if not allowed.has(id) or not set.add(id) { return none }
  }

  set
}

// Plans the navigation again. That gives the plan that it had, since the layout is the same.
fn Waiting.to_navigation(
  self,
  layout: Layout<D>,
  guarded: Set<ScreenId>,
  next_question: Size,
) -> WaitingNavigation<D, R> fails RestoreProblem {
  proved require layout.is_whole()

  claim if @can_be_restored(layout, guarded.keys(), next_question) { succeeds }
  claim if succeeds {
    @describes(result) and is_plan_for(layout, @steps, result.plan)
  }

  claim if succeeds { result.is_sound(layout, guarded, next_question) }

  if @question.number + 1 != next_question {
    fail :breaks_rules("the open question isn't the last one that was asked")
  }

  if not has_ids_for(@steps, layout.opened) {
    fail :breaks_rules("the waiting navigation would run out of ids")
  }

  plan = plan_for(layout, @steps) catch problem {
    fail :breaks_rules("the waiting navigation is impossible, since {problem}")
  }

  // A screen that the navigation itself opens is never asked. This one's guard may be off by now.
  screen = plan.left.first_where(screen => screen.id == @about and screen.id.number < layout.opened)
    else fail :breaks_rules("the question isn't about an open screen that would be removed")

  prove tally(plan.left, :exactly(screen)) > 0
  leaving = ids_of(plan.left)
  agreed = set_within(@agreed, leaving.filter(id => guarded.has(id) and id != @about))
    else fail :breaks_rules("a yes is repeated, or is from a screen that can't have given it")

  WaitingNavigation { plan, steps: @steps, agreed, question: Question { id: @question, screen } }
}

fn ids_of<D: Owned + Copy>(screens: [Screen<D>]) -> Set<ScreenId> {
  claim every id: ScreenId { result.has(id) == (tally(screens, :screen(id)) > 0) }

  var ids = Set<ScreenId>()
  for screen in screens { ids.add(screen.id) }

  ids
}

// Whether there's an id left for each screen that the steps open. If not, planning would panic.
fn has_ids_for<D: Owned + Copy, R: Owned + Copy>(steps: [Step<D, R>], opened: Size) -> Bool {
  claim result == (opened + openings_in(steps).size <= Size.largest())

  var count = opened
  for done, step in steps {
    invariant count == opened + openings_in(steps[..done]).size

    more = match step {
      :push(_) | :present(_) | :replace(_) => 1
      :reset(roots) => roots.size
      else => 0
    }

    count = Size.of(count + more) else return false
  }

  true
}

// What a save has to hold for `to_navigation` to succeed. This repeats much of
// `WaitingNavigation.is_sound`, which can't be asked of a save, since that has ids and steps where
// a navigator has screens and a plan. `waiting_can_be_restored` proves that one follows from the
// other.
spec fn Waiting.can_be_restored(
  self,
  layout: Layout<D>,
  guarded: [ScreenId],
  next_question: Int,
) -> Bool {
  opaque

  after_steps(layout.course(), @steps) returns course
    and layout.opened + openings_in(@steps).size <= Size.largest()
    and @question.number + 1 == next_question
    and @about.number < layout.opened
    and tally(course.left, :screen(@about)) > 0
    and @agreed.all_distinct(id => id)
    and every id in @agreed {
      guarded.has(id) and id != @about and tally(course.left, :screen(id)) > 0
    }
}
