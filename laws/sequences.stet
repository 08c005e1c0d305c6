// What an application can count on over any sequence of calls. The laws are the `internal`
// functions, and the rest are terms that only they use.

part of navstack

type Call =
  | navigate(List<Step<Text, Int>>)
  | answer(QuestionId, Answer)
  | set_guard(ScreenId, Bool)
  | set_destination(ScreenId, Text)

// Returns none if the call fails, or is of a kind that has no report.
inline fn report_of(edit app: App, call: Call) -> Report<Text, Int>? {
  match call {
    :navigate(steps) => app.navigate(steps) catch _ { return none }
    :answer(question, answer) => app.answer(question, answer)
    :set_guard(screen, is_guarded) => {
      app.set_guard(screen, is_guarded) catch _ {}
      none
    }
    :set_destination(screen, destination) => {
      app.set_destination(screen, destination) catch _ {}
      none
    }
  }
}

// How many screens, in all the tabs and flows, have a ticket.
spec fn holders(app: App, ticket: Ticket) -> Int {
  claim result == app.layout.tally(:ticket(ticket))

  app.tabs().sum(stack => tally(stack, :ticket(ticket)))
    + app.flows().sum(stack => tally(stack, :ticket(ticket)))
}

// A navigation that's accepted changes nothing while it waits, or if it's refused. If it's done,
// then whatever calls came between, it has done all that its steps asked for, and nothing else.
// The updates among those calls count as if they had come before it.
internal fn navigation_is_whole(
  edit app: App,
  steps: [Step<Text, Int>],
  calls: [Call],
) -> ProofOnly<Bool> {
  claim result

  spec var before = app.layout
  var report = app.navigate(steps) catch _ { return proof_only(identical(app.layout, before)) }
  spec var course = after_steps(before.course(), steps)
  for call in calls {
    invariant after_steps(before.course(), steps) returns end and identical(end, course)
    invariant match report.status {
      :done => has_followed(app, report, course, steps)
      :waiting(_) => identical(app.layout, before)
        and app.waiting is some(waiting)
        and is_plan_for(before, steps, waiting.plan)
      :refused | :ignored => identical(app.layout, before)
    }

    if report.status is not :waiting(_) { break }
    if call is :set_destination(id, destination) {
      proof update_of_closed_screen(before, id, destination)
      prove if before.tally(:screen(id)) > 0 {
        after_steps(before.updated(id, destination).course(), steps) returns end
          and identical(end, course.updated(id, destination))
      } by {
        steps_ignore_update(before.course(), steps, id, destination)
      }

      spec course = if before.tally(:screen(id)) > 0 {
        course.updated(id, destination)
      } else {
        course
      }

      spec before = before.updated(id, destination)
    }

    next = report_of(edit app, call) else continue
    if next.status is not :ignored { report = next }
  }

  proof_only(
    if report.status is :done {
      has_followed(app, report, after_steps(before.course(), steps), steps)
    } else {
      identical(app.layout, before)
    }
  )
}

// Whether the app ended up where the steps lead, and the report says just what they asked for.
spec fn has_followed(
  app: App,
  report: Report<Text, Int>,
  course: Course<Text>,
  steps: [Step<Text, Int>],
) -> Bool {
  identical(app.layout.course(), Course { ..course, entered: [], left: [], new_guards: [] })
    and identical(report.entered, course.entered)
    and identical(report.left, course.left)
    and identical(results_in(report.settled), results_given(steps))
    and app.has_opened(openings_in(steps), report)
}

// A ticket is issued at most once. From then on, it's either on one open screen or has been settled
// once, and never both or neither.
internal fn ticket_is_settled_once(
  edit app: App,
  calls: [Call],
  ticket: Ticket,
) -> ProofOnly<Bool> {
  claim result

  // If the ticket is on a screen already, that counts as its issue.
  spec var issued = holders(app, ticket)
  spec var settled = 0
  for call in calls {
    invariant 0 <= settled and issued <= if ticket.number < app.layout.opened { 1 } else { 0 }

    // Each call keeps this balance, because its report accounts for all that it changed.
    invariant issued == settled + app.layout.tally(:ticket(ticket))

    report = report_of(edit app, call) else continue
    spec issued += tally(report.entered, :ticket(ticket))
    spec settled += times_settled(report.settled, ticket)
  }

  proof_only(issued <= 1 and holders(app, ticket) + settled == issued)
}

// Once a question has been answered, another answer to it changes nothing, whatever came between.
internal fn answer_counts_once(
  edit app: App,
  first: Answer,
  calls: [Call],
  second: Answer,
) -> ProofOnly<Bool> {
  claim result

  question = app.question()?.id else return proof_only(true)
  _ = app.answer(question, first)
  for call in calls {
    invariant app.is_answered(question)

    _ = report_of(edit app, call)
  }

  spec before = app
  report = app.answer(question, second)
  proof_only(report.status is :ignored and identical(app, before))
}

// While a screen's guard is on, the screen leaves only if it was asked and said yes during the
// navigation that removes it.
internal fn work_is_never_lost(edit app: App, calls: [Call], screen: ScreenId) -> Bool {
  claim result

  if app.question() is not none { return true }
  var said_yes = false
  for call in calls {
    invariant if app.has_agreed(screen) { said_yes }

    was_guarded = app.is_guarded(screen)
    if app.question() is some(open) {
      if call is :answer(id, :yes) and id == open.id and open.screen.id == screen {
        said_yes = true
      }
    } else {
      said_yes = false
    }

    report = report_of(edit app, call) else continue
    if was_guarded and not said_yes and report.left.any(gone => gone.id == screen) { return false }
  }

  true
}

// A screen keeps its ticket and place until a report says that it left, and its destination too,
// unless an update names it. The screen in that report is the very one that was open.
internal fn screen_stays_until_it_leaves(edit app: App, calls: [Call], place: Place) -> Bool {
  claim result

  var screen = screen_at(app, place) else return true
  for call in calls {
    invariant screen_at(app, place) == screen

    spec before = app.layout
    spec stack = if place.is_in_flow { before.tab_count + place.stack } else { place.stack }
    prove before.has_at(stack, place.height, screen)
    proof is_counted(before, stack, place.height, :screen(screen.id))
    if call is :set_destination(id, destination) and id == screen.id {
      screen.destination = destination
    }

    report = report_of(edit app, call) else continue

    // Its id can't enter again, so that id is now either open or in `left`, and only once.
    prove tally(report.entered, :screen(screen.id)) == 0
    prove tally(report.left, :screen(screen.id)) + app.layout.tally(:screen(screen.id)) == 1
    if report.left.first_where(gone => gone.id == screen.id) is some(gone) {
      prove tally(report.left, :screen(screen.id)) == 1
      prove not app.layout.has_at(stack, place.height, screen) by {
        is_counted(app.layout, stack, place.height, :screen(screen.id))
      }

      // So the screen itself left.
      prove tally(report.left, :exactly(screen)) > 0

      // Its id is in `left` only once, so `gone` can be no other.
      proof same_screen(report.left, screen, gone)
      return gone == screen
    }

    prove tally(report.left, :exactly(screen)) == 0
    prove app.layout.has_at(stack, place.height, screen)
  }

  screen_at(app, place) == screen
}

// A screen that's opened with a guard stays open until it's answered yes for, or its guard is
// turned off.
internal fn guard_works_from_the_start(
  edit app: App,
  destination: Text,
  wants_result: Bool,
  is_flow: Bool,
  calls: [Call],
) -> ProofOnly<Bool> {
  claim result

  if app.question() is not none { return proof_only(true) }
  opening = to(destination, wants_result, is_guarded: true)
  step: Step<Text, Int> = if is_flow { :present(opening) } else { :push(opening) }
  report = app.navigate([step]) catch _ { return proof_only(false) }
  screen = copy app.current()
  if screen.destination != destination
      or (screen.ticket is not none) != wants_result
      or report.ticket() != screen.ticket {
    return proof_only(false)
  }

  for call in calls {
    invariant app.is_guarded(screen.id) and not app.has_agreed(screen.id)

    if call is :set_guard(id, false) and id == screen.id { break }
    if call is :answer(_, :yes) and app.question()?.screen.id == screen.id { break }
    _ = report_of(edit app, call)
  }

  proof_only(app.layout.tally(:screen(screen.id)) == 1)
}
