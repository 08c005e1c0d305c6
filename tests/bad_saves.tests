// Texts that can't be restored. Applications show the messages to people, so those are checked too.
import navstack { Navigator, QuestionId, Report, RestoreProblem, to }
import ./helpers { App }
import ./listing { open_screens }
import ./samples { sending, shopping }

fn problem_with(text: Str) -> RestoreProblem {
  _ = App.restore(text) catch problem { return problem }
  panic("the text was restored")
}

fn edited(app: App, before: Str, after: Str) -> Text {
  expect app.save().count(before) == 1
  app.save().replace(before, after)
}

test "other text isn't a save" {
  text = each("", "[]", "junk", `{}`, `{"version":2}`, `{"navstack_version":1}`)
  expect problem_with(text) is :not_a_save(_)
  expect "{problem_with("[]")}" == "this isn't a save of this app's screens: must be an object"
}

test "a save that's cut off, or has more after it, isn't a save" {
  text = sending().app.save()
  for size in 0..text.size {
    expect problem_with(text.first_bytes(size)) is :not_a_save(_)
  }

  expect problem_with(text + text) is :not_a_save(_)
}

test "a save of other types isn't a save of these" {
  expect Navigator<Int, Int>.restore(shopping().app.save()) fails :not_a_save(_)
  expect Navigator<Text, Text>.restore(sending().app.save()) fails :not_a_save(_)
}

test "a misspelled field isn't skipped, which would lose what it holds" {
  expect problem_with(edited(sending().app, `"waiting"`, `"waitng"`)) is :not_a_save(_)
  expect problem_with(edited(sending().app, `"ticket":1`, `"tickt":1`)) is :not_a_save(_)
}

test "another version is unknown, whatever form it has" {
  next = edited(shopping().app, `"navstack_version":1`, `"navstack_version":2`)
  text = each(
    next,
    next.replace(`"selected_tab":1`, `"selected_tab":9`),
    `{"stacks":0,"navstack_version":2}`,
  )
  expect problem_with(text) == :unknown_version(2)
  expect "{problem_with(text)}" == "the save has version 2, and only version 1 can be read"
}

fn expect_broken(app: App, before: Str, after: Str, reason: Str) {
  problem = problem_with(edited(app, before, after))
  expect problem == :breaks_rules(reason) and "{problem}" == "the save is damaged: {reason}"
}

// The ids are catalog 0, account 1, kettle 2, orders 3, checkout 4 and address 5.
test "screens that break the rules are rejected" {
  app = shopping().app
  expect_broken(app, `"tabs":[`, `"tabs":[[],`, "a tab is empty")
  expect_broken(app, `"flows":[`, `"flows":[[],`, "a flow is empty")
  expect_broken(app, `"selected_tab":1`, `"selected_tab":2`, "the selected tab doesn't exist")
  expect_broken(app, `"selected_tab":1`, `"selected_tab":-1`, "the selected tab doesn't exist")
  expect_broken(
    App.new(["home"]),
    `[{"id":0,"destination":"home"}]`,
    "",
    "the selected tab doesn't exist",
  )
  expect_broken(app, `"id":3`, `"id":2`, "two screens have the same id")
  expect_broken(app, `"id":3`, `"id":6`, "an id would be given out again")
  expect_broken(app, `"ticket":5`, `"ticket":4`, "two screens have the same ticket")
  expect_broken(app, `"ticket":5`, `"ticket":6`, "a ticket would be given out again")
  expect_broken(app, `"next_screen":6`, `"next_screen":5`, "an id would be given out again")
  expect_broken(app, `"next_screen":6`, `"next_screen":-1`, "the next screen's id is out of range")
  expect_broken(
    app,
    `"next_question":0`,
    `"next_question":-1`,
    "the next question's id is out of range",
  )

  bad_guard = "a guard is repeated, or is on a screen that isn't open"
  expect_broken(app, `"guarded":[4]`, each(`"guarded":[4,6]`, `"guarded":[4,4]`), bad_guard)
}

// The ids are home 0, letter 1 and photo 2, and sent will be 3.
test "a waiting navigation that breaks the rules is rejected" {
  app = sending().app
  impossible = "the waiting navigation is impossible, since"
  expect_broken(app, `"back"`, `"back","back"`, "{impossible} a tab's first screen can't be closed")
  expect_broken(app, `[2,5]`, `[7,5]`, "{impossible} that screen is no longer open")

  not_last = "the open question isn't the last one that was asked"
  expect_broken(app, `"question":1`, `"question":0`, not_last)
  expect_broken(app, `"question":1`, `"question":2`, not_last)

  stays = "the question isn't about an open screen that would be removed"
  expect_broken(app, `"about":1`, `"about":0`, stays)
  expect_broken(app, `"back",`, "", stays)
  expect_broken(app, `],"question":1,"about":1`, `,"back"],"question":1,"about":3`, stays)
}

test "a yes is rejected unless its screen is guarded, would leave and isn't being asked" {
  var app = sending().app
  app.set_guard(app.tabs()[0][0].id, true)
  bad_yes = "a yes is repeated, or is from a screen that can't have given it"
  expect_broken(app, `"guarded":[1,2,0]`, `"guarded":[1,0]`, bad_yes)
  expect_broken(app, `"agreed":[2]`, "\"agreed\":[2,{each(0..4)}]", bad_yes)
}

test "a waiting navigation is rejected if it needs more ids than are left" {
  (step, needed) = each(
    (`"back_to_root"`, 1),
    (`{"present":{"destination":"a","wants_result":false,"is_guarded":false}}`, 2),
    (`{"replace":{"destination":"a","wants_result":false,"is_guarded":false}}`, 2),
    (`{"reset":["a","b"]}`, 3),
  )

  text = edited(sending().app, `"back"`, `"back",` + step)
  fitting = text.replace(`"next_screen":3`, "\"next_screen\":{(1 << 56) - needed}")
  var app = App.restore(fitting)
  expect app.answer(sending().about_letter.id, :yes).entered.size == needed

  too_late = text.replace(`"next_screen":3`, "\"next_screen\":{(1 << 56) - needed + 1}")
  expect problem_with(too_late) == :breaks_rules("the waiting navigation would run out of ids")
}

// Goes on from a navigator to the end, and checks that nothing is lost or given out twice.
fn expect_sound(edit app: App) {
  var seen = open_screens(app)
  expect (app.tabs() + app.flows()).all(stack => not stack.is_empty())
  var reports = List<Report<Text, Int>>(), questions = List<QuestionId>()
  for round in 0..3 {
    if round == 1 {
      reports.push(app.navigate([:push(to("last", wants_result: true))]))
    }

    if round == 2 { reports.push(app.navigate([:reset(["end"])])) }
    while app.question()?.id is some(question) {
      expect not questions.has(question)
      questions.push(question)
      reports.push(app.answer(question, :yes))
    }
  }

  seen.extend(reports.flat_map(report => report.entered))
  left = reports.flat_map(report => report.left)
  settled = reports.flat_map(report => report.settled)
  for screen in seen[..seen.size - 1] {
    expect seen.count(other => other.id == screen.id) == 1
    expect left.count(gone => gone == screen) == 1 and not app.is_guarded(screen.id)
    if screen.ticket is some(ticket) {
      expect settled.count(settlement => settlement.ticket == ticket) == 1
    }
  }
}

test "a save with any one digit changed is either rejected or sound" {
  text = each(shopping().app, sending().app).save()
  var accepted = 0
  for at, byte in text.bytes {
    if not byte.is_digit() { continue }
    for digit in 0..10 {
      changed = "{text.first_bytes(at)}{digit}{text.last_bytes(text.size - at - 1)}"
      var app = App.restore(changed) catch _ { continue }
      expect app.save() == changed
      expect_sound(edit app)
      if changed != text { accepted += 1 }
    }
  }

  expect accepted > 0
}
