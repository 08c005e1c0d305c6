import json
import navstack { Navigator, Report, Screen, ScreenId, to }
import ./helpers { App, asked, names, picture, reread, ticket_from }
import ./samples { sending }

// The search is guarded and has a ticket. This returns that screen as it was opened.
fn search_for_tea(edit app: App) -> Screen<Text> {
  opened =
    app.navigate([:push(to("search", wants_result: true, is_guarded: true)), :push(to("kettle"))])

  app.set_destination(opened.entered[0].id, "search tea")
  opened.entered[0]
}

test "a covered screen keeps its id, ticket, guard and place" {
  var app = App.new(["catalog", "account"])
  search = search_for_tea(edit app)
  expect picture(app) == "[catalog search tea kettle] account"
  expect app.tabs()[0][1] == Screen { ..search, destination: "search tea" }
  expect app.is_guarded(search.id)
  expect app.current().destination == "kettle" and app.question() is none
}

test "an updated screen is asked, and leaves, with its new destination" {
  var app = App.new(["catalog", "account"])
  ticket = search_for_tea(edit app).ticket else panic("the search has a ticket")
  question = asked(app.navigate([:finish(ticket, 3)]), "search tea")
  report = app.answer(question.id, :yes)
  expect report.status == :done and report.outcome(ticket) == :returned(3)
  expect report.left.map(screen => screen.destination) == ["kettle", "search tea"]
}

test "a hidden root and a screen in a flow can be updated" {
  var app = App.new(["catalog", "account"])
  checkout = app.navigate([:present(to("checkout"))]).entered[0].id
  app.set_destination(app.tabs()[1][0].id, "account Ann")
  app.set_destination(checkout, "checkout 2 items")
  expect app.selected_tab() == 0 and app.current().destination == "checkout 2 items"

  report = app.navigate([:dismiss, :select_tab(1)])
  expect report.left.map(screen => screen.destination) == ["checkout 2 items"]
  expect report.entered.is_empty() and app.current().destination == "account Ann"
}

test "only the named screen changes, as often as it's updated" {
  var app = App.new(["home"])
  lower = app.navigate([:push(to("kettle")), :push(to("kettle"))]).entered[0].id
  for name in ["kettle red", "kettle blue", "kettle blue"] { app.set_destination(lower, name) }
  expect app.stack().map(screen => screen.destination) == ["home", "kettle blue", "kettle"]
}

test "a screen that has left can't be updated, and trying changes nothing" {
  var app = App.new(["home"])
  letter = app.navigate([:push(to("letter"))]).entered[0].id
  _ = app.navigate([:back])
  before = app.save()
  expect app.set_destination(letter, "letter 2") fails :not_open
  expect app.save() == before
}

test "a save has the new destination, and no trace of the old one" {
  var app = App.new(["home"]), direct = App.new(["home"])
  ticket = ticket_from(edit app, :push(to("login hunter2", wants_result: true)))
  login = app.current().id
  app.set_destination(login, "login")
  _ = direct.navigate([:push(to("login", wants_result: true))])
  expect not app.save().contains("hunter2") and app.save() == direct.save()

  app = App.restore(app.save())
  app.set_destination(reread(login), "login Ann")
  report = app.navigate([:back])
  expect report.status == :done and names(report.left) == "login Ann"
  expect report.outcome(ticket) == :canceled
}

test "a waiting navigation keeps its question and its yeses, and shows each update" {
  sample = sending()
  var app = copy sample.app
  app.set_destination(app.tabs()[0][0].id, "home 2")
  app.set_destination(sample.about_letter.screen.id, "letter 2")
  app.set_destination(sample.about_photo.screen.id, "photo 2")
  if each(false, true) { app = App.restore(app.save()) }
  expect picture(app) == "[home 2 letter 2] (photo 2)"
  expect app.question()?.id == sample.about_letter.id
  expect app.question()?.screen == Screen { ..sample.about_letter.screen, destination: "letter 2" }

  report = app.answer(sample.about_letter.id, :yes)
  expect report.status == :done and names(report.left) == "photo 2 letter 2"
  expect report.outcome(sample.photo) == :returned(5) and picture(app) == "[home 2 sent]"
}

test "a later question has an update that came while an earlier one was open" {
  var app = App.new(["home"])
  opened =
    app.navigate([:push(to("letter", is_guarded: true)), :push(to("photo", is_guarded: true))])
  photo = asked(app.navigate([:back_to_root]), "photo")
  app.set_destination(opened.entered[0].id, "letter 2")
  expect app.question() == photo
  _ = asked(app.answer(photo.id, :yes), "letter 2")
}

test "an update outlasts a navigation that's refused" {
  sample = sending()
  var app = copy sample.app
  app.set_destination(sample.about_letter.screen.id, "letter 2")
  expect app.answer(sample.about_letter.id, :no) == Report<Text, Int> { status: :refused }
  expect picture(app) == "[home letter 2] (photo)"
}

test "a screen that a waiting navigation would open can't be updated yet" {
  sample = sending()
  var app = copy sample.app
  sent = json.decode<ScreenId>("3")
  expect app.set_destination(sent, "lost") fails :not_open
  expect app.save() == sample.app.save()

  report = app.answer(sample.about_letter.id, :yes)
  expect report.entered == [app.current()] and names(report.entered) == "sent"
  expect app.current().id == sent
}

// A Path has no `==`, and this type doesn't say that it's Json.
type Page { file: Path }

test "a destination needn't be comparable, or JSON" {
  var app = Navigator<Page, Int>.new([Page { file: "draft.txt" }])
  app.set_destination(app.current().id, Page { file: "invoice.txt" })
  expect "{app.current().destination.file}" == "invoice.txt"
}
