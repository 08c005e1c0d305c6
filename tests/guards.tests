import navstack { Report, to }
import ./helpers { App, asked, names, picture, ticket_from, two_tabs }

const both_forms = "[home letter] account (photo crop)"

// The letter and the photo are guarded, and have tickets.
fn with_two_guards() -> App {
  var app = two_tabs()
  _ = app.navigate([
    :push(to("letter", wants_result: true, is_guarded: true)),
    :present(to("photo", wants_result: true, is_guarded: true)),
    :push(to("crop")),
  ])

  app
}

test "a navigation happens when its last guard says yes" {
  var app = with_two_guards()
  photo = asked(app.navigate([:reset(["sign-in"])]), "photo")
  letter = asked(app.answer(photo.id, :yes), "letter")
  expect picture(app) == both_forms and app.question() == letter

  report = app.answer(letter.id, :yes)
  expect report.status == :done and names(report.left) == "crop photo account letter home"
  expect report.settled.size == 2 and app.question() is none
  expect picture(app) == "[sign-in]" and not app.is_guarded(letter.screen.id)
}

test "one no leaves everything as it was, and an earlier yes is forgotten" {
  var app = with_two_guards()
  before = app
  photo = asked(app.navigate([:reset(["sign-in"])]), "photo")
  letter = asked(app.answer(photo.id, :yes), "letter")
  expect app.answer(letter.id, :no) == Report<Text, Int> { status: :refused }
  expect app.tabs() == before.tabs() and app.flows() == before.flows() and app.question() is none
  _ = asked(app.navigate([:dismiss]), "photo")
}

test "a repeated answer doesn't count for the next guard" {
  var app = with_two_guards()
  photo = asked(app.navigate([:dismiss, :back]), "photo")
  letter = asked(app.answer(photo.id, :yes), "letter")
  expect app.answer(photo.id, each(:yes, :no)) == Report<Text, Int> { status: :ignored }
  expect picture(app) == both_forms and app.question() == letter
}

test "a late answer doesn't count for a new question about the same screen" {
  var app = with_two_guards()
  first = asked(app.navigate([:dismiss]), "photo")
  _ = app.answer(first.id, :no)
  expect app.answer(first.id, :yes).status == :ignored

  second = asked(app.navigate([:dismiss]), "photo")
  expect app.answer(first.id, :yes).status == :ignored
  expect picture(app) == both_forms and app.question() == second
}

test "a new request is refused while one is waiting" {
  var app = with_two_guards()
  photo = asked(app.navigate([:dismiss]), "photo")
  expect app.navigate([:push(to("help"))]) fails :busy
  expect names(app.answer(photo.id, :yes).left) == "crop photo"
}

test "a result from a hidden tab has to be given again once nothing is waiting" {
  var app = App.new(["home", "files"])
  _ = app.navigate([:select_tab(1)])
  upload = ticket_from(edit app, :push(to("upload", wants_result: true)))
  _ = app.navigate([:select_tab(0), :push(to("letter", is_guarded: true))])
  letter = asked(app.navigate([:back]), "letter")
  expect app.navigate([:finish(upload, 9)]) fails :busy

  expect app.answer(letter.id, :no).status == :refused
  report = app.navigate([:finish(upload, 9)])
  expect names(report.left) == "upload" and report.outcome(upload) == :returned(9)
  expect app.current() == letter.screen and app.is_guarded(letter.screen.id)
}

test "a reset asks a hidden tab's guarded root" {
  var app = two_tabs()
  app.set_guard(app.tabs()[1][0].id, true)
  account = asked(app.navigate([:reset(["sign-in"])]), "account")
  expect picture(app) == "[home] account"

  report = app.answer(account.id, :yes)
  expect names(report.left) == "account home" and names(report.entered) == "sign-in"
  expect report.settled.is_empty() and picture(app) == "[sign-in]"
  expect (report.left + report.entered).all(screen => not app.is_guarded(screen.id))
}

test "an impossible navigation asks nobody" {
  var app = with_two_guards()
  expect app.navigate([:dismiss, :back, :back]) fails :at_root
  expect app.question() is none
}

test "covering a screen or switching tabs doesn't ask its guard" {
  var app = two_tabs()
  _ = app.navigate([:push(to("letter", is_guarded: true))])
  expect app.navigate([:push(to("help")), :select_tab(1)]).status == :done
}

test "a screen that's closed as it's opened was never seen, so it isn't asked" {
  var app = two_tabs()
  report = app.navigate([:push(to("letter", is_guarded: true)), :back])
  expect report.status == :done and not app.is_guarded(report.entered[0].id)
}

test "a result waits for the guard, and is dropped if it says no" {
  var app = two_tabs()
  ticket = ticket_from(edit app, :push(to("form", wants_result: true, is_guarded: true)))
  _ = app.answer(asked(app.navigate([:finish(ticket, 1)]), "form").id, :no)
  question = asked(app.navigate([:finish(ticket, 2)]), "form")
  expect app.answer(question.id, :yes).outcome(ticket) == :returned(2)
}

test "a screen that agrees to finish keeps its guard if another says no" {
  var app = with_two_guards()
  ticket = app.flows()[0][0].ticket else panic("the photo has a ticket")
  photo = asked(app.navigate([:finish(ticket, 1), :back]), "photo")
  letter = asked(app.answer(photo.id, :yes), "letter")
  expect app.answer(letter.id, :no).status == :refused
  _ = asked(app.navigate([:dismiss]), "photo")
}

test "a guard that was turned off stays off if the navigation is refused" {
  var app = with_two_guards()
  photo = copy app.flows()[0][0]
  ticket = photo.ticket else panic("the photo has a ticket")
  app.set_guard(photo.id, false)
  _ = app.answer(asked(app.navigate([:finish(ticket, 1), :back]), "letter").id, :no)
  expect app.navigate([:dismiss]).outcome(ticket) == :canceled
}

test "a waiting navigation issues its ticket when it happens" {
  var app = with_two_guards()
  photo = asked(app.navigate([:dismiss, :push(to("picker", wants_result: true))]), "photo")
  expect app.answer(photo.id, :yes).ticket() is some(ticket) and app.current().ticket == ticket
}

test "a guard can be turned on and off while its screen is open" {
  var app = two_tabs()
  form = app.navigate([:push(to("form"))]).entered[0].id
  app.set_guard(form, true)
  _ = app.answer(asked(app.navigate([:back]), "form").id, :no)

  app.set_guard(form, false)
  expect app.navigate([:back]).status == :done
  expect app.set_guard(form, true) fails :not_open
}

test "a waiting navigation follows changes to the guards" {
  var app = with_two_guards()
  photo = asked(app.navigate([:dismiss, :back]), "photo")
  app.set_guard(app.current().id, true)
  app.set_guard(app.tabs()[0][1].id, false)
  crop = asked(app.answer(photo.id, :yes), "crop")
  expect app.answer(crop.id, :yes).status == :done
}

test "a screen that's saved and then edited again is asked again" {
  var app = with_two_guards()
  photo = asked(app.navigate([:dismiss, :back]), "photo")
  is_saved_before_yes = each(true, false)
  if is_saved_before_yes { app.set_guard(photo.screen.id, false) }
  letter = asked(app.answer(photo.id, :yes), "letter")
  if not is_saved_before_yes { app.set_guard(photo.screen.id, false) }

  app.set_guard(photo.screen.id, true)
  _ = asked(app.answer(letter.id, :yes), "photo")
}

test "a yes to the open question counts even if its guard went off and on" {
  var app = App.new(["home"])
  _ = app.navigate([:push(to("letter", is_guarded: true))])
  letter = asked(app.navigate([:back]), "letter")
  app.set_guard(letter.screen.id, false)
  app.set_guard(letter.screen.id, true)
  expect app.answer(letter.id, :yes) == Report<Text, Int> { status: :done, left: [letter.screen] }
  expect picture(app) == "[home]" and app.question() is none
}

test "setting a guard that's already on keeps its yes" {
  var app = with_two_guards()
  photo = asked(app.navigate([:dismiss, :back]), "photo")
  letter = asked(app.answer(photo.id, :yes), "letter")
  app.set_guard(photo.screen.id, true)
  expect app.answer(letter.id, :yes).status == :done
}
