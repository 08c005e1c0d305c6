import json { Json }
import navstack { Navigator, Report, Settlement, to }
import ./helpers { App, asked, names, picture, reread, ticket_from }
import ./listing { open_screens }
import ./samples { Sending, sending, shopping }

fn restored(app: App) -> App {
  again = App.restore(app.save())
  expect again.save() == app.save()
  again
}

// Checks the report of the navigation that `sending` left waiting.
fn expect_sent(report: Report<Text, Int>, sample: Sending) {
  expect report.status == :done
  expect names(report.entered) == "sent" and names(report.left) == "photo letter"
  expect report.ticket() is some(ticket) and ticket != sample.letter and ticket != sample.photo
  expect report.settled == [
    Settlement { ticket: reread(sample.photo), outcome: :returned(5) },
    Settlement { ticket: reread(sample.letter), outcome: :canceled },
  ]
}

test "a restored navigator has the same screens, ids, tickets and guards" {
  sample = shopping()
  var app = restored(sample.app)
  expect picture(app) == "catalog kettle [account orders] (checkout address)"
  expect app.tabs() == sample.app.tabs() and app.flows() == sample.app.flows()
  open = open_screens(app)
  expect names(open.filter(screen => app.is_guarded(reread(screen.id)))) == "checkout"

  address = reread(sample.address)
  report = app.navigate([:finish(address, 7)])
  expect report.status == :done and names(report.left) == "address"
  expect report.outcome(address) == :returned(7)
  expect app.navigate([:finish(address, 7)]) fails :not_open
}

test "a waiting navigation goes on from the same question, with its result and its yeses" {
  sample = sending()
  var app = restored(sample.app)
  expect app.question() == sample.about_letter
  expect app.navigate([:back]) fails :busy
  expect app.answer(reread(sample.about_photo.id), :yes) == Report<Text, Int> { status: :ignored }
  expect_sent(app.answer(reread(sample.about_letter.id), :yes), sample)
}

test "a no after a restore drops the whole navigation" {
  sample = sending()
  var app = restored(sample.app)
  expect app.answer(reread(sample.about_letter.id), :no) == Report<Text, Int> { status: :refused }
  expect picture(app) == "[home letter] (photo)"
  expect app.is_guarded(reread(sample.about_letter.screen.id))
  expect app.is_guarded(reread(sample.about_photo.screen.id))
  expect not app.save().contains("sent")

  question = asked(app.navigate([:dismiss]), "photo")
  expect question.id != sample.about_photo.id and question.id != sample.about_letter.id
}

test "a question outlasts its guard in a save, and a yes doesn't" {
  sample = sending()
  var app = restored(sample.app)
  app.set_guard(reread(sample.about_photo.screen.id), false)
  app.set_guard(reread(sample.about_photo.screen.id), true)
  app.set_guard(reread(sample.about_letter.screen.id), false)
  app = restored(app)
  expect app.question() == sample.about_letter

  again = asked(app.answer(reread(sample.about_letter.id), :yes), "photo")
  expect_sent(app.answer(again.id, :yes), sample)
}

test "an id or a ticket from before a save isn't given out again" {
  var app = App.new(["home"])
  ticket = ticket_from(edit app, :push(to("hunter2", wants_result: true)))
  id = app.navigate([:finish(ticket, 424242)]).left[0].id
  app = restored(app)
  expect ticket_from(edit app, :push(to("next", wants_result: true))) != reread(ticket)
  expect app.current().id != reread(id)
  expect app.navigate([:finish(reread(ticket), 1)]) fails :not_open
}

type Page is Json = home | search(Text?) | sign_in(Page)

test "destinations can nest, and a result can be none" {
  var app = Navigator<Page, Int?>.new([:home, :search(none)])
  page = Page.sign_in(:sign_in(:search("\"é\"\n")))
  ticket = app.navigate([:push(to(page, wants_result: true, is_guarded: true))]).ticket()
    else panic("the push wants a result")
  _ = app.navigate([:finish(ticket, none)])

  var again = Navigator<Page, Int?>.restore(app.save())
  question = app.question()?.id else panic("the page is guarded")
  expect again.tabs() == app.tabs() and again.answer(question, :yes) == app.answer(question, :yes)
}

test "a destination is only saved if it's shallow enough to be restored" {
  var page = Page.home, saved = 0
  for _ in 0..300 {
    page = :sign_in(page)
    text = Navigator<Page, Int>.new([page]).save() catch TooDeep {} { break }
    expect Navigator<Page, Int>.restore(text).current().destination == page
    saved += 1
  }

  expect 250 <= saved < 300
}
