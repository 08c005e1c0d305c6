import navstack { to }
import ./helpers { App, ticket_from }
import ./samples { sending }

// Apps have saves in this form on disk, so a change to it needs a new version.
const sending_save = `{"navstack_version":1,`
  + `"tabs":[[{"id":0,"destination":"home"},{"id":1,"destination":"letter","ticket":1}]],`
  + `"flows":[[{"id":2,"destination":"photo","ticket":2}]],`
  + `"selected_tab":0,"guarded":[1,2],"next_screen":3,"next_question":2,`
  + `"waiting":{"steps":[{"finish":[2,5]},"back",`
  + `{"push":{"destination":"sent","wants_result":true,"is_guarded":false}}],`
  + `"question":1,"about":1,"agreed":[2]}}`

test "a save has the form of version 1" { expect sending().app.save() == sending_save }

test "a save holds nothing of a screen that has left, or of its result" {
  var app = App.new(["home"])
  ticket =
    ticket_from(edit app, :push(to("hunter2", wants_result: true, is_guarded: each(false, true))))
  _ = app.navigate([:finish(ticket, 424242)])
  if app.question()?.id is some(question) { _ = app.answer(question, :yes) }
  expect not app.save().contains("hunter2") and not app.save().contains("424242")
}

test "a save holds nothing that a refused navigation carried" {
  var app = App.new(["home"])
  ticket = ticket_from(edit app, :push(to("letter", wants_result: true, is_guarded: true)))
  _ = app.navigate([:finish(ticket, 424242), :push(to("hunter2"))])
  expect app.save().contains("hunter2") and app.save().contains("424242")

  _ = app.answer(app.question()?.id else panic("the letter is guarded"), :no)
  expect not app.save().contains("hunter2") and not app.save().contains("424242")
}
