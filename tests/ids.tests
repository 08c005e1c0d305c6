import json { Json }
import navstack { QuestionId, ScreenId, Ticket, to }
import ./helpers { reread, ticket_from, two_tabs }

data Kept is Json { screen: ScreenId, ticket: Ticket, question: QuestionId }

test "ids and tickets can be kept with an app's own data" {
  var app = two_tabs()
  ticket = ticket_from(edit app, :push(to("letter", wants_result: true, is_guarded: true)))
  _ = app.navigate([:back])
  question = app.question() else panic("the letter is guarded")
  kept = Kept { screen: question.screen.id, ticket, question: question.id }
  expect json.encode(kept) == `{"screen":2,"ticket":2,"question":0}`
  expect reread(kept) == kept
  expect app.answer(reread(question.id), :yes).outcome(reread(ticket)) == :canceled
}

test "only a number that a navigator could give is read as an id" {
  text = each("-1", "1.5", `"1"`, "null", "72057594037927937")
  expect json.try_decode<ScreenId>(text) is none
  expect json.try_decode<Ticket>(text) is none
  expect json.try_decode<QuestionId>(text) is none
}
