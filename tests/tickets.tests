import navstack { Settlement, Step, Ticket, to }
import ./helpers { App, names, picture, ticket_from, two_tabs }

test "finish returns a result, once" {
  var app = two_tabs()
  ticket = ticket_from(edit app, :push(to("picker", wants_result: true)))
  expect app.current().ticket == ticket

  report = app.navigate([:finish(ticket, 7)])
  expect report.settled == [Settlement { ticket, outcome: :returned(7) }]
  expect picture(app) == "[home] account"

  // A second tap on "Done" can't finish the picker that has been opened since.
  again = ticket_from(edit app, :push(to("picker", wants_result: true)))
  expect app.navigate([:finish(ticket, 8)]) fails :not_open
  expect app.current().ticket == again
}

test "a screen has no ticket unless it was asked for" {
  var app = two_tabs()
  expect app.navigate([:push(to("item"))]).ticket() is none
  expect app.navigate([:back]).settled.is_empty()
}

test "a report's ticket is the last one issued, whatever is opened after it" {
  var app = two_tabs()
  report = app.navigate([
    :push(to("cart", wants_result: true)),
    :push(to("address", wants_result: true)),
    :push(to("help")),
  ])
  expect report.ticket() is some(ticket) and app.stack()[2].ticket == ticket
  expect app.stack()[2].destination == "address"
}

test "a report has no ticket if its call only settled one" {
  var app = two_tabs()
  _ = ticket_from(edit app, :push(to("picker", wants_result: true)))
  expect app.navigate([:replace(to("item"))]).ticket() is none
}

test "every other way to remove a screen cancels its ticket" {
  var app = two_tabs()
  ticket = ticket_from(edit app, :present(to("cart", wants_result: true)))
  home = app.tabs()[0][0].id
  step: Step<Text, Int> =
    each(:back, :back_to(home), :dismiss, :dismiss_all, :replace(to("a")), :reset(["a"]))
  expect app.navigate([step]).settled == [Settlement { ticket, outcome: :canceled }]
}

test "finishing a flow cancels the tickets inside it" {
  var app = two_tabs()
  order = ticket_from(edit app, :present(to("cart", wants_result: true)))
  address = ticket_from(edit app, :push(to("address", wants_result: true)))
  _ = app.navigate([:present(to("help"))])

  report = app.navigate([:finish(order, 42)])
  expect names(report.left) == "help address cart"
  expect report.settled.map(settlement => settlement.ticket) == [address, order]
  expect report.outcome(address) == :canceled and report.outcome(order) == :returned(42)
  expect picture(app) == "[home] account"
}

test "replacing a flow's first screen cancels the flow's ticket, and the flow stays open" {
  var app = App.new(["home"])
  ticket = ticket_from(edit app, :present(to("page 1", wants_result: true)))
  expect app.navigate([:replace(to("page 2"))]).outcome(ticket) == :canceled
  expect picture(app) == "[home] (page 2)" and app.current().ticket is none
  expect app.navigate([:finish(ticket, 1)]) fails :not_open
}

test "a copy of a navigator settles its own copy of a ticket" {
  var app = App.new(["home"])
  ticket = ticket_from(edit app, :push(to("picker", wants_result: true)))
  var other = copy app
  expect app.navigate([:finish(ticket, 1)]).outcome(ticket) == :returned(1)
  expect other.navigate([:back]).outcome(ticket) == :canceled
  expect picture(app) == "[home]" and picture(other) == "[home]"
}

test "a screen in another tab finishes without disturbing the user" {
  var app = two_tabs()
  ticket = ticket_from(edit app, :push(to("upload", wants_result: true)))
  moved = app.navigate([:push(to("details")), :select_tab(1), :present(to("help"))])
  expect moved.outcome(ticket) is none

  expect app.navigate([:finish(ticket, 1)]).outcome(ticket) == :returned(1)
  expect picture(app) == "home [account] (help)"
}

test "a ticket outlives a navigation that fails after finishing it" {
  var app = two_tabs()
  ticket = ticket_from(edit app, :push(to("picker", wants_result: true)))
  expect app.navigate([:finish(ticket, 1), :finish(ticket, 2)]) fails :not_open
  expect app.navigate([:finish(ticket, 3)]).outcome(ticket) == :returned(3)
}

test "a ticket can be issued and canceled by one navigation" {
  var app = two_tabs()
  report = app.navigate([:push(to("picker", wants_result: true)), :back])
  expect report.ticket() is some(ticket) and report.outcome(ticket) == :canceled
}

test "a root can't finish, since its tab would be empty" {
  var app = two_tabs()
  ticket = ticket_from(edit app, :replace(to("welcome", wants_result: true)))
  _ = app.navigate([:push(to("terms"))])
  expect app.navigate([:finish(ticket, 1)]) fails :at_root
  expect picture(app) == "[welcome terms] account"
}

test "a ticket can key a map of what each result is for" {
  var app = two_tabs(), purposes = Map<Ticket, Text>()
  purposes[ticket_from(edit app, :push(to("address", wants_result: true)))] = "shipping"
  purposes[ticket_from(edit app, :push(to("address", wants_result: true)))] = "billing"
  expect purposes.get(app.navigate([:back]).settled[0].ticket) == "billing"
}
