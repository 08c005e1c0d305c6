// Applications show these messages to people, so each is checked on a call that really causes it.
import navstack { Step, to }
import ./helpers { App, two_tabs }

fn complaint(edit app: App, steps: [Step<Text, Int>]) -> Text {
  _ = app.navigate(steps) catch problem { return "{problem}" }
  panic("the navigation was accepted")
}

test "each impossible step says what's wrong" {
  var app = two_tabs()
  closed = app.navigate([:push(to("item")), :back]).left[0].id
  expect complaint(edit app, [:reset([])]) == "there has to be at least one tab"
  expect complaint(edit app, [:select_tab(2)]) == "there is no tab 2"
  expect complaint(edit app, [:select_tab(-1)]) == "there is no tab -1"
  expect complaint(edit app, [:back]) == "a tab's first screen can't be closed"
  expect complaint(edit app, [:back_to(closed)]) == "that screen is no longer open"
  expect complaint(edit app, [:dismiss]) == "there is no flow to dismiss"
  expect complaint(edit app, [:present(to("cart")), :select_tab(1)])
    == "a tab can't be selected while a flow is open"
}

test "a request that comes while another is waiting says so, even if it's empty or impossible" {
  var app = two_tabs()
  _ = app.navigate([:push(to("letter", is_guarded: true))])
  _ = app.navigate([:back])
  steps: List<Step<Text, Int>> = each([:back], [], [:dismiss])
  expect complaint(edit app, steps) == "another navigation is waiting for a guard's answer"
}
