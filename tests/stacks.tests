import navstack { Step, to }
import ./helpers { App, names, picture, two_tabs }

test "a navigator starts on its first tab, and needs one" {
  expect picture(two_tabs()) == "[home] account"
  expect two_tabs().current().destination == "home"
  expect App.new([]) fails :no_tabs
}

test "push and back report the screen that came and went" {
  var app = two_tabs()
  pushed = app.navigate([:push(to("item"))])
  expect pushed.entered == [app.current()] and pushed.left.is_empty()
  expect names(app.stack()) == "home item"

  popped = app.navigate([:back])
  expect popped.left == pushed.entered and popped.entered.is_empty()
  expect app.navigate([:back]) fails :at_root
}

test "each tab keeps its stack while another is showing" {
  var app = two_tabs()
  report = app.navigate([:push(to("item")), :select_tab(1), :push(to("orders"))])
  expect picture(app) == "home item [account orders]" and report.left.is_empty()

  _ = app.navigate([:back_to_root, :select_tab(0)])
  expect picture(app) == "[home item] account"

  tab = each(-1, 2, Int.max_value(), Int.min_value())
  expect app.navigate([:select_tab(tab)]) fails :no_such_tab(_)
}

test "replace works on a root too" {
  var app = two_tabs()
  report = app.navigate([:replace(to("welcome"))])
  expect names(report.left) == "home" and names(report.entered) == "welcome"
  expect picture(app) == "[welcome] account"
}

test "back_to tells equal destinations apart, and selects the screen's tab" {
  var app = two_tabs()
  items = app.navigate([
    :push(to("item")),
    :push(to("item")),
    :push(to("reviews")),
    :select_tab(1),
  ]).entered
  expect names(app.navigate([:back_to(items[0].id)]).left) == "reviews item"
  expect app.current() == items[0]

  // The new screen is where the closed one was, but doesn't answer to its id.
  _ = app.navigate([:push(to("item"))])
  expect app.navigate([:back_to(items[1].id)]) fails :not_open
}

test "reset closes every tab's screens" {
  var app = two_tabs()
  _ = app.navigate([:push(to("item")), :select_tab(1), :push(to("orders"))])
  expect app.navigate([:reset([])]) fails :no_tabs
  expect names(app.navigate([:reset(["sign-in"])]).left) == "orders account item home"
  expect picture(app) == "[sign-in]"
}

test "an impossible step cancels the steps before it" {
  var app = two_tabs()
  _ = app.navigate([:push(to("item"))])
  expect app.navigate([:back, :select_tab(1), :push(to("orders")), :back, :back]) fails :at_root
  expect picture(app) == "[home item] account"
}

test "a screen that's opened and closed at once is reported both ways" {
  var app = two_tabs()
  report = app.navigate([:push(to("splash")), :replace(to("item"))])
  expect names(report.entered) == "splash item" and names(report.left) == "splash"
}

test "an empty navigation is done at once" {
  var app = two_tabs()
  report = app.navigate([])
  expect report.status == :done and report.entered.is_empty() and report.left.is_empty()
  expect picture(app) == "[home] account"
}

test "one navigation can open and close a great many screens" {
  var app = two_tabs()
  _ = app.navigate(List.filled(10_000, Step<Text, Int>.present(to("flow", wants_result: true))))
  expect app.navigate([:dismiss_all]).settled.size == 10_000
  expect picture(app) == "[home] account"
}
