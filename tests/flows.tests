import navstack { to }
import ./helpers { App, names, picture, two_tabs }

fn with_two_flows() -> App {
  var app = two_tabs()
  _ = app.navigate([
    :push(to("item")),
    :present(to("cart")),
    :push(to("pay")),
    :present(to("bank")),
    :push(to("code")),
  ])
  app
}

test "steps act on the topmost flow" {
  var app = with_two_flows()
  expect picture(app) == "[home item] account (cart pay) (bank code)"
  expect app.current().destination == "code" and names(app.stack()) == "bank code"

  _ = app.navigate([:back_to_root, :replace(to("wallet"))])
  expect picture(app) == "[home item] account (cart pay) (wallet)"
}

test "going back from a flow's only screen ends the flow" {
  var app = with_two_flows()
  _ = app.navigate([:back, :back])
  expect picture(app) == "[home item] account (cart pay)"
}

test "dismiss closes one flow, and needs one" {
  var app = with_two_flows()
  expect names(app.navigate([:dismiss]).left) == "code bank"
  expect app.navigate([:dismiss, :dismiss]) fails :no_flow
  expect picture(app) == "[home item] account (cart pay)"
}

test "back_to closes the flows above its screen" {
  var app = with_two_flows()
  expect names(app.navigate([:back_to(app.flows()[0][0].id)]).left) == "code bank pay"
  expect names(app.navigate([:back_to(app.tabs()[1][0].id)]).left) == "cart"
  expect picture(app) == "home item [account]"
}

test "a link to another tab has to dismiss the flows first" {
  var app = with_two_flows()
  expect app.navigate([:select_tab(1)]) fails :flow_is_open
  expect app.navigate([:dismiss_all, :select_tab(2)]) fails :no_such_tab(2)

  // The link works the second time too, when there's no flow.
  for _ in 0..2 {
    _ = app.navigate([:dismiss_all, :select_tab(1), :back_to_root, :push(to("orders"))])
    expect picture(app) == "home item [account orders]"
  }
}

test "reset closes the flows before the tabs" {
  var app = with_two_flows()
  report = app.navigate([:reset(["a", "b", "c"])])
  expect names(report.left) == "code bank pay cart account item home"
  expect picture(app) == "[a] b c"
}
