import system { FakeLog, FakeStdin, FakeStdout }

// What the shop prints in answer to these commands, after its first prompt.
fn session(commands: [Str]) -> List<Text> {
  var stdout = FakeStdout.new()
  var input = FakeStdin.new(commands.join("\n"))
  code = with Stdin = edit input, Console = edit stdout, Log = FakeLog.new() { main() }
  expect code == 0
  stdout.out.utf8_lossy().lines()[2..].map(line => "{line.trim()}")
}

test "an order gets the address that was picked" {
  expect session(["checkout", "address", "pick Oslo", "pay"]) == [
    "entered Checkout",
    "Checkout",
    "entered Address",
    "Checkout > Address",
    "left Address",
    "Checkout",
    "entered Receipt",
    "left Checkout",
    "your order goes to Oslo",
    "Catalog > Receipt",
  ]
}

test "closing the checkout asks first" {
  expect session(["checkout", "close", "back", "no", "tab 1", "close", "yes"]) == [
    "entered Checkout",
    "Checkout",
    "Leave Checkout? yes or no",
    "Leave Checkout? yes or no",
    "Checkout",
    "a tab can't be selected while a flow is open",
    "Checkout",
    "Leave Checkout? yes or no",
    "left Checkout",
    "canceled",
    "Catalog",
  ]
}

test "asking for the checkout twice doesn't let an order be paid twice" {
  lines = session(["checkout", "checkout", "pay", "back", "pay"])
  expect lines.count(line => line.starts_with("your order")) == 1
}
