import system { FakeLog, FakeStdin, FakeStdout }

// What the shop prints in answer to these commands, after its first prompt.
fn session(commands: [Str]) -> List<Text> {
  var stdout = FakeStdout.new()
  var input = FakeStdin.new(commands.join("\n"))
  code = with Stdin = edit input, Console = edit stdout, Log = FakeLog.new() { main() }
  expect code == 0
  stdout.out.utf8_lossy().lines()[2..].map(line => "{line.trim()}")
}

test "an order gets the address that was picked" {
  expect session(["checkout", "address", "pick Oslo", "pay"]) == [
    "entered Checkout",
    "Checkout",
    "entered Address",
    "Checkout > Address",
    "left Address",
    "Checkout",
    "entered Receipt",
    "left Checkout",
    "your order goes to Oslo",
    "Catalog > Receipt",
  ]
}

test "closing the checkout asks first" {
  expect session(["checkout", "close", "back", "no", "tab 1", "close", "yes"]) == [
    "entered Checkout",
    "Checkout",
    "Leave Checkout? yes or no",
    "Leave Checkout? yes or no",
    "Checkout",
    "a tab can't be selected while a flow is open",
    "Checkout",
    "Leave Checkout? yes or no",
    "left Checkout",
    "canceled",
    "Catalog",
  ]
}

test "asking for the checkout twice doesn't let an order be paid twice" {
  lines = session(["checkout", "checkout", "pay", "back", "pay"])
  expect lines.count(line => line.starts_with("your order")) == 1
}

table Command | line: Str {
  view        | "view kettle"
  catalog     | "tab 0"
  account     | "tab 1"
  checkout    | "checkout"
  address     | "address"
  pick        | "pick Oslo"
  pay         | "pay"
  back        | "back"
  close       | "close"
  yes         | "yes"
  no          | "no"
}

test "an order is placed just by paying at the checkout, and leaves nothing more to pay" (
  commands: List<Command>,
) {
  // Each command's answer ends with a prompt, which says where the next command is typed.
  var prompt: Text = "Catalog", shown = 0
  for done, command in commands {
    lines = session(commands[..=done].map(typed => typed.line))
    is_paying = command is :pay and prompt == "Checkout"
    expect lines[shown..].count(line => line.starts_with("your order"))
      == if is_paying { 1 } else { 0 }

    prompt = lines[lines.size - 1]
    shown = lines.size
    if is_paying {
      expect prompt == "Catalog > Receipt" or prompt == "Account > Receipt"
    }
  }
}
