// A shop in the terminal, with a tab for browsing, a tab for the account and a checkout flow. Type
// a command on each line, such as: view kettle, checkout, address, pick Oslo, close, no, pay.
import io
import navstack { Answer, Navigator, Report, Step, Ticket, to }

type Page = catalog | product(Text) | account | checkout | address_picker | receipt
type Reply = address(Text) | paid

type Shop { navigator: Navigator<Page, Reply>, address: Text? = none }

const help =
  "commands: view NAME, tab 0, tab 1, checkout, address, pick TOWN, pay, back, close, yes, no"

fn title(page: Page) -> Text {
  match page {
    :catalog => "Catalog"
    :product(name) => "Product {name}"
    :account => "Account"
    :checkout => "Checkout"
    :address_picker => "Address"
    :receipt => "Receipt"
  }
}

// The ticket of the current screen, if it shows this page.
fn Shop.ticket_on(self, page: Page) -> Ticket? {
  screen = @navigator.current()
  if screen.destination == page { screen.ticket } else { none }
}

// Returns none if the command makes no sense on the current screen.
fn Shop.steps_for(self, words: [Str]) -> List<Step<Page, Reply>>? {
  match words {
    ["view", name] => [:push(to(:product(name)))]
    ["tab", number] => [:select_tab(try number.to_int())]
    // The checkout is the only flow, and a second one could be paid as well as the first.
    ["checkout"] if @navigator.flows().is_empty() => [
      :present(to(:checkout, wants_result: true, is_guarded: true)),
    ]
    ["address"] => [:push(to(:address_picker, wants_result: true))]
    ["pick", town] => [:finish(try @ticket_on(:address_picker), :address(town))]
    ["pay"] => [:finish(try @ticket_on(:checkout), :paid), :back_to_root, :push(to(:receipt))]
    ["back"] => [:back]
    ["close"] => [:dismiss_all]
    else => none
  }
}

fn Shop.command(edit self, words: [Str]) {
  if @navigator.question() is some(question) {
    // Any other command leaves the question open.
    if words is [word] and Answer.from_name(word) is some(answer) {
      @handle(@navigator.answer(question.id, answer))
    }
  } else if @steps_for(words) is some(steps) {
    report = @navigator.navigate(steps)
    @handle(report)

    // Paying doesn't abandon the order, so the shop answers for the checkout.
    if words is ["pay"]
        and report.status is :waiting(question)
        and question.screen.destination is :checkout {
      @handle(@navigator.answer(question.id, :yes))
    }
  } else {
    Console.print(help)
  }
}

// Reports from `navigate` and from `answer` both come here.
fn Shop.handle(edit self, report: Report<Page, Reply>) {
  for screen in report.entered { Console.print("  entered {title(screen.destination)}") }
  for screen in report.left { Console.print("  left {title(screen.destination)}") }
  for settlement in report.settled {
    match settlement.outcome {
      :returned(:address(town)) => @address = town
      :returned(:paid) =>
        Console.print("  your order goes to {@address else "the shop, for pickup"}")
      :canceled => Console.print("  canceled")
    }
  }
}

fn Shop.prompt(self) -> Text {
  if @navigator.question() is some(question) {
    return "Leave {title(question.screen.destination)}? yes or no"
  }

  @navigator.stack().map(screen => title(screen.destination)).join(" > ")
}

fn main() {
  var shop = Shop { navigator: Navigator<Page, Reply>.new([:catalog, :account]) }
  Console.print(help)
  Console.print(shop.prompt())
  io.each_stdin_line(f: line => {
    shop.command(line.utf8_lossy().words().list()) catch problem { Console.print("  {problem}") }
    Console.print(shop.prompt())
  })
}
