// A shop in the terminal, with a tab for browsing, a tab for the account and a checkout flow. Type
// a command on each line, such as: view kettle, checkout, address, pick Oslo, close, no, pay.
// Given a file name, it resumes from that file if it exists, and saves there after each command.
import codec
import file_details
import io
import json { Json }
import navstack { Answer, Navigator, Report, Step, Ticket, to }
import sha256
import system

type Page = catalog | product(Text) | account | checkout | address_picker | receipt
type Reply = address(Text) | paid

Page is Json { is_saved = true }
Reply is Json { is_saved = true }

type Shop {
  navigator: Navigator<Page, Reply>,
  address: Text? = none,
  // What the last command has to say, which is printed once it's saved.
  output: List<Text> = [],
}

// The navigator's save is kept in one file with the shop's own data, so that they always agree.
data SavedShop { navigator: Text, address: Text? }

SavedShop is Json { is_saved = true }

// Why a run can't use its file. Each names the file as it was given, where an io.Error might name
// its lock or a link's target.
type FileProblem = in_use(Path) | cant_resume(Path, Text) | cant_save(Path, system.FsError)

// Each message escapes the name, so that it stays one line. They quote it differently only because
// each keeps the exact text that it first had, which people's scripts may match.
FileProblem is Shown {
  fn text(self) -> LogLine {
    match self {
      // The name is never quoted.
      :in_use(file) => "{system.unquoted_line(file.display())} is in use by another run"
      // It's quoted unless it's a plain word, such as shop.json.
      :cant_resume(file, reason) => "can't resume from {file}: {system.unquoted_line(reason)}"
      // It's always quoted.
      :cant_save(file, reason) => "can't save to {quoted_line(file.display())}: {reason}"
    }
  }
}

const help =
  "commands: view NAME, tab 0, tab 1, checkout, address, pick TOWN, pay, back, close, yes, no"

fn title(page: Page) -> Text {
  match page {
    :catalog => "Catalog"
    :product(name) => "Product {name}"
    :account => "Account"
    :checkout => "Checkout"
    :address_picker => "Address"
    :receipt => "Receipt"
  }
}

// The ticket of the current screen, if it shows this page.
fn Shop.ticket_on(self, page: Page) -> Ticket? {
  screen = @navigator.current()
  if screen.destination == page { screen.ticket } else { none }
}

// Returns none if the command makes no sense on the current screen.
fn Shop.steps_for(self, words: [Str]) -> List<Step<Page, Reply>>? {
  match words {
    ["view", name] => [:push(to(:product(name)))]
    ["tab", number] => [:select_tab(try number.to_int())]
    // The checkout is the only flow, and a second one could be paid as well as the first.
    ["checkout"] if @navigator.flows().is_empty() => [
      :present(to(:checkout, wants_result: true, is_guarded: true)),
    ]
    ["address"] => [:push(to(:address_picker, wants_result: true))]
    ["pick", town] => [:finish(try @ticket_on(:address_picker), :address(town))]
    ["pay"] => [:finish(try @ticket_on(:checkout), :paid), :back_to_root, :push(to(:receipt))]
    ["back"] => [:back]
    ["close"] => [:dismiss_all]
    else => none
  }
}

fn Shop.command(edit self, words: [Str]) {
  if @navigator.question() is some(question) {
    // Any other command leaves the question open.
    if words is [word] and Answer.from_name(word) is some(answer) {
      @handle(@navigator.answer(question.id, answer))
    }
  } else if @steps_for(words) is some(steps) {
    report = @navigator.navigate(steps)
    @handle(report)

    // Paying doesn't abandon the order, so the shop answers for the checkout.
    if words is ["pay"]
        and report.status is :waiting(question)
        and question.screen.destination is :checkout {
      @handle(@navigator.answer(question.id, :yes))
    }
  } else {
    @output.push(help)
  }
}

// Reports from `navigate` and from `answer` both come here.
fn Shop.handle(edit self, report: Report<Page, Reply>) {
  for screen in report.entered { @output.push("  entered {title(screen.destination)}") }
  for screen in report.left { @output.push("  left {title(screen.destination)}") }
  for settlement in report.settled {
    match settlement.outcome {
      :returned(:address(town)) => @address = town
      :returned(:paid) =>
        @output.push("  your order goes to {@address else "the shop, for pickup"}")
      :canceled => @output.push("  canceled")
    }
  }
}

fn Shop.prompt(self) -> Text {
  if @navigator.question() is some(question) {
    return "Leave {title(question.screen.destination)}? yes or no"
  }

  trail = @navigator.stack().map(screen => title(screen.destination)).join(" > ")
  if @navigator.current().destination is not :checkout { return trail }

  // The address may have been picked for an earlier checkout.
  if @address is some(town) { "{trail} (to {town})" } else { "{trail} (for pickup)" }
}

fn Shop.new() -> Shop {
  Shop { navigator: Navigator<Page, Reply>.new([:catalog, :account]) }
}

// Starts a new shop if the file doesn't exist.
fn Shop.resume(file: Path) -> Shop {
  text = io.read(file) catch io.Error { reason: :missing, .. } { return Shop.new() }
  saved = json.decode_saved<SavedShop>(text)
  Shop { navigator: Navigator<Page, Reply>.restore(saved.navigator), address: saved.address }
}

// A kill leaves the old file or the new one, and never a part.
fn Shop.save(self, file: Path) {
  text = json.encode(SavedShop { navigator: @navigator.save(), address: @address })
  io.save(file, text) catch problem { fail FileProblem.cant_save(file, problem.reason) }
}

// Keeps other runs off a file until the result is dropped. Each save replaces the file, so the lock
// is on another beside it. That's named by a hash, so that its name is never too long, or one that
// a user would give to a second shop.
fn reserve(file: Path) -> io.File {
  file_details.with_parent(file_details.resolve_link(file), (folder, name) => {
    lock_file = folder.open_to_write(".shop-{codec.hex(sha256.sha256(name))}.lock", durable: false)
    lock_file.lock(wait: 0s)
    lock_file
  }) catch io.Error { reason, .. } {
    if reason is :busy { fail FileProblem.in_use(file) }
    fail FileProblem.cant_save(file, reason)
  }
}

// Answers each line of the input, until it ends.
fn run<E>(take shop: Shop, save: fn(Shop) fails E) {
  Console.print(help)
  Console.print(shop.prompt())
  io.each_stdin_line(f: line => {
    shop.command(line.utf8_lossy().words().list()) catch problem { shop.output.push("  {problem}") }

    // If an order were announced first, a kill here would let it be placed again.
    save(shop)
    for said in shop.output { Console.print(said) }
    shop.output.clear()
    Console.print(shop.prompt())
  })
}

// The lock comes first, so that no other run can change the file once it has been read.
fn run_on_file(file: Path) {
  _lock = reserve(file)
  resumed = Shop.resume(file) catch problem { fail FileProblem.cant_resume(file, "{problem}") }
  run(resumed, save: shop => shop.save(file))
}

fn main() -> u8 {
  // A failure that left here would be printed with a stack trace.
  claim succeeds

  {
    match Env.args() {
      [] => run(Shop.new(), save: _ => {})
      [name] => run_on_file("{name}")
      else => return io.report(2, "usage: shop [FILE]")
    }
  } catch problem {
    return io.report(1, "{problem}")
  }

  0
}
