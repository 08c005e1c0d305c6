import json { Json }
import navstack { Navigator, Question, Report, Screen, Step, Ticket }

pub type App = Navigator<Text, Int>

// Two tabs, whose roots are "home" and "account".
pub fn two_tabs() -> App { App.new(["home", "account"]) }

pub fn names(screens: [Screen<Text>]) -> Text {
  screens.map(screen => screen.destination).join(" ")
}

// The whole layout on one line, as in "[home item] account (cart)". The selected tab is in
// brackets, and each flow is in parentheses.
pub fn picture(app: App) -> Text {
  var parts = List<Text>()
  for tab, stack in app.tabs() {
    parts.push(if tab == app.selected_tab() { "[{names(stack)}]" } else { names(stack) })
  }

  for flow in app.flows() { parts.push("({names(flow)})") }
  parts.join(" ")
}

// Takes a step that opens a screen for its result, and returns the ticket.
pub fn ticket_from(edit app: App, step: Step<Text, Int>) -> Ticket {
  app.navigate([step]).ticket() else panic("the step issued no ticket")
}

// Checks that a call did nothing but ask about this destination.
pub fn asked(report: Report<Text, Int>, destination: Str) -> Question<Text> {
  :waiting(question) = report.status else panic("nothing was asked")
  expect report == Report<Text, Int> { status: :waiting(question) }
  expect question.screen.destination == destination
  question
}

// An id or a ticket, after an app has kept it with its own data.
pub fn reread<T: Json + Owned>(value: T) -> T { json.decode<T>(json.encode(value)) }
