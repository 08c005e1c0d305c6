// Each of 10,000 open screens is updated, however they're arranged, while a navigation waits.
import navstack { Navigator, Step, to }
import /tests/listing { open_screens }

type App = Navigator<Text, Int>

const screens = 10_000

data Lost {}

// The navigation that waits has a copy of each screen, whether it stays or leaves.
fn update_all(name: Str, take app: App, step: Step<Text, Int>) {
  app.set_guard(app.current().id, true)
  :waiting(question) = app.navigate([step]).status else panic("the current screen is guarded")
  open = open_screens(app)
  start = Clock.monotonic()
  for screen in open { app.set_destination(screen.id, "new {screen.destination}") }
  Console.print("{name}: each update took {(Clock.monotonic() - start) / open.size}")

  report = app.answer(question.id, :yes)
  now = open_screens(app) + report.left
  if now.count(screen => screen.destination.starts_with("new ")) != open.size { fail Lost {} }
}

fn main() {
  update_all("tabs", App.new(List.filled_by(screens, n => "tab {n}")), :replace(to("other")))

  var stack = App.new(["home"])
  _ = stack.navigate(List.filled_by(screens, n => Step<Text, Int>.push(to("screen {n}"))))
  update_all("stack", stack, :back_to_root)

  var flows = App.new(["home"])
  _ = flows.navigate(List.filled_by(screens, n => Step<Text, Int>.present(to("screen {n}"))))
  update_all("flows", flows, :dismiss)
}
