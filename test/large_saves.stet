// Saving and restoring 10,000 open screens each take under a second, however they're arranged.
import navstack { Navigator, Step, to }

type App = Navigator<Text, Int>

const screens = 10_000

data TooSlow {}
data Changed {}

fn time(name: Str, app: App) {
  start = Clock.monotonic()
  text = app.save()
  saved = Clock.monotonic()
  again = App.restore(text)
  restored = Clock.monotonic()
  Console.print("{name}: saved in {saved - start}, and restored in {restored - saved}")
  if saved - start >= 1s or restored - saved >= 1s { fail TooSlow {} }
  if again.save() != text { fail Changed {} }
}

fn main() {
  time("tabs", App.new(List.filled_by(screens, n => "tab {n}")))
  for kind in ["stack", "flows"] {
    var app = App.new(["home"])
    opened = app.navigate(List.filled_by(screens, n => {
      opening = to("screen {n}", wants_result: true, is_guarded: true)
      step: Step<Text, Int> = if kind == "stack" { :push(opening) } else { :present(opening) }
      step
    }))

    time(kind, app)

    // This is the slowest to restore, since each step searches all the screens.
    _ = app.navigate(
      opened.entered.reversed()
        .filter_map(screen => screen.ticket)
        .map(ticket => Step<Text, Int>.finish(ticket, 1))
    )
    for _ in 1..screens {
      _ = app.answer(app.question()?.id else panic("every screen is guarded"), :yes)
    }

    time("{kind}, waiting to finish each screen", app)
  }
}
