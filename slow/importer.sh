#!/bin/sh
# Uses the package as another program would. `stet add` and an importer's release prove things
# that the gate doesn't, so run this from the project's top after changing a claim or a signature.
set -eu
. test/importing.sh

start command tool empty

# A program that saves nothing needs no JSON, no permission and no `stet accept`.
cat > src/main.stet <<'END'
import local/navstack { Navigator, to }

fn main() {
  var app = Navigator<Duration, Duration>.new([1s])
  _ = app.navigate([:push(to(2s))])
  app.set_guard(app.current().id, true)
  _ = app.navigate([:back])
  app.set_destination(app.stack()[0].id, 3s)
  if app.question()?.id is some(question) { _ = app.answer(question, :yes) }
  Console.print("{app.current().destination}")
}
END
release_prints 3s

# Nor does an update need `==`, which a Path doesn't have.
cat > src/main.stet <<'END'
import local/navstack { Navigator }

type Page { file: Path }

fn main() {
  var app = Navigator<Page, Int>.new([Page { file: "draft.txt" }])
  app.set_destination(app.current().id, Page { file: "invoice.txt" })
  Console.print("{app.current().destination.file}")
}
END
release_prints invoice.txt

# Unlike the program with a stored function in test/releases.sh, this one asks for its own indexes
# to be proved. They rest on the package's claims, so its release proves those again for its own
# types. That's slow, and it's the only test that they can be proved for a stored function.
cat > src/main.stet <<'END'
must only panic explicitly

import local/navstack { Navigator, to }

type Page { f: fn(Int) -> Int }

fn same(n: Int) -> Int { n }
fn half(n: Int) -> Int { n / 2 }

fn main() {
  var app = Navigator<Page, Int>.new([Page { f: same }])
  _ = app.navigate([:push(to(Page { f: same }))])
  app.set_guard(app.current().id, true)
  _ = app.navigate([:back])
  app.set_destination(app.stack()[0].id, Page { f: half })
  if app.question()?.id is some(question) { _ = app.answer(question, :yes) }
  Console.print("{app.tabs()[app.selected_tab()][0].destination.f(4)}")
}
END
release_prints 2

# A program can save types that hold floats, or that are recursive.
cat > src/main.stet <<'END'
import json { Json }
import local/navstack { Navigator }

type Page is Json = map(F64) | sign_in(Page)

fn main() {
  var app = Navigator<Page, Page>.new([:map(0.5)])
  app.set_destination(app.current().id, :sign_in(:map(1.5)))
  text = app.save()
  Console.print("{Navigator<Page, Page>.restore(text).current().destination is :sign_in(_)}")
}
END
stet accept
release_prints true

echo passed
