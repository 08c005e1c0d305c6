#!/bin/sh
# Releases the kinds of program that can use the package. Each has passed `stet build` by then, so
# its author would only meet a refusal on the day that it ships. A release runs its tests too.
set -eu
. test/importing.sh

start page web
cat > site/src/app.stet <<'END'
import local/navstack { Navigator }

fn title() -> Text {
  app = Navigator<Text, Int>.new(["home"]) catch _ { return "" }
  app.current().destination
}

view Page() {
  <h1>{title()}</h1>
}
END
cat > site/src/app.tests <<'END'
import test_tabs { css, open_tab }

test "the heading is the current screen" with test_tabs {
  expect open_tab("/").texts(css("h1")) == ["home"]
}
END
stet release

# This page also navigates, updates, saves, restores and answers.
cat > site/src/app.stet <<'END'
import local/navstack { Navigator, to }

fn check_out() -> Text {
  var app = Navigator<Text, Int>.new(["home", "account"])
  opened = app.navigate([:present(to("checkout", wants_result: true, is_guarded: true))])
  ticket = opened.ticket() else return "no ticket"
  app.set_destination(app.current().id, "checkout 2")
  :waiting(question) = app.navigate([:finish(ticket, 3), :select_tab(1)]).status
    else return "no question"

  var resumed = Navigator<Text, Int>.restore(app.save())
  report = resumed.answer(question.id, :yes)
  some(:returned(number)) = report.outcome(ticket) else return "no result"
  left = report.left.map(screen => screen.destination).join(", ")
  "left {left}, got {number}, on {resumed.current().destination}"
}

fn title() -> Text { check_out() catch _ { "failed" } }

view Page() {
  <h1>{title()}</h1>
}
END
cat > site/src/app.tests <<'END'
import test_tabs { css, open_tab }

test "a restored navigation is carried out" with test_tabs {
  expect open_tab("/").texts(css("h1")) == ["left checkout 2, got 3, on account"]
}
END
stet accept
stet release

start wizard package empty
cat > wizard.stet <<'END'
pub module

import local/navstack { Navigator }

export fn title() -> Text {
  app = Navigator<Text, Int>.new(["home"]) catch _ { return "" }
  app.current().destination
}

expect title() == "home"
END
for caller in python js wasm c; do
  stet release wizard.stet --lib $caller -o dist/$caller
done

# These destinations hold a stored function, and the release must need none of the package's claims.
# slow/importer.sh has a program like this one whose release does need them.
start command tool empty
cat > src/main.stet <<'END'
import local/navstack { Navigator, to }

type Page { f: fn(Int) -> Int }

fn same(n: Int) -> Int { n }
fn double(n: Int) -> Int { n * 2 }

fn main() {
  var app = Navigator<Page, Int>.new([Page { f: same }])
  _ = app.navigate([:push(to(Page { f: double }))])
  Console.print("{app.current().destination.f(4)}")
}
END
release_prints 8
