#!/bin/sh
# Releases a server whose one route navigates, updates, saves, restores and answers. Run this from
# the project's top after changing a claim, a signature or a type in a save.
set -eu
. test/importing.sh

start server server empty
cat > src/main.stet <<'END'
import local/navstack { Navigator, to }
import settings
import server/auth
import server/http
import server/verbs { Verbs }

fn check_out() -> Text {
  var app = Navigator<Text, Int>.new(["home"])
  _ = app.navigate([:push(to("letter", is_guarded: true))])
  :waiting(question) = app.navigate([:back]).status else return "no question"
  app.set_destination(app.stack()[0].id, "home 2")
  var resumed = Navigator<Text, Int>.restore(app.save())
  _ = resumed.answer(question.id, :yes)
  resumed.current().destination
}

fn main() {
  host = settings.host("HOST") else "127.0.0.1"
  port = settings.port("PORT") else 8080
  http.serve(host, port, http.Config {}, auth.no_sign_in, http.json_errors, router => {
    router.read("GET /", (_: http.Anyone) => http.text(200, check_out() catch _ { "failed" }))
  })
}
END
cat > src/main.tests <<'END'
import server/scenarios { anonymous }

test "the route replies with the current destination" with scenarios {
  scenarios.run(main, () => {
    reply = anonymous().get("/")
    expect reply.status() == 200 and reply.body == "home 2"
  })
}
END
stet accept
stet release
echo passed
