#!/bin/sh
# Runs README.md's examples as they're shown, and checks that they print what it says.
set -eu
. test/importing.sh

# Prints the README's nth block in this language.
block() {
  awk -v language="$1" -v n="$2" '
    /^```/ { is_inside = substr($0, 4) == language && ++seen == n; next }
    is_inside
  ' "$package/README.md"
}

test "$(block sh 1 | sh)" = "$(block text 2)"

start examples tool empty
block stet 1 > src/main.stet
test "$(stet run)" = "$(block text 1)"

block stet 2 > saving.stet
test "$(stet run saving.stet)" = "Install on sda"

# The save that the README shows is the one that its example wrote.
tr -d '\\' < progress.json | grep -qF "$(block json 1 | tr -d ' \n')"
