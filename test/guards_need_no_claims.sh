#!/bin/sh
# `must only panic explicitly` has every importer's release prove the package's indexes and ranges.
# A page or a public library can't use the package's claims for that, and a command would have to
# prove them all again for its own types. So `stet check`, which proves no claim, has to leave none.
set -eu
summary=$(stet check navstack.stet -v 2>&1 | grep '^Guards')
echo "$summary"
echo "$summary" | grep -qE '^Guards +[0-9]+ proved, 0 remain; [0-9]+ panics on purpose$'
