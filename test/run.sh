#!/bin/sh
# Runs the built game, $PROGRAM, in an empty folder.
set -eu

"$PROGRAM" 3 < /dev/null > first
"$PROGRAM" 3 < /dev/null > second
cmp first second
grep -q ' @ ' first
