#!/bin/sh
# Checks that the example in README.md prints what it shows.
set -eu

readme=$(dirname "$0")/../README.md
grep -qxF '    echo offer | tmp/main 3 | tail -n 23' "$readme" || { echo "the command changed"; exit 1; }

echo offer | "$PROGRAM" 3 | tail -n 23 | sed 's/^./    &/' > printed
grep -A 24 -xF 'The second command prints this:' "$readme" | tail -n 23 | diff - printed
