#!/bin/sh
# Runs the built game, $PROGRAM, in an empty folder. It wins each seed that's named, or else a few
# of its own, by asking for hints and typing them back, so each answer has to arrive a line at a time.
set -eu

win() {
  rm -f typed
  mkfifo typed
  timeout 60 "$PROGRAM" "$1" < typed | (
    exec 3> typed
    echo hint >&3
    while IFS= read -r line; do
      printf '%s\n' "$line"
      case $line in
        'A tea seller murmurs: '*) moves=${line#*\"}; echo "${moves%\"*} hint" >&3 ;;
        'The tea seller has nothing more'*) echo quit >&3 ;;
      esac
    done
  ) > transcript

  for expected in 'with 13 dates: 3 for this court' 'with 10 dates: 4 for this court' \
    'with 6 dates: 5 for this court' 'with 1 date. Her Majesty is waiting' 'THE END' 'your leave'; do
    grep -qF "$expected" transcript || { echo "seed $1: '$expected' is missing"; exit 1; }
  done
}

if [ $# -gt 0 ]; then
  for seed in "$@"; do win "$seed"; done
  exit 0
fi

win 9223372036854775807
win 3
cp transcript first
win 3
cmp first transcript

# A very long game can be taken back to its start.
awk 'BEGIN { for (i = 0; i < 50000; i++) printf "restart "; print ""; print "undo 50000" }' |
  "$PROGRAM" 3 > long
grep -qF '50,000 moves are struck' long || { echo "the long game wasn't taken back"; exit 1; }
