#!/bin/sh
# Starts the built game with options and files that it should or should not accept.
set -eu
. "$(dirname "$0")/helpers.sh"

# Takes a file's text, and the line that the error has to give.
has_bad_line() {
  given bad "$1"
  refuses_to_start 1 "bad.chronicle: line $2:" --resume bad
  holds bad "$1"
}

story "A chronicle with a bad line isn't resumed, or changed"
has_bad_line 'jam 4\nh2\n\noffer majesty\nhint\n' 4
has_bad_line 'jam 4\nh2\nundo\n' 3
has_bad_line 'jam 4\nh2\noffer h4\n' 3
has_bad_line '\nh2\n' 2

story "Colour can be asked for, but not together with --plain"
plays colour 'quit\n' 10 --colour
refuses_to_start 2 '--colour and --plain contradict each other' 4 --colour --plain
leaves_only
