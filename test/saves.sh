#!/bin/sh
# Plays, saves, resumes and renames jam 4 with the built game, $PROGRAM, in an empty folder.
set -eu

transcripts=$(dirname "$0")/transcripts

# Takes a transcript's name, what to type, and the game's arguments.
plays() {
  expected=$transcripts/$1.txt typed=$2
  shift 2
  printf "$typed" | "$PROGRAM" "$@" > printed
  diff "$expected" printed
}

holds() { printf "$2" | cmp - "$1.chronicle"; }

leaves_only() { [ "$(echo *.chronicle)" = "$*" ] || { echo "found" *.chronicle; exit 1; }; }

# Takes a file's text, and the line that the error has to give.
is_refused() {
  printf "$1" > bad.chronicle
  code=0
  "$PROGRAM" --resume bad < /dev/null > printed 2> error || code=$?
  [ $code = 1 ] && [ ! -s printed ] && grep -qF "bad.chronicle: line $2:" error ||
    { echo "line $2 wasn't refused"; exit 1; }
  holds bad "$1"
}

plays saved 'h2 offer\nsave as Tea\nk4 offer\nj4 offer F\nz9\nundo 2\n' 4
holds tea 'jam 4\nh2\noffer E\nk4\noffer C\n'
plays resumed 'hint\nundo 5\nundo 3\nsave quit\n' --resume tea
plays one_move 'restart\n' --resume TEA --plain
holds tea 'jam 4\nh2\nrestart\n'

printf '%s\r\n' 'Jam 4' '' h2 'OFFER e' k4 'offer C' j4 'offer F' gate \
  b1 'offer B' restart b1 'offer B' d4 'offer D' j2 'OFFER e' g4 'offer A' gate \
  b6 'offer A' a6 'offer A' d4 'offer G' f7 'offer C' b2 'offer F' gate > won.chronicle
printf 'offer majesty' >> won.chronicle
plays won 'undo\noffer\nundo 22\nundo 3\nhint\n' --resume won
holds won 'jam 4\nh2\noffer E\nk4\noffer C\nj4\noffer F\n'

printf 'jam 4\nh2\n' > jam-4.chronicle
plays not_saved 'save south\nsave as ../tea\nsave as\nsave as quit\nsave as jam-4\nsave\nundo\n' 4
holds jam-4 'jam 4\nh2\n'

is_refused 'jam 4\nh2\n\noffer majesty\nhint\n' 4
is_refused 'jam 4\nh2\nundo\n' 3

rm ./*.chronicle
plays renamed 'save\nh2 offer\nrename Tea\nk4\n' 4
leaves_only tea.chronicle
holds tea 'jam 4\nh2\noffer E\nk4\n'
code=0
"$PROGRAM" --resume jam-4 < /dev/null > printed 2> error || code=$?
[ $code = 1 ] && [ ! -s printed ] && grep -qF jam-4.chronicle error ||
  { echo "the old name wasn't refused"; exit 1; }
plays renamed_often 'rename to mint\nrename tea\nundo rename quit quit\n' --resume tea
leaves_only quit.chronicle
plays resumed_as_quit 'save\nundo 2\n' --resume quit
plays no_name_yet 'rename\nrename tea north\nundo\nsave\nsave as tea\nsave as mint\n' 4

rm ./*.chronicle
printf 'jam 4\nh2\n' > tea.chronicle
printf 'jam 41\n' > mint.chronicle
plays not_renamed 'rename mint offer\nrename ../mint\nrename to\nrename TEA\n' --resume tea
holds tea 'jam 4\nh2\n'
holds mint 'jam 41\n'
plays kept_its_name 'undo 2\n' --resume tea

plays after_quit \
  'h2 offer\nquit and save\nk4 q, look\nhelp quit save\nquit save dance\nsave and quit\n' 4
plays after_help 'help quit\nhelp undo\nk4 ? offer\nhelp dance\nquit then\n' --resume jam-4
plays kept_by_help 'help, restart\nhelp rename tea\nundo 4\nsave\n' --resume jam-4
holds jam-4 'jam 4\nh2\noffer E\nk4\n'
rm jam-4.chronicle

plays by_seat 'h2\noffer b5 k4\no a date b5\noffer h4\nundo 3\n' 4
plays offer_and_walk 'h2 offer k4 offer\nundo 3\noffer, b5\nundo\noffer then b5\nundo 3\n' 4
is_refused 'jam 4\nh2\noffer h4\n' 3
rm bad.chronicle

rm ./*.chronicle
printf 'jam 4\nh2\noffer E\n' > tea.chronicle
plays renamed_as \
  'rename as new\nrename as\nrename to as\nrename as to\nrename as as\nRename As Mint quit\n' \
  --resume tea
leaves_only mint.chronicle
holds mint 'jam 4\nh2\noffer E\n'
plays save_new 'undo 3\nundo 2\nsave new\n' --resume mint

# A rename leaves a protected file, even for root, who could write it.
printf 'jam 4\nh2\n' > locked.chronicle
chmod 444 locked.chronicle
printf 'rename loose undo\n' | "$PROGRAM" --resume locked > printed
holds locked 'jam 4\nh2\n'
holds loose 'jam 4\n'
grep -qxF 'The chronicle locked is still there.' printed || { echo "it wasn't mentioned"; exit 1; }
rm -f locked.chronicle loose.chronicle

# A very long game is resumed and renamed in good time, and can be taken back to its start.
{
  echo 'jam 4'
  awk 'BEGIN { for (i = 0; i < 100000; i++) print "north\nsouth" }'
  printf '%s\n' h2 'offer E' k4 'offer C' j4 'offer F' gate
  awk 'BEGIN { for (i = 0; i < 100000; i++) print "restart" }'
} > long.chronicle
printf 'restart\nrename longer\nrename long\nundo 300007\n' |
  timeout 60 "$PROGRAM" --resume long > printed
grep -qF 'taken up after 300,007 moves' printed || { echo "the long game wasn't resumed"; exit 1; }
holds long 'jam 4\nnorth\n'
grep -qF 'run with --resume longer.' printed || { echo "the long game wasn't renamed"; exit 1; }
leaves_only long.chronicle mint.chronicle
