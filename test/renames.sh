#!/bin/sh
# Renames saves of jam 4 with the built game.
set -eu
. "$(dirname "$0")/helpers.sh"

story "A game goes from name to name, and another game may take the names that it frees"
plays rename_and_play_on 'save\nh2 offer\nrename Tea\nk4\n' 4
leaves_only tea
holds tea 'jam 4\nh2\noffer E\nk4\n'
refuses_to_start 1 jam-4.chronicle --resume jam-4
plays rename_three_times 'rename to mint\nrename tea\nundo rename quit quit\n' --resume tea
leaves_only quit
plays resume_a_game_named_quit 'save\nundo 2\n' --resume quit
plays unnamed_game_takes_freed_names \
  'rename\nrename tea north\nundo\nsave\nsave as tea\nsave as mint\n' 4

story "A refused rename changes no file, and the game resumes under its old name"
given tea 'jam 4\nh2\n'
given mint 'jam 41\n'
plays bad_and_taken_names 'rename mint offer\nrename ../mint\nrename to\nrename TEA\n' --resume tea
holds tea 'jam 4\nh2\n'
holds mint 'jam 41\n'
plays resume_after_refusals 'undo 2\n' --resume tea

story "The word after rename as or rename to is the name"
given tea 'jam 4\nh2\noffer E\n'
plays names_after_as_and_to \
  'rename as new\nrename as\nrename to as\nrename as to\nrename as as\nRename As Mint quit\n' \
  --resume tea
leaves_only mint
holds mint 'jam 4\nh2\noffer E\n'

story "A rename leaves a protected file, even for root, who could write it"
given locked 'jam 4\nh2\n'
chmod 444 locked.chronicle
printf 'rename loose undo\n' | "$PROGRAM" --resume locked > printed
holds locked 'jam 4\nh2\n'
holds loose 'jam 4\n'
grep -qxF 'The chronicle locked is still there.' printed || fail "it wasn't mentioned"

story "A very long game is resumed and renamed in good time, and can be taken back to its start"
{
  echo 'jam 4'
  awk 'BEGIN { for (i = 0; i < 100000; i++) print "north\nsouth" }'
  printf '%s\n' h2 'offer E' k4 'offer C' j4 'offer F' gate
  awk 'BEGIN { for (i = 0; i < 100000; i++) print "restart" }'
} > long.chronicle
printf 'restart\nrename longer\nrename long\nundo 300007\n' |
  timeout 60 "$PROGRAM" --resume long > printed
was_printed 'taken up after 300,007 moves'
was_printed 'run with --resume longer.'
holds long 'jam 4\nnorth\n'
leaves_only long
