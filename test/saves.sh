#!/bin/sh
# Saves and resumes jam 4 with the built game.
set -eu
. "$(dirname "$0")/helpers.sh"

story "A saved game follows its moves, from one run to the next"
plays save_and_play_on 'h2 offer\nsave as Tea\nk4 offer\nj4 offer F\nz9\nundo 2\n' 4
holds tea 'jam 4\nh2\noffer E\nk4\noffer C\n'
plays resume_and_undo 'hint\nundo 5\nundo 3\nsave quit\n' --resume tea
plays resume_in_capitals_and_restart 'restart\n' --resume TEA --plain
holds tea 'jam 4\nh2\nrestart\n'

story "A won game resumes from a file that was written by hand, and can be taken back"
printf '%s\r\n' 'Jam 4' '' h2 'OFFER e' k4 'offer C' j4 'offer F' gate \
  b1 'offer B' restart b1 'offer B' d4 'offer D' j2 'OFFER e' g4 'offer A' gate \
  b6 'offer A' a6 'offer A' d4 'offer G' f7 'offer C' b2 'offer F' gate > won.chronicle
printf 'offer majesty' >> won.chronicle
plays resume_a_won_game 'undo\noffer\nundo 22\nundo 3\nhint\n' --resume won
holds won 'jam 4\nh2\noffer E\nk4\noffer C\nj4\noffer F\n'

story "A save is refused for a bad name, or for another game's"
given jam-4 'jam 4\nh2\n'
plays bad_and_taken_names \
  'save south\nsave as ../tea\nsave as\nsave as quit\nsave as jam-4\nsave\nundo\n' 4
holds jam-4 'jam 4\nh2\n'

story "Without as, the word after save is a command"
given mint 'jam 4\nh2\noffer E\n'
plays save_new_is_three_steps 'undo 3\nundo 2\nsave new\n' --resume mint
leaves_only mint
