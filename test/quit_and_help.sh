#!/bin/sh
# Types commands after quit and help in jam 4, with the built game.
set -eu
. "$(dirname "$0")/helpers.sh"

story "A line with a command after quit does nothing"
plays nothing_follows_quit \
  'h2 offer\nquit and save\nk4 q, look\nhelp quit save\nquit save dance\nsave and quit\n' 4
holds jam-4 'jam 4\nh2\noffer E\n'

story "Help ends its line, so what follows it doesn't change a saved game"
given jam-4 'jam 4\nh2\noffer E\n'
plays help_drops_quit_undo_and_offer \
  'help quit\nhelp undo\nk4 ? offer\nhelp dance\nquit then\n' --resume jam-4
plays help_drops_restart_and_rename 'help, restart\nhelp rename tea\nundo 4\nsave\n' --resume jam-4
holds jam-4 'jam 4\nh2\noffer E\nk4\n'
leaves_only jam-4
