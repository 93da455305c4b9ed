#!/bin/sh
# Offers dates in the built game, in each way that a camel can be named.
set -eu
. "$(dirname "$0")/helpers.sh"

story "A tile after offer names the camel who sits there"
plays tile_with_a_camel 'h2\noffer b5 k4\no a date b5\noffer h4\nundo 3\n' 4

story "A tile with no camel, or one that's set apart, is a walk after the offer"
plays tile_to_walk_to 'h2 offer k4 offer\nundo 3\noffer, b5\nundo\noffer then b5\nundo 3\n' 4

story "Camels are fed by name and by letter, until a hint has to send you back"
plays names_and_a_hint_after_blunders \
  'go to h2 and offer\nOffer a date to Apricot\nd4; offer ember\nd3 o e\nd5 offer the date to I\nhint\nr\n' 41
leaves_only
