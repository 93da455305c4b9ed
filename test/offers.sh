#!/bin/sh
# Offers dates in the built game, in each way that a camel can be named.
set -eu
. "$(dirname "$0")/helpers.sh"

story "A tile after offer names the camel who sits there"
plays tile_with_a_camel 'h2\noffer b5 k4\no a date b5\noffer h4\nundo 3\n' 4

story "A tile with no camel, or one that's set apart, is a walk after the offer"
plays tile_to_walk_to 'h2 offer k4 offer\nundo 3\noffer, b5\nundo\noffer then b5\nundo 3\n' 4
