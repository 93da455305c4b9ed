#!/bin/sh
# Wins 300 jams with the built game, $PROGRAM, and checks that their courts take 3, 4 and 5 dates.
# It takes several minutes.
set -eu

script=$(cd "$(dirname "$0")/../test" && pwd)/run.sh
folder=$(mktemp -d)
trap 'rm -r "$folder"' EXIT
cd "$folder"
sh "$script" $(seq 1 300)
echo "all 300 jams were won"
