# What the scripts share. Each tells stories about the built game, $PROGRAM, and keeps what the game
# should print in a folder of transcripts/ that has the script's name.

transcripts=$(cd "$(dirname "$0")" && pwd)/transcripts/$(basename "$0" .sh)
first_folder=$PWD

# Begins a story in an empty folder of its own, so that it can't depend on another's files.
story() {
  echo "$1"
  cd "$(mktemp -d "$first_folder/story.XXXXXX")"
}

fail() {
  echo "$1"
  exit 1
}

# Takes a transcript's name, what to type, and the game's arguments.
plays() {
  expected=$transcripts/$1.txt typed=$2
  shift 2
  printf "$typed" | "$PROGRAM" "$@" > printed
  diff "$expected" printed
}

was_printed() { grep -qF -e "$1" printed || fail "'$1' wasn't printed"; }

# Takes an exit code, some words of the error, and the game's arguments.
refuses_to_start() {
  expected_code=$1 words=$2 code=0
  shift 2
  "$PROGRAM" "$@" < /dev/null > printed 2> error || code=$?
  [ $code = "$expected_code" ] || fail "it exited with $code"
  [ ! -s printed ] || fail "it printed more than an error"
  grep -qF -e "$words" error || fail "'$words' isn't in the error"
}

# These two take a chronicle's name and its text.
given() { printf "$2" > "$1.chronicle"; }
holds() { printf "$2" | cmp - "$1.chronicle"; }

# Takes the names of all the chronicles in the folder, in order.
leaves_only() {
  found=$(echo $(ls | sed -n 's/\.chronicle$//p'))
  [ "$found" = "$*" ] || fail "the chronicles are: $found"
}
