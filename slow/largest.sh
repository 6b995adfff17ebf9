#!/bin/sh
set -e
# Makes the largest windows that are allowed, their steps, and their keys in three tints.
# That takes about a quarter of an hour.
# After `stet build`, run:
#   PROGRAM=tmp/main slow/largest.sh

. "$(dirname "$0")/../test/helpers.sh"

key=$(mktemp)
trap 'rm -f "$key"' EXIT

# If one of these checksums changes, a seed that's already printed no longer gives its key.
check() {
  "$PROGRAM" $1 --seed 1 --show key > "$key"
  [ "$(checksum "$key")" = "$2" ]

  # The steps draw each line of that key once.
  [ "$("$PROGRAM" $1 --seed 1 --show steps | lines_of_steps)" = "$(lines_in "$key" lead)" ]

  # Tints change none of its numbers or lines.
  tints='#000000,#d9480f,#fdf0d5'
  "$PROGRAM" $1 --seed 1 --show key --tints "$tints" > "$key"
  [ "$(checksum "$key")" = "$2" ]
  [ "$(tints_in "$key")" = "$tints" ]
}
check '--columns 100 --rows 100 --level hard' '573234253 236514'
check '--columns 2 --rows 5000 --level medium' '3432166932 344585'
check '--columns 10000 --rows 1 --level easy' '2880435395 353596'
