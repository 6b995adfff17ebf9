#!/bin/sh
set -e
# Runs the built program, $PROGRAM, in an empty folder.

"$PROGRAM" --seed 7 > printed.svg
"$PROGRAM" --seed 7 --out saved.svg
cmp printed.svg saved.svg
grep -q 'medium · gothic 10 × 15 · seed 7' saved.svg

"$PROGRAM" --help | grep -q usage
