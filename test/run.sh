#!/bin/sh
set -e
# Runs the built program, $PROGRAM, in an empty folder.

"$PROGRAM" --seed 7 > printed.svg
"$PROGRAM" --seed 7 --out saved.svg
cmp printed.svg saved.svg
grep -q 'medium · gothic 10 × 15 · seed 7' saved.svg

"$PROGRAM" --help | grep -q usage

# A poster's puzzle and its key, from separate runs, have the same numbers at the same corners.
for show in puzzle key; do
  "$PROGRAM" --shape rose --columns 40 --rows 40 --level hard --seed 1 --show $show --out $show.svg
  sed -n '/class="numbers"/,$p' $show.svg | grep -oE 'translate\([0-9,]*\)|>[0-4]<' > $show.numbers
done
cmp puzzle.numbers key.numbers
[ "$(grep -c '>' puzzle.numbers)" -gt 300 ]
[ "$(grep -c 'class="lead"' puzzle.svg)" = 0 ]
[ "$(grep -c 'class="lead"' key.svg)" = 1 ]
