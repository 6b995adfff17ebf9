#!/bin/sh
set -e
# Runs the built program, $PROGRAM, in an empty folder.

. "$(dirname "$0")/helpers.sh"

# Runs a command, which has to exit with this code and print nothing. Its message is in refusal.txt.
exits_with() {
  expected=$1
  shift
  status=0
  "$@" > output.txt 2> refusal.txt || status=$?
  [ $status = "$expected" ]
  [ ! -s output.txt ]
}

"$PROGRAM" --seed 7 > printed.svg
"$PROGRAM" --seed 7 --out saved.svg
cmp printed.svg saved.svg
grep -q 'medium · gothic 10 × 15 · seed 7' saved.svg

"$PROGRAM" --help | grep -q usage

# A window with no room for its level is refused at once, however long it is.
exits_with 1 timeout 20 "$PROGRAM" --columns 1 --rows 10000
grep -q 'at least 3 columns and 3 rows' refusal.txt

# So is one that's over the limit, and nothing is printed or saved.
for size in '--columns 101 --rows 100' '--columns 10000 --rows 10000' '--columns 65535 --rows 65535'; do
  exits_with 2 timeout 20 "$PROGRAM" $size --out saved.svg
  grep -q 10000 refusal.txt
  cmp printed.svg saved.svg
done

# A poster that takes many minutes isn't begun if its file has no place to go.
largest='--columns 100 --rows 100 --seed 3'
mkdir keys
cp printed.svg keys/old.svg
for out in nodir/poster.svg nodir/ saved.svg/poster.svg keys keys/; do
  exits_with 3 timeout 20 "$PROGRAM" $largest --out $out
  grep -q "\"$out\"" refusal.txt
done

# One that's killed while it's being made leaves the old file, and no other.
for out in keys/old.svg keys/new.svg; do
  exits_with 137 timeout -s KILL 1 "$PROGRAM" $largest --out $out
  [ "$(ls -A keys)" = old.svg ]
  cmp printed.svg keys/old.svg
done

# A pipe, a standard stream and a link get the picture once, and a link stays a link.
mkfifo pipe
timeout 20 cat pipe > piped.svg &
timeout 20 "$PROGRAM" --seed 7 --out pipe
wait
cmp printed.svg piped.svg
ln -s /dev/stdout stream
for out in /dev/stdout stream; do
  "$PROGRAM" --seed 7 --out $out | cmp - printed.svg
  echo before > appended.txt
  "$PROGRAM" --seed 7 --out $out >> appended.txt
  { echo before; cat printed.svg; } | cmp - appended.txt
done
ln -s keys/linked.svg link
"$PROGRAM" --seed 7 --out link
[ -L link ]
cmp printed.svg keys/linked.svg

# A poster's puzzle and its key, from separate runs, have the same numbers at the same corners.
for show in puzzle key; do
  "$PROGRAM" --shape rose --columns 40 --rows 40 --level hard --seed 1 --show $show --out $show.svg
  numbers $show.svg > $show.numbers
done
cmp puzzle.numbers key.numbers
[ "$(grep -c '>' puzzle.numbers)" -gt 300 ]
[ "$(grep -c 'class="lead"' puzzle.svg)" = 0 ]
[ "$(grep -c 'class="lead"' key.svg)" = 1 ]

# If one of these checksums changes, a seed that's already printed no longer gives its key.
[ "$(checksum key.svg)" = '283982295 36483' ]

# Its steps draw each line of that key once, and so does the hint for the last of them.
poster='--shape rose --columns 40 --rows 40 --level hard --seed 1'
"$PROGRAM" $poster --show steps > steps.txt
"$PROGRAM" $poster --show hint --step "$(grep -c ': draw ' steps.txt)" > hint.svg
lines_in key.svg lead > key.lines
[ "$(wc -l < key.lines)" -gt 1000 ]
lines_of_steps < steps.txt | cmp - key.lines
lines_in hint.svg 'earlier-lines|new-lines' | cmp - key.lines

# In a magazine's own colors, it has the same numbers and lines. Black gives them a thread.
tints='#000000,#d9480f,#fdf0d5'
"$PROGRAM" $poster --show key --tints "$tints" > tinted.svg
[ "$(checksum tinted.svg)" = "$(checksum key.svg)" ]
[ "$(tints_in tinted.svg)" = "$tints" ]
grep -q 'class="thread"' tinted.svg

# A window that fills a magazine's page.
check_page() {
  "$PROGRAM" --columns 18 --rows 26 --level "$1" --seed 7 --show key --out page.svg
  [ "$(checksum page.svg)" = "$2" ]
}
check_page easy '1016867300 11612'
check_page medium '2445589081 11274'
check_page hard '2288406558 10974'
