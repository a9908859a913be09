#!/bin/sh
# Tries the built program, $PROGRAM, in an empty folder.
set -eu

# A seed gives the same sheet, however the search is shared among real threads.
"$PROGRAM" --seed 1 > printed.svg
"$PROGRAM" --seed 1 -o saved.svg
cmp printed.svg saved.svg
head -n 1 saved.svg | grep -q '^<svg xmlns='
test "$(tail -n 1 saved.svg)" = '</svg>'

# There are enough problems of every length to fill a long sheet.
for moves in 1 2 3 4 5; do
  "$PROGRAM" --seed 2 --count 12 --moves "$moves" --only problems > long.svg
  test "$(grep -c "Capture in $moves move" long.svg)" = 12
done

code=0
"$PROGRAM" --moves 6 2> error || code=$?
test "$code" = 2
grep -q -- --moves error
