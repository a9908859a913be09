#!/bin/sh
# Tries the built program, $PROGRAM, on README.md's weekly routine, in an empty folder.
set -eu
. "$(dirname "$0")/foot.sh"

# One seed every week is the worst case, since all that it usually gives has been used.
touch used.txt
for week in 1 2 3; do
  "$PROGRAM" --seed 7 --avoid used.txt --text -o "week$week.txt"
  cat "week$week.txt" >> used.txt
done

"$PROGRAM" --seed 7 --text | cmp - week1.txt

# This fails if any problem is the same as another.
"$PROGRAM" --from used.txt --report > report.txt
for moves in 2 3 4; do test "$(grep -c "Capture in $moves moves" report.txt)" = 6; done

# Files are joined as README.md shows, even if the first stops at its last stone.
printf '%s' "$(cat week1.txt)" > spring.txt
(cat spring.txt; echo; echo; cat week2.txt) > year.txt
"$PROGRAM" --seed 7 --avoid year.txt --text | cmp - week3.txt

# 3,600 positions are fifty terms' worth, and repeats among them change nothing.
for _ in $(seq 200); do cat used.txt; done > 'many terms.txt'
"$PROGRAM" --seed 7 --avoid used.txt | grep -v 'made with' > short.svg
"$PROGRAM" --seed 7 --avoid 'many terms.txt' > long.svg
grep -v 'made with' long.svg | cmp - short.svg

# A real shell reads the foot.
sh -c "\"\$PROGRAM\" $(foot_of long.svg)" | cmp - long.svg
