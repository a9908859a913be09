#!/bin/sh
# Tries the built program, $PROGRAM, on files of positions, in an empty folder.
set -eu
. "$(dirname "$0")/foot.sh"

# A real sheet of any length of problem is made again from its text, but for the foot.
for moves in 1 2 3 4 5; do
  "$PROGRAM" --seed 3 --count 6 --moves "$moves" | grep -v 'made with' > seeded.svg
  "$PROGRAM" --seed 3 --count 6 --moves "$moves" --text -o kept.txt
  "$PROGRAM" --from kept.txt | grep -v 'made with' | cmp - seeded.svg
done

# A real shell reads the foot as the file's name.
is_made_again() {
  printf 'TT.X\nXXXX\n' > "./$2"
  "$PROGRAM" --from="$2" > first.svg
  "$1" -c "\"\$PROGRAM\" $(foot_of first.svg)" | cmp - first.svg
}

for name in 'week 3.txt' "Kim's \$5 *" '-x  y' '~' 'Übung.txt'; do is_made_again sh "$name"; done

# Older shells don't have $'…'.
if command -v bash > /dev/null; then is_made_again bash "$(printf "a\\tb\\nc'\\\\\\377.txt")"; fi

# These are the slowest to judge that a long random search found, with eight empty points each.
for _ in $(seq 100); do
  printf '%s\n' ..XOOX XX.O.X ..TXOX O.T.OX XXXXXX '' .X..OX ..O.OX O..XOX XTTTXX XXXXXX ''
done > long.txt

code=0
"$PROGRAM" --from long.txt --report > report.txt || code=$?
test "$code" = 4
test "$(wc -l < report.txt)" -eq 200
