#!/bin/sh
# Tries to have the built program, $PROGRAM, save over a file that it reads, in an empty folder.
set -eu

printf '# an easy one\nTT.X\nXXXX\n' > original.txt
printf '...TX\nTTTTX\nXXXXX\n' > other.txt
cp original.txt book.txt
mkdir folder
ln book.txt hard
ln -s book.txt soft
ln -s ../soft folder/up
ln -s . here

is_refused() {
  name=$1
  shift
  code=0
  "$PROGRAM" "$@" > printed 2> error || code=$?
  cmp book.txt original.txt
  test "$code" = 2
  test ! -s printed
  grep -qF "would replace the positions in $name" error
}

set -- book.txt "$PWD/book.txt" folder/../book.txt here/book.txt hard soft folder/up
for input in "$@"; do
  for output in "$@"; do
    for format in --only=answers --text; do
      is_refused "$input" --from "$input" "$format" -o "$output"
      is_refused "$input" --from other.txt --avoid "$input" "$format" -o "$output"
    done
  done
done

# A stream that isn't the file is still written.
"$PROGRAM" --from book.txt --text -o /dev/stdout | grep -q 'Capture in 1 move'
