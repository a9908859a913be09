#!/bin/sh
# Has Chromium print each kind of sheet from the built program, $PROGRAM, in an empty folder.
set -eu

if ! command -v chromium > /dev/null || ! command -v python3 > /dev/null; then
  echo 'it needs chromium and python3' > "$SKIP_FILE"
  exit 0
fi

# In the PDF, each page clips to its margins, and then scales and paints the sheet's background.
cat > measure.py <<'END'
import re, sys, zlib

paper_width = {"letter": 612, "A4": 595}[sys.argv[1]]
pdf = open("printed.pdf", "rb").read()
assert abs(float(re.search(rb"/MediaBox \[0 0 (\S+)", pdf)[1]) - paper_width) < 1

start = rb"(\S+) \S+ (\S+) \S+ re\nW\* n\nq\n(\S+) 0 0 \S+ (\S+) \S+ cm\n[^Q]*?0 0 (\S+) \S+ re\nf"
streams = re.findall(rb"/FlateDecode\n[^>]*>> stream\n(.*?)\nendstream", pdf, re.S)
pages = [page for stream in streams if (page := re.search(start, zlib.decompress(stream)))]
assert len(pages) == pdf.count(b"/Type /Page\n") > 0

for page in pages:
    clip_left, clip_width, scale, left, width = map(float, page.groups())
    shown = (clip_left + clip_width - left) / scale

    # Chromium rounds the margins to a pixel, which is under two units of the sheet's blank border.
    if left < clip_left - 1 or shown < width - 2:
        sys.exit(f"only {shown:.0f} of {width:.0f} units reach {sys.argv[1]} paper")
END

fits() {
  paper=$1
  shift

  # Chromium's command line can't choose the paper, so this copy of the sheet does.
  "$PROGRAM" "$@" | sed "s|</svg>|<style>@page { size: $paper }</style>&|" > sheet.svg
  rm -f printed.pdf
  chromium --headless --no-sandbox --disable-background-networking --user-data-dir=profile \
    --print-to-pdf=printed.pdf sheet.svg
  python3 measure.py "$paper"
}

printf 'TT.X\nXXXX\n\n...TX\nTTTTX\nXXXXX\n' > book.txt
for paper in letter A4; do
  fits "$paper" --seed 7 --count 3 --moves 4
  fits "$paper" --from book.txt --only problems
  fits "$paper" --from book.txt --only answers
done
