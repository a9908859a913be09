# Reviews

## 2027-01-09, at 2392c2b

No bug was found.

### For the owner to decide
Each of these was seen, and none breaks a written rule. The first three set a used problem with no warning.

1. **Should a second `--avoid` be refused, or read too?** A teacher with a file for each term may well name both, and only the last counts. After `--seed 7 --text -o a.txt` and `--seed 8 --text -o b.txt`, `--seed 7 --avoid a.txt --avoid b.txt --text` gives all six problems of a.txt again, and exits with 0. A second `--from` replaces the first in the same way.
2. **Should a file whose lines end in a carriage return alone be refused?** It's read as one line, and what `--text` saves starts with `#`, so it's all a comment. `--from` says that it has no position, but `--avoid` takes it for a first week. After `tr '\n' '\r' < a.txt > cr.txt`, `--seed 7 --avoid cr.txt --text` gives a.txt again. Windows line ends work.
3. **Is a problem new if it's only moved along the edge?** With the rows `TT.X` and `XXXX` in the file to avoid, `XTT.X` and `XXXXX` is still set, though it's played just the same. No such pair came up on 36 weeks' sheets or within six long ones, so it mostly touches a teacher's own positions.
4. **Should `--text` be saved over the `--from` file when that drops problems?** NOTES.md lets it be saved there. `--from book.txt --avoid used.txt --text -o book.txt` then takes the used problems and all the teacher's comments out of the book, and says nothing.
5. **Should a byte-order mark be skipped?** Some editors add one unseen. NOTES.md calls it a wrong character, so the teacher is told that line 1 "has a character other than X, O, T or a dot", when it looks like a plain comment.

### What was tried
- `--report` on 160,000 random positions, including ones with pockets or away from the corner. None stopped the program. A referee written for this review judged over 36,000 of them, and differed on one, where the program was right: after b1 in `O..O.X/.OOO.X/OOOX.X/OOO.TX/XXXXXX`, Black's longest line takes a ko.
- About 8,000 diagrams, from seeded and teachers' problems of every length, were replayed from the SVG. Their stones, numbers and marks were right, and White was alive wherever a caption said so. Two sheets were looked at in a browser.
- 36 weeks of `--avoid` gave 216 different problems. Sheets of 60 at each length came back the same through `--text` and `--from`.
- The file to avoid, cut short at every byte, joined to another without a blank line, and named by `--out` through links and other paths. It was never saved over.
- Feet with 46 odd file names, typed back into a shell, and a foot whose file had changed. Negative, huge and malformed seeds.
- Speed: 300 problems took 72 s, and judging 7,700 good positions under a second. The slowest position that a search for one found took half a second.
