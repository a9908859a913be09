# Reviews

The owner has settled all seven questions below. README.md and NOTES.md give today's rules.

## 2027-01-09, at 2392c2b

No bug was found.

### For the owner to decide
Each of these was seen, and none breaks a written rule. The first three set a used problem with no warning.

1. **Should a second `--avoid` be refused, or read too?** A teacher with a file for each term may well name both, and only the last counts. After `--seed 7 --text -o a.txt` and `--seed 8 --text -o b.txt`, `--seed 7 --avoid a.txt --avoid b.txt --text` gives all six problems of a.txt again, and exits with 0. A second `--from` replaces the first in the same way.
2. **Should a file whose lines end in a carriage return alone be refused?** It's read as one line, and what `--text` saves starts with `#`, so it's all a comment. `--from` says that it has no position, but `--avoid` takes it for a first week. After `tr '\n' '\r' < a.txt > cr.txt`, `--seed 7 --avoid cr.txt --text` gives a.txt again. Windows line ends work.
3. **Is a problem new if it's only moved along the edge?** With the rows `TT.X` and `XXXX` in the file to avoid, `XTT.X` and `XXXXX` is still set, though it's played just the same. No such pair came up on 36 weeks' sheets or within six long ones, so it mostly touches a teacher's own positions.
4. **Should `--text` be saved over the `--from` file when that drops problems?** NOTES.md lets it be saved there. `--from book.txt --avoid used.txt --text -o book.txt` then takes the used problems and all the teacher's comments out of the book, and says nothing.
5. **Should a byte-order mark be skipped?** Some editors add one unseen. NOTES.md calls it a wrong character, so the teacher is told that line 1 "has a character other than X, O, T or a dot", when it looks like a plain comment.

### What was tried
- `--report` on 160,000 random positions, including ones with pockets or away from the corner. None stopped the program. A referee written for this review judged over 36,000 of them, and differed on one, where the program was right: after b1 in `O..O.X/.OOO.X/OOOX.X/OOO.TX/XXXXXX`, Black's longest line takes a ko.
- About 8,000 diagrams, from seeded and teachers' problems of every length, were replayed from the SVG. Their stones, numbers and marks were right, and White was alive wherever a caption said so. Two sheets were looked at in a browser.
- 36 weeks of `--avoid` gave 216 different problems. Sheets of 60 at each length came back the same through `--text` and `--from`.
- The file to avoid, cut short at every byte, joined to another without a blank line, and named by `--out` through links and other paths. It was never saved over.
- Feet with 46 odd file names, typed back into a shell, and a foot whose file had changed. Negative, huge and malformed seeds.
- Speed: 300 problems took 72 s, and judging 7,700 good positions under a second. The slowest position that a search for one found took half a second.

## 2027-01-09, at 887bf3e

A second review, which looked where the first didn't. No bug was found.

### For the owner to decide
Both were seen on ordinary seeded sheets. The five questions above are still open.

1. **Is a problem new if its room is only flipped or turned?** "Mirrored" means just across the corner's diagonal, which README.md and NOTES.md don't say. After `--seed 9 --text -o used.txt`, `--seed 18 --avoid used.txt --text` sets problem 4 again, upside down, with the same marks and key point:

       used    set again
       TTXX    OO.X
       ..OX    .OOX
       .OOX    ..OX
       OO.X    TTXX
       XXXX    XXX.

   It also happens within a sheet: in `--seed 1 --count 12 --moves 3`, problem 11 is problem 8 after a quarter turn, and their answers match move for move. In 150 weeks of `--avoid`, 22 of 900 problems were an earlier one flipped or turned, the first in week 2. It isn't called a bug, because the ticket asks for the rule of `same as`, and a flip trades the edge for the wall, which can change the play: `.TTX/..TX/.TTX/XXXX` is a problem, but `TT.X/T..X/TT.X/XXXX` has two starts. Still, a teacher who reads "a mirror doesn't make it new" wouldn't expect it. A wider rule would change some seeds' sheets.
2. **Should a sheet fit on paper?** It's one picture, 1240 wide and of any height. Chromium, printing it to a Letter PDF with its default settings, keeps only the left 1112. For `--seed 7`, that cuts through the wall of problem 3, and through the marked stones and the caption of problem 2's wrong try C. A page also ends in the middle of problem 5's solution. README.md doesn't say how to print a handout.

### What was tried
- Every way to fill a room of 4 points by 3, with each white group marked in turn: 1,161,409 positions. None stopped the program. Each got the same verdict in a thicker wall, and the mirrored verdict when mirrored across the diagonal. A comparison written for this review agreed with `same as` on all 18,648 good ones. The 11,580 different problems made one sheet in 3 s.
- 150 weeks of `--avoid`, 60 each with `--moves 1` and `--moves 5`, and 42 with `--moves 2`. None failed or repeated a problem by that comparison, and the slowest week took 6 s. So did the slowest sheet that avoided 13,452 positions.
- Three earlier versions, back to d35ec89, drew the same as today's but for the foot, for seven sets of options. One to four cores gave the same sheet.
- All 720 orders of six problems had different six digits, and `--check` took each back, even with a leading zero.
- The program piped into itself, `--avoid <(cat a.txt b.txt)`, pipes that stalled for 100 s on the way in or out, and `--text >> used.txt`. All worked.
- A full device, a limit on file size, closed output, and signals during the search. Each gave a failing exit code, and any old sheet was kept.
