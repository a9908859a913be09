# Notes

## Open questions about the spec
None.

## Rules that must always hold
1. The answer on the sheet captures the marked stones within the stated number of moves, whatever White does. No other first move does, not even a pass.
2. Every diagram obeys the rules of capture: a group goes when it has no empty neighboring point, and only then.
3. No answer depends on who may retake a ko. The side that succeeds never takes one, while its opponent takes and retakes freely.
4. Whichever wrong stone a pupil tries inside the wall, the sheet shows an answer that really saves White.
5. White can't capture the wall in the moves that a problem lasts.
6. Those rules hold for a teacher's positions too. One that would break any is never drawn, and a fault that's reported is true of its position.
7. No problem repeats another on its sheet, or one in the file to avoid, even mirrored, with other marks or in another wall. The wall includes any black stones joined to it, and any empty pockets in it.
8. A seeded problem that isn't used stays in its place, with the same answers. A used one gives its place to a new one of the same length.
9. The options at the foot of any sheet, typed as they stand, make the same problems in the same order, with the answers that belong to them. If a file has changed since, so that the sheet's problems would differ, they make nothing.
10. The same options give the same problems and answers in later versions, unless the sheet was wrong. That's worth more than speed on long sheets.
11. The six digits of `--check` depend only on the sheet's problems and their order, and stay the same in later versions. Every stone and mark counts, even in the wall.
12. Any sheet, saved by `--text` and made again by `--from`, is the same but for its foot.
13. `--out` never saves over a file that the same run reads positions from, by whatever path or link it's named. That's refused with exit code 2, or with 3 if the system can't tell whether they're the same file.
14. Every position in a file that's named is read, whatever its line ends, or else the teacher is told why not and nothing is made.

## Other rules

### The command
- An option that's given twice is refused under its long name, even with the same value or none. `--help` is the exception.
- `--from` doesn't go with `--seed`, `--count` or `--moves`, nor `--text` with `--only`. `--report` needs `--from` and takes nothing else, and `--check` needs `--from` or `--avoid`.
- A run judges the `--from` file, reads the file to avoid, chooses the problems and then compares `--check`, which takes any whole number. The first step that fails gives the exit code. With `--check`, the `--from` file's faults are followed by the message that it has changed.
- The foot gives `--seed` and `--count` even if they weren't typed, and `--moves` only if it was, or else it gives `--from`. Then come any `--avoid` and, if a file is named, `--check`. A handout and its answers have the same foot. It has long names, single spaces and plain numbers, and is one line, which shrinks to fit. A file's name is as it was typed, in a Unix shell's quotes: one that starts with a dash is joined on with `=`, spaces in a row are parted by `''`, and one with a character that can't be printed is written as `$'…'`.

### Files of positions
- A comment doesn't part two positions, and may hold any bytes. A UTF-8 byte-order mark is ignored anywhere. Outside a comment, a tab or a small letter is a wrong character, so a file in UTF-16 is refused. Dots beyond column f or row 5 do no harm.
- A line ends with a line feed or a carriage return, and a file may mix them. Returns just before a line feed are part of that one line end. A vertical tab, a form feed, U+0085, U+2028 or U+2029 doesn't end a line. In a comment, one of those is harmless, unless a row of a position follows it. The file is then refused with exit code 2, since that row wouldn't be read.
- The `--from` file needs a position, and the file to avoid doesn't. Faults are numbered as the positions stand in their file, counting repeats and used ones, but a sheet's problems are numbered from 1.

### Problems and answers
- Black moves first. Only Black's moves count toward the stated number, and the sheet says so. A pass counts as a move, and suicide is illegal.
- A seeded problem's room is at most 5 points by 4, with three to six empty points. It has at least two marked stones and two wrong tries, each in one diagram, though a teacher's needn't. A position that would have a fault in a teacher's file is left out, as is one with a try that's merely slow or ends in a standoff (seki).
- A sacrifice is a stone that Black plays in the solution and White then takes. A seeded problem of two or more moves lacks one only if two million random corners held no new, unused problem with one. Variety counts for less, so two problems may have the same solution. A replacement is chosen in the same way, and favors a solution that differs from the one that it replaces too.
- A solution shows White's longest resistance. White passes only when no stone, short of taking a ko then or later, would hold out as long.
- Wrong tries that leave the marked stones the fewest liberties come first. A first pass or a stone outside the wall gets no diagram.
- After a wrong try, White lives by the quickest way, and Black makes that take as long as can be. To show that without a ko, each of White's quickest answers is tried for a teacher's position, but only the most natural for a seeded one.
- An answer goes on in a new diagram whenever a stone is played on a point that was just cleared. Captured stones are drawn dashed.
