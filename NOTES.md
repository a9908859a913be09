# Notes

## Open questions about the spec
None.

## Rules that must always hold
1. The answer on the sheet captures the marked stones within the stated number of moves, whatever White does.
2. No other first move does, not even a pass.
3. Every diagram obeys the rules of capture: a group goes when it has no empty neighboring point, and only then.
4. No answer depends on who may retake a ko.
5. Whichever wrong stone a pupil tries inside the wall, the sheet shows an answer that really saves White.
6. White can't capture the wall in the moves that a problem lasts.
7. The options at the foot of any sheet, typed as they stand, make the same problems in the same order, with the answers that belong to them. If a file has changed since, so that the sheet's problems would differ, they make nothing.
8. The same options give the same problems and answers in later versions, unless the sheet was wrong. That's worth more than speed on long sheets.
9. Every rule about a sheet's answers and diagrams holds for a teacher's positions too. One that would break any is never drawn.
10. A fault that's reported is true of that position.
11. Any sheet, saved by `--text` and made again by `--from`, is the same but for its foot.
12. The six digits of `--check` depend only on the problems and their order, and stay the same in later versions.
13. No problem on a sheet repeats one in the file to avoid, even mirrored, with other marks or in another wall.
14. A seeded problem that isn't used stays in its place, with the same answers. A used one gives its place to a new one of the same length.
15. `--out` never saves over a file that the same run reads positions from, by whatever path or link it's named.
16. Every position in a file that's named is read, whatever its line ends, or else the teacher is told why not and nothing is made.

## Other rules
- An option that's given twice is refused, even with the same value or none. The message gives its long name. `--help` just prints the help, however often it's given.
- The foot of a seeded sheet gives `--seed` and `--count`, even if they weren't typed, and then `--moves` only if it was. It uses those long names, single spaces and plain numbers. It never gives `--only` or `--out`, so a handout, its answers and the whole sheet have the same foot.
- The foot of a sheet from a file gives `--from`, with the name as it was typed, and then `--check`. A name that starts with a dash is joined on with `=`. Quotes are a Unix shell's. Spaces in a row are parted by `''`, so that each shows, and a name with a character that can't be printed is written as `$'…'`.
- The foot of a sheet made with `--avoid` gives that name too, in the same way, and ends with `--check`, even if it's seeded or nothing was used. The six digits are those of the problems on the sheet, so a change to a file that leaves those the same doesn't count.
- The foot is always one line, and shrinks if a long name wouldn't fit.
- Saving a sheet or text over the `--from` file or the file to avoid is refused with exit code 2. If the system can't tell whether `--out` is one of them, nothing is saved, and the exit code is 3.
- The file to avoid is read after the `--from` file has been judged, and only if that has no fault. Its positions are numbered as they stand, counting any repeats.
- If no problem is left, or no replacement is found, the exit code is 1 even with `--check`.
- A replacement is chosen as any seeded problem is, so it favors a sacrifice, and then a solution that differs from the sheet's others and from the one that it replaces.
- In a file, a comment doesn't part two positions, and may hold any bytes. Elsewhere a tab or a small letter is a wrong character, so a file in UTF-16 is refused. Dots beyond column f or row 5 do no harm.
- A vertical tab, a form feed, U+0085, U+2028 or U+2029 doesn't end a line. In a comment it's harmless, unless a row of a position follows it. The file is then refused with exit code 2, since that row wouldn't be read.
- Any stone or mark counts toward the six digits, even one in the wall. The file's name doesn't.
- `--check` takes a whole number, and anything else is a wrong option. If the file has faults too, they're listed before the message that it has changed.
- Only Black's moves count toward the stated number, and the sheet says so. A pass counts as a move.
- Every other legal first stone inside the wall is a tempting try, and is refuted. A first pass or a stone outside the wall needs no diagram.
- The side that succeeds never takes a ko. Black has to capture without taking one, and White has to refute each try without taking one, while the opponent takes and retakes freely.
- Black always moves first, in the top left corner. The room inside the wall is at most 5 points by 4, and has three to six empty points. A teacher's may have one to eight, counting any pockets in the wall.
- The wall is one black group with at least six liberties outside, and every white stone is inside it.
- The marked stones are one group, of at least two on a seeded sheet. Suicide is illegal.
- Each wrong try has to let White force two eyes within three white moves. A seeded problem has at least two, each in one diagram. A position with a try that's merely slow, or that ends in a standoff (seki), is left out.
- A solution shows White's longest resistance. White passes only when no stone, short of taking a ko then or later, would hold out as long.
- After a wrong try, White lives by the quickest way, and Black makes that take as long as can be.
- A position is left out if one of its answers can't be shown without taking a ko. For a teacher's position, each of White's quickest answers is tried. For a seeded one only the most natural is, so that old sheets stay the same.
- An answer goes on in a new diagram whenever a stone is played on a point that was just cleared. Captured stones are drawn dashed.
- Where a seeded position would be left out, a teacher's has a fault, and no sheet is made from its file.
- Wrong tries that leave the marked stones the fewest liberties come first.
- A sacrifice is a stone that Black plays in the solution and White then takes. A seeded problem of two or more moves lacks one only if two million random corners held no new problem with one. A used problem isn't new.
- A sacrifice counts for more than variety, so two problems on a sheet may have the same solution.
- No position appears twice on a sheet, even mirrored. Two are the same if they differ only in which stones are marked, or in the shape of the wall, which includes any black stones joined to it and any empty pockets in it. If no new one can be found, the program fails and writes nothing.
- "Mirrored" means across the corner's diagonal alone. A position that's otherwise flipped, turned, or moved along the edge is a new problem, on one sheet, in `same as` and for `--avoid`.
