# Notes

## Open questions about the spec
- **Whose moves does "the stated number of moves" count?** Only Black's, and the sheet says so. A pass counts as a move.
- **Which alternatives are "tempting"?** There's no telling what tempts a beginner, so every other legal first stone inside the wall is refuted. A first pass is searched too, but gets no diagram.
- **When does a result "depend on" retaking a single stone (a ko)?** Whenever the side that succeeds has to take a ko at all. Black has to capture without taking one, and White has to refute each try without taking one, while the opponent takes and retakes freely.
- **Is variety worth more than a sacrifice?** A sacrifice wins today. On default sheets, nine in ten two-move problems are solved in one of two ways, so about one sheet in five starts with two problems that have the same solution, and `--moves 2` gives mostly that one trick among different bystanders. The alternative is a new idea without a sacrifice.
- **Should the foot of a sheet give `--count` and `--moves` too?** It gives only the seed. A teacher who makes the answers later, and forgets those options, gets the answers to other problems under the same seed, with no warning.
- **Does a seed have to give the same problems in later versions?** It's taken to, unless its sheet was wrong, since it's printed on handouts. That keeps long sheets of short problems slow: once the new ideas are used up, each problem still searches two million corners for one.

## Rules that must always hold
1. The answer on the sheet captures the marked stones within the stated number of moves, whatever White does.
2. No other first move does, not even a pass.
3. Every diagram obeys the rules of capture: a group goes when it has no empty neighboring point, and only then.
4. No answer depends on who may retake a ko.
5. Whichever wrong stone a pupil tries inside the wall, the sheet shows an answer that really saves White.
6. White can't capture the wall in the moves that a problem lasts.

## Other rules
- Black always moves first, in the top left corner. The room inside the wall is at most 5 points by 4, and has three to six empty points.
- The wall is one black group with at least six liberties outside, and every white stone is inside it.
- The marked stones are one group of at least two. Suicide is illegal.
- A problem has at least two wrong tries. Each has to let White force two eyes within three white moves, in one diagram. A position with a try that's merely slow, or that ends in a standoff (seki), is left out.
- A solution shows White's longest resistance. White passes only when no stone, short of taking a ko, would hold out as long.
- A position is left out if one of its answers can't be shown without taking a ko.
- A solution goes on in a new diagram whenever a stone is played on a point that was just cleared. Captured stones are drawn dashed.
- Wrong tries that leave the marked stones the fewest liberties come first.
- A sacrifice is a stone that Black plays in the solution and White then takes. A problem of two or more moves lacks one only if two million random corners held no new problem with one.
- No position appears twice on a sheet, even mirrored. Two are the same if they differ only in which stones are marked, or in the shape of the wall, which includes any black stones joined to it and any empty pockets in it. If no new one can be found, the program fails and writes nothing.
