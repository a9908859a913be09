# Notes

## Open questions about the spec
- **Whose moves does "the stated number of moves" count?** Only Black's, and the sheet says so. A pass counts as a move.
- **Which alternatives are "tempting"?** There's no telling what tempts a beginner, so every other legal first stone inside the wall is refuted. A first pass is searched too, but gets no diagram.
- **When does a result "depend on" retaking a single stone (a ko)?** Whenever the side that succeeds has to take a ko at all. Black has to capture without taking one, and White has to refute each try without taking one, while the opponent takes and retakes freely.

## Rules that must always hold
1. The answer on the sheet captures the marked stones within the stated number of moves, whatever White does.
2. No other first move does, not even a pass.
3. Every diagram obeys the rules of capture: a group goes when it has no empty neighboring point, and only then.
4. No answer depends on who may retake a ko.
5. Whichever wrong stone a pupil tries inside the wall, the sheet shows an answer that really saves White.
6. The wall can't be captured.
