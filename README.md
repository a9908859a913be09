# Capture the Cornered Stones

This program makes sheets of beginners' go problems for a club to print. In each problem, Black captures some marked white stones in a small walled corner, and only one first move works. Problems that sacrifice a stone are favored. Below a fold line are the numbered solutions, and a diagram of White making two eyes after each wrong try.

## Making a sheet

    stet build                                        # writes tmp/main
    tmp/main -o sheet.svg                             # six new problems, of two to four moves
    tmp/main --count 9 --moves 3 -o threes.svg        # nine problems of three moves
    tmp/main --seed 7 --only problems -o pupils.svg   # a handout without its answers

Six problems take about a second. `--moves` counts Black's moves, from 1 to 5, and `--help` lists the other options.

The exit code is 1 if there aren't enough new problems, 2 for a wrong option or a file that can't be used, 3 if the output can't be written, and 4 if a file's positions have a fault or have changed.

### Printing

Open the SVG file in Chromium, and print it with the default settings. Its whole width fits on Letter or A4, and a handout of six problems takes one page. The program can't know the paper's length, so on a longer sheet a page may end inside a diagram. Look at the preview first.

### The foot

The foot of every sheet gives the options that chose its problems, as in `made with --seed 7 --count 6`. To get a handout's answers, type them as they stand and add `--only answers`:

    tmp/main --seed 7 --count 6 --only answers -o teacher.svg

That works in later versions too, unless the sheet was wrong. If an older handout gives only its seed, add `--count`, and `--moves` if its problems are all of one length.

A foot that names a file ends with `--check` and six digits. Type it in the same folder. If the sheet's problems or their order would now differ, the program says so and writes nothing. It misses about one change in a million.

## Your own problems

You can type positions into a file, or save a sheet's with `--text` and edit them. Suppose that club.txt holds these two:

    # three in a row
    ...TX
    TTTTX
    XXXXX

    # from the club's book
    ..TX
    ..TX
    TTTX
    XXXX

Then `tmp/main --from club.txt --report` judges them, and prints:

    1. Capture in 4 moves, starting at b1
    2. several starts: a2 b1 b2

Once you've mended or deleted the second, `tmp/main --from club.txt -o sheet.svg` makes the sheet, and sets each position in the fewest moves that force the capture. While any has a fault, the faults go to standard error and no sheet is made.

A position is rows of points from the top left corner, which is a1, with b1 to its right. `X` is black, `O` is white, `T` is marked white, and a dot or a missing point is empty. Blank lines separate positions. Spaces and lines that start with `#` are ignored.

A position gets the first of these faults that applies. The outside is the empty points joined to the rest of the board.

| Fault | Meaning |
|-|-|
| `too large` | A stone is beyond column f or row 5. |
| `a group has no liberty` | It should have been taken off the board. |
| `mark one whole group` | The marked stones aren't exactly one group. |
| `unsafe wall` | The stones touching the outside aren't all in one black group, with six or more liberties there. |
| `too open` | More than eight empty points aren't outside. |
| `no capture` | Five moves can't force it, even if White never takes a ko. |
| `depends on a ko` | The fewest moves, or the starts that capture in them, depend on which side never takes one. |
| `several starts: a2 b1` | These all capture in the fewest moves. |
| `no escape after a2 b1` | After these wrong tries, White can't force two eyes within three moves, taking no ko. |
| `depends on a ko` | An answer can't be shown without taking one. |
| `same as 2` | That's the first faultless problem that it repeats, perhaps mirrored, with other marks or in another wall. |

"Mirrored" always means across the corner's diagonal, so that rows become columns. A position that's otherwise flipped, turned, or moved along the edge is a new problem, since the edge and the wall play differently.

## A new sheet every week

Keep the problems that the club has had in one file, and name it with `--avoid`. Start with an empty one, by `touch used.txt`. Then each week:

    tmp/main --avoid used.txt --text -o week3.txt              # choose six new problems
    tmp/main --from week3.txt --only problems -o pupils.svg    # the handout,
    tmp/main --from week3.txt --only answers -o teacher.svg    # and its answers
    cat week3.txt >> used.txt                                  # they're used now

Keep week3.txt, since the handout's foot needs it. A sheet that's drawn straight from `--avoid` can't be made again once its problems are in used.txt.

A problem is used if it's the `same as` one in that file. A seed's used problems are replaced, and those of a `--from` file are left out. The file to avoid may hold a problem twice, but any other fault in it stops the sheet.

If you edit either file by hand, leave a blank line at its end, so that the next position isn't joined to the last. `--avoid` takes one file, so if you keep one for each term, join them with a blank line between:

    (cat spring.txt; echo; echo; cat autumn.txt) > year.txt

## What's proved

The proofs are about the positions and moves that a sheet is drawn from, on the 8 points by 8 nearest the corner. None rests on a check that stops the program at run time.

- **Exactly one first move forces the capture** in the stated number of moves, against any defense, and fewer won't do. That holds whoever may retake a ko. It holds with play outside the wall too, unless White has just taken a ko when the problem starts.
- **The marked stones are one group,** and a move takes all of them or none. The wall can't be captured until more stones have been played outside it than the problem has black moves.
- **Every line of play obeys the rules.** The sides take turns, no ko is taken, and a move removes exactly the opposing groups that it leaves with no empty neighboring point. Cutting a line into diagrams keeps each move, once and in order.
- **A solution starts with the winning move,** and captures on the last move allowed. Each black move still forces the capture in time, and each white one makes Black use all the moves that are left.
- **Every other legal first stone inside the wall is refuted.** In the line that's shown, White has two eyes within three moves, and after each of those Black can't force the capture at all.
- **No problem repeats another on its sheet,** or a position that was read from the file to avoid. A seed's unused problems keep their places and answers, and a used one gives way to one of the same length.
- **A seeded sheet's problems depend only on its seed, count and length,** and on any problems to avoid.
- **A file's sheet has just the positions that were read,** in order, less any that are used.
- **These faults are true when they're found:** `a group has no liberty`, `mark one whole group`, `unsafe wall`, `too open` and `same as`. So are `no capture` and `several starts`, for play inside the wall, and every quickest start is listed.
- **No sheet is printed or saved** if a fault is found in the `--from` file, if `--check` doesn't match, or if the problems run out. Running out gives exit code 1.
- **`--out` saves nothing** until the system has said that it's a different file from each one that was read.

## What's only tested

- **The drawing is tested** by reading sheets back from the SVG, solving them again with a slow, plain model of go, and checking the stones, captions and layout. Printing is tried only in Chromium, and only where that and Python are installed.
- **The choice of problems is tested** for finding enough, for favoring sacrifices, and for giving White's quickest answer to a wrong try. Samples of every length check that old options still give the same problems and answers.
- **The faults `too large`, `no escape` and `depends on a ko` are tested** against the model, on thousands of random positions. So are the order of the faults, and that good positions aren't refused. Other tests check what a report prints, and that the file to avoid may hold a repeat.
- **Comparing two problems relies on a tested step,** which finds the stones and pockets that belong to the wall.
- **Reading the options, and reading and writing positions, are tested.** Tests also check that `--out` sees through other paths and links, that a foot makes its sheet again, and that its six digits change when the problems do.

`stet prove --thorough` checks the proofs, and `stet test --thorough --scripts` runs the tests. src/main.stet has the steps of a run, and each module's first lines say what it's for. NOTES.md has the finer rules.
