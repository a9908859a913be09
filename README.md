# Capture the Cornered Stones

Makes an SVG sheet of beginners' go problems. In each, Black captures some marked white stones in a small walled corner, and only one first move works. Problems that sacrifice a stone are favored. Below a fold line are the numbered solutions, and a diagram for every wrong try that shows White making two eyes. A teacher can also keep, edit and bring their own problems, as text, and avoid those that the club has had.

## Running it

    stet build                                           # writes tmp/main
    tmp/main -o sheet.svg                                # six new problems, of two to four moves
    tmp/main --count 9 --moves 3 > threes.svg            # nine problems of three moves
    tmp/main --seed 7 --only problems -o pupils.svg      # a handout,
    tmp/main --seed 7 --only answers -o teacher.svg      # and its answers

No option may be given twice. `--moves` counts Black's moves, from 1 to 5. On four cores, six problems take about a second, and ninety take about twenty. Short problems are the slowest to find in bulk: each takes about a third of a second with `--moves 1`, and half a second with `--moves 2`.

The exit code is 1 if it runs out of new problems or a file's have all been used, 2 for a wrong option or a file that can't be used, 3 if the output can't be written, and 4 if a file's positions have a fault or have changed.

## Printing

Open the SVG file in Chromium, and print it with the default settings. The sheet is scaled so that its whole width is on the paper, whether that's Letter or A4.

The program can't know the paper's length, so a page may end inside a diagram. Look at the preview first. A handout of six problems fits on one page.

## Making the answers from a handout

The foot of every sheet gives the options that chose its problems:

    Capture the Cornered Stones, made with --seed 7 --count 9

Type them as they stand, and add `--only answers`:

    tmp/main --seed 7 --count 9 --only answers -o teacher.svg

A handout and its answers have the same foot. The same options give the same problems and answers in later versions too, unless the sheet was wrong. An older handout gives only its seed, so add `--count` with the number of problems on it, and `--moves` if they're all of one length.

## Keeping, editing and judging problems

    tmp/main --seed 7 --text -o week3.txt                # keep a sheet's problems, and edit the file
    tmp/main --from week3.txt --report                   # judge them
    tmp/main --from week3.txt -o sheet.svg               # make the sheet, with all its answers

In the file, delete a problem, move it, or type in one from a book:

    # 1. Capture in 4 moves
    ...TX
    TTTTX
    XXXXX

    # from the club's book
    ..TX
    ..TX
    TTTX
    XXXX

A position is rows of points from the top left corner: `X` is black, `O` white, `T` marked white and `.` empty. Missing points are empty. Blank lines separate positions. Spaces, UTF-8 byte-order marks and lines that start with `#` are ignored. The corner is a1, with b1 to its right.

A line ends with a line feed or a carriage return, and a file may mix them. Carriage returns just before a line feed are part of that one line end.

Each position is set in the fewest moves that force the capture. It needn't have a sacrifice, two marked stones, three empty points or two wrong tries, and a wrong try may take several diagrams. `--from` works with `--only`, `--out` and `--text`, but not with `--seed`, `--count` or `--moves`. `--text` doesn't go with `--only`, and `--report` takes no option but `--from`. `--out` can't name the `--from` file, by any path or link, even with `--text`. For the file above, it prints:

    1. Capture in 4 moves, starting at b1
    2. several starts: a2 b1 b2

A position gets the first of these faults that applies. The outside is the empty points joined to the rest of the board.

| Fault | Meaning |
|-|-|
| `too large` | A stone is beyond column f or row 5. |
| `a group has no liberty` | It should have been taken off the board. |
| `mark one whole group` | The marked stones aren't exactly one group. |
| `unsafe wall` | The stones touching the outside aren't all in one black group, with six or more liberties there. |
| `too open` | More than eight empty points aren't outside. |
| `no capture` | Five moves can't force it, even if White never takes a ko. |
| `depends on a ko` | The fewest moves, or the starts that capture in them, depend on which side never takes one. |
| `several starts: a2 b1` | These all capture in the fewest moves. |
| `no escape after a2 b1` | After these wrong tries, White can't force two eyes within three moves, taking no ko. |
| `depends on a ko` | An answer can't be shown without taking one. |
| `same as 2` | It repeats that earlier, faultless problem, perhaps mirrored, with other marks or in another wall. |

Without `--report`, the faulty lines go to standard error, and no sheet is made.

The foot of such a sheet ends like `made with --from week3.txt --check 402817`. Type that as it stands, in the same folder, and add `--only answers`. If the problems or their order have changed since, the program says so and writes nothing. Comments and spacing don't count. About one change in a million leaves the six digits the same.

## A new sheet every week

Keep the problems that the club has had in one file, and name it with `--avoid`. Start with an empty one, by `touch used.txt`. Then each week:

    tmp/main --avoid used.txt --text -o week3.txt              # choose six new problems
    tmp/main --from week3.txt --only problems -o pupils.svg    # the handout,
    tmp/main --from week3.txt --only answers -o teacher.svg    # and its answers
    cat week3.txt >> used.txt                                  # they're used now

If you edit either file by hand, leave a blank line at its end, so that the next position isn't joined to the last.

`--avoid` takes one file. If you keep one for each term, join them into a new one. The two `echo`s put a blank line between them, however the first one ends:

    (cat spring.txt; echo; echo; cat autumn.txt) > year.txt
    tmp/main --avoid year.txt --text -o week3.txt

A problem is used if it's the `same as` one in that file, so a mirror, other marks or another wall doesn't make it new.

Throughout, "mirrored" means across the corner's diagonal alone, so that rows become columns. A position that's otherwise flipped, turned, or moved along the edge is a new problem, since the edge and the wall play differently, and seeds must keep their problems.

- On a seeded sheet, each used problem is replaced by a new one of the same length, and the others keep their places. After five terms, a sheet takes up to about six seconds.
- With `--from book.txt`, that file is judged whole. Its used problems are then left out, and the rest are numbered from 1.
- If no replacement is found, or no problem is left, the program says so and writes nothing.

The file to avoid may hold a problem twice, or none at all. Any other fault in it is listed, and no sheet is made. `--avoid` works with `--only`, `--out` and `--text`, but not with `--report`, and `--out` can't name the file to avoid.

A sheet that's drawn straight from `--avoid` has a foot like `made with --seed 7 --count 6 --avoid used.txt --check 402817`. That makes the same problems or nothing, and so it makes nothing once they've been added to used.txt. That's why the routine draws from week3.txt, whose foot works for as long as you keep that file.

## What's proved

The problems, whether they're seeded or from a file:

- With both sides passing or playing anywhere inside the wall, one first move forces the capture within the stated number of moves, against any defense. No other stone or pass does, and it can't be done in fewer moves. That stays true whether Black, White, both or neither may retake a ko at once.
- The answer is the same if both sides may also play outside the wall, provided that White hasn't just taken a ko when the problem starts.
- The wall can't be captured until more stones have been played outside it than the problem has black moves. So White can't do it in time, unless Black helps by filling the wall's own liberties.
- The stones to capture are one whole white group, and a move takes all of them or none.
- No position is on a sheet twice, even mirrored or inside a wall of another shape. If the problems run out, the exit code is 1, and no sheet is printed or saved.
- A seeded sheet's problems depend only on its seed, count and length, and on any problems to avoid. That the foot spells those out correctly is only tested.

The answers:

- A solution starts with the winning move, and captures on the last move allowed. Each black move in it still forces the capture in time, and each white one makes Black use all the moves that are left.
- Every other legal first stone inside the wall has a line that starts with it. That line ends when White has two eyes, within three white moves, and no run of black moves can then capture the stones.
- After each white move in such a line, Black can't force the capture in any number of moves, inside the wall or outside it, whoever may retake a ko.

A teacher's file:

- A sheet has just the positions that were read, in order, with their stones and marks, less any that are used. Nothing is saved or drawn if one has a fault, or if `--check` doesn't match the sheet's six digits.
- When `a group has no liberty`, `mark one whole group`, `unsafe wall` or `too open` is found, it's true of the position.
- So are `no capture` and `several starts`, for play inside the wall under any ko rule. The starts that are listed are all that capture in the fewest moves.
- `same as` names the first faultless problem that the position repeats.

The file to avoid:

- No problem on the sheet repeats a position that was read from it, even mirrored, with other marks or inside a wall of another shape.
- A seeded problem that isn't used stays in its place, with the same answers. A used one gives its place to one of the same length.
- If no replacement is found, or no problem is left, the exit code is 1, and no sheet is printed or saved. Nor is one if `--check` doesn't match its six digits.
- A repeat within the file is no fault. The code that judges the file is proved never to call it one. That the command uses that code is only tested.

Your files:

- `--out` saves nothing until the system has said that it's a different file from each one that the run has read. That this sees through other paths and links is only tested, by test/keep_files.sh.

The rules of go:

- A move removes exactly the opposing groups that it leaves with no empty neighboring point. It's refused only on a taken point or as suicide.
- In every line of play, the sides take turns, every move is legal, no ko is taken, and no group is left without an empty neighboring point. Cutting a line into diagrams keeps each move, once and in order.

## Where the proofs stop

- The proofs are about the positions and lines that the sheet is drawn from. The drawing is only tested.
- The board is the 8 points by 8 nearest the corner, so "outside the wall" means the rest of those.
- When two problems are compared, finding the black stones and empty pockets that belong to the wall is only tested.
- That the six digits of `--check` change when the problems do is only tested.
- Reading the options, and reading and writing a file's text, are only tested.
- The faults `too large`, `no escape` and both kinds of `depends on a ko` are only tested. So is which fault comes first, and that the report prints the one that was found.
- The proofs say that a problem that's kept is right. That any are found, and that good ones aren't left out, is only tested.

No rule rests on a check that stops the program at run time.

## What's only tested

src/teacher.tests reads whole sheets back from the SVG, and solves them again with a slow, plain model of go, in src/model.tests. It covers problems of every length, and checks:

- That the pictures show the right stones, numbers, triangles and blue eyes, and that the captions are true.
- That everything is on the page, and no diagram or line of words covers another. The width of words is estimated.
- That the problems, as they are drawn, all differ inside their walls.
- That each wrong try is shown once, in the right order, and that a seeded problem has at least two, each in one diagram.
- That White answers a wrong try by the quickest way, and passes in a solution only when no stone would do without a ko.

src/referee.tests judges positions by that model, from the list of faults above. Thousands of random ones get the same verdict from both, and the sheet of each faultless one is read back and checked.

That the same options keep giving the same problems and answers is tested on samples of every length. Neither check looks at the drawing:

- test/same_problems.stet makes thirteen sheets again, and compares their positions and moves with test/same_problems.txt.
- src/compose.tests has checksums of the exercises that 200,000 corners give at each length, in order of rank, of long sheets from a short search, and of one with replacements. It also fixes the size and number of the batches.

Other tests cover the size of the room, the preference for sacrifices, the fold line and the options, and that the foot of a handout makes it again, with its answers. They also check that a sheet that's saved as text comes back the same but for its foot, that a shell reads an odd file name back from the foot, and that the six digits of some sample files never change. For `--avoid`, they cover the messages about a file that's faulty or can't be read, that it's never saved over, and that a foot makes the same sheet or nothing. test/avoid.sh runs a few weeks with the built program, and then avoids 3,600 positions.

src/position.tests draws files with every mix of line ends, and with byte-order marks anywhere, and checks that no position is lost. Each option is tested for being refused when it's given twice.

test/print.sh has Chromium print each kind of sheet on Letter and A4, and checks that its whole width is on every page. It's skipped without Chromium and Python. No other browser is tried.

## The code

In src/, `points` and `board` have the rules of go, and `search` and `life` read ahead for Black and for White. `wall` says when a wall is secure, and `outside` proves that play beyond one changes nothing. `problem`, `line` and `exercise` turn a position into a problem with answers. `corner` makes random positions, and `compose` chooses among them, as the options in a `recipe` ask, and replaces or leaves out the used ones. `position` reads and writes positions as text, and `judge` turns a teacher's into exercises, or finds a `fault`. `picture`, `captions` and `sheet` draw the result, with its `source` at the foot. src/proofs/ has the longer lemmas of `board` and `life`.
