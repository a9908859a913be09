# Capture the Cornered Stones

Makes an SVG sheet of beginners' go problems. In each, Black captures some marked white stones in a small walled corner, and only one first move works. Problems that sacrifice a stone are favored. Below a fold line are the numbered solutions, and a diagram for every wrong try that shows White making two eyes.

## Running it

    stet build                                           # writes tmp/main
    tmp/main -o sheet.svg                                # six new problems, of two to four moves
    tmp/main --count 9 --moves 3 > threes.svg            # nine problems of three moves
    tmp/main --seed 7 --only problems -o pupils.svg      # a handout,
    tmp/main --seed 7 --only answers -o teacher.svg      # and its answers

`--moves` counts Black's moves, from 1 to 5. On four cores, six problems take about a second, and ninety take about twenty. Short problems are the slowest to find in bulk: each takes about a third of a second with `--moves 1`, and half a second with `--moves 2`.

The exit code is 1 if it runs out of new problems, 2 for a wrong option, and 3 if the sheet can't be written.

## Making the answers from a handout

The foot of every sheet gives the options that chose its problems:

    Capture the Cornered Stones, made with --seed 7 --count 9

Type them as they stand, and add `--only answers`:

    tmp/main --seed 7 --count 9 --only answers -o teacher.svg

A handout and its answers have the same foot. The same options give the same problems and answers in later versions too, unless the sheet was wrong. An older handout gives only its seed, so add `--count` with the number of problems on it, and `--moves` if they're all of one length.

## What's proved

The problems:

- With both sides passing or playing anywhere inside the wall, one first move forces the capture within the stated number of moves, against any defense. No other stone or pass does, and it can't be done in fewer moves. That stays true whether Black, White, both or neither may retake a ko at once.
- The answer is the same if both sides may also play outside the wall, starting with no ko to be retaken.
- The wall can't be captured until more stones have been played outside it than the problem has black moves. So White can't do it in time, unless Black helps by filling the wall's own liberties.
- The stones to capture are one whole white group, and a move takes all of them or none.
- No position is on a sheet twice, even mirrored or inside a wall of another shape. If the problems run out, the exit code is 1, and no sheet is printed or saved.
- Nothing chooses a sheet's problems but the seed, count and length that are handed to its foot. Writing those out as options is only tested.

The answers:

- A solution starts with the winning move, and captures on the last move allowed. Each black move in it still forces the capture in time, and each white one makes Black use all the moves that are left.
- Every other legal first stone inside the wall has a line that starts with it. That line ends when White has two eyes, within three white moves, and no run of black moves can then capture the stones.
- After each white move in such a line, Black can't force the capture in any number of moves, inside the wall or outside it, whoever may retake a ko.

The rules of go:

- A move removes exactly the opposing groups that it leaves with no empty neighboring point. It's refused only on a taken point or as suicide.
- In every line of play, the sides take turns, every move is legal, no ko is taken, and no group is left without an empty neighboring point. Cutting a line into diagrams keeps each move, once and in order.

## Where the proofs stop

- They're about the positions and lines that the sheet is drawn from. The drawing is only tested.
- The board is the 8 points by 8 nearest the corner, so "outside the wall" means the rest of those.
- When two problems are compared, finding the black stones and empty pockets that belong to the wall is only tested.
- They say that a problem that's kept is right. That any are found, and that good ones aren't left out, is only tested.

No rule rests on a check that stops the program at run time.

## What's only tested

src/teacher.tests reads whole sheets back from the SVG, and solves them again with a slow, plain model of go, in src/model.tests. It covers problems of every length, and checks:

- That the pictures show the right stones, numbers, triangles and blue eyes, and that the captions are true.
- That everything is on the page, and no diagram or line of words covers another. The width of words is estimated.
- That the problems, as they are drawn, all differ inside their walls.
- That each problem has at least two wrong tries, each shown once, in one diagram and in the right order.
- That White answers a wrong try by the quickest way, and passes in a solution only when no stone would do.

That the same options keep giving the same problems and answers is tested on samples of every length. Neither check looks at the drawing:

- test/same_problems.stet makes thirteen sheets again, and compares their positions and moves with test/same_problems.txt.
- src/compose.tests has checksums of the exercises that 200,000 corners give at each length, in order of rank, and of long sheets from a short search. It also fixes the size and number of the batches.

Other tests cover the size of the room, the preference for sacrifices, the fold line and the options, and that the foot of a handout makes it again, with its answers.

## The code

In src/, `points` and `board` have the rules of go, and `search` and `life` read ahead for Black and for White. `wall` says when a wall is secure, and `outside` proves that play beyond one changes nothing. `problem`, `line` and `exercise` turn a position into a problem with answers. `corner` makes random positions, and `compose` chooses among them, as the options in a `recipe` ask. `picture`, `captions` and `sheet` draw the result. src/proofs/ has the longer lemmas of `board` and `life`.
