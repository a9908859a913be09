# Capture the Cornered Stones

Makes an SVG sheet of beginners' go problems. In each, Black captures some marked white stones in a small walled corner, and only one first move works. Problems that sacrifice a stone are favored. Below a fold line are the numbered solutions, and a diagram for every wrong try that shows White making two eyes.

## Running it

    stet build                                           # writes tmp/main
    tmp/main -o sheet.svg                                # six new problems, of two to four moves
    tmp/main --count 9 --moves 3 > threes.svg            # nine problems of three moves
    tmp/main --seed 7 --only problems -o pupils.svg      # a handout,
    tmp/main --seed 7 --only answers -o teacher.svg      # and its answers

`--moves` counts Black's moves, from 1 to 5. The seed is printed at the foot of the sheet, and with the same `--count` and `--moves` it gives the same problems again. On four cores, six problems take about a second, and ninety take about twenty.

The exit code is 1 if it runs out of new problems, 2 for a wrong option, and 3 if the sheet can't be written.

## What's proved

- With both sides passing or playing anywhere inside the wall, one first move forces the capture within the stated number of moves, against any defense. No other stone or pass does, and it can't be done in fewer moves.
- That stays true whether Black, White, both or neither may retake a ko at once.
- A move removes exactly the opposing groups that it leaves with no empty neighboring point. It's refused only on a taken point or as suicide.
- In the lines of play that diagrams are drawn from, the sides take turns, every move is legal, no ko is taken, and no group is left without an empty neighboring point.

## What's checked on every run

- The solution that's shown starts with the winning move, and captures on the last move allowed.

## What's only tested

The tests compare the program with a slow, plain model of go, in src/model.tests.

- Every other legal first stone inside the wall gets a diagram, and at its end the marked stones can never be captured.
- The wall has more liberties outside than White has moves, and playing outside it changes nothing.
- The pictures show the right stones and numbers. The tests read them back from the SVG and replay them.
- The captions, the layout, the preference for sacrifices, and telling a repeat or a mirror image from a new problem.

## The code

In src/, `points` and `board` have the rules of go, and `search` and `life` read ahead for Black and for White. `problem`, `line` and `exercise` turn a position into a problem with answers. `corner` makes random positions, and `compose` chooses among them. `picture`, `captions` and `sheet` draw the result.
