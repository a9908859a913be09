import ./samples

test "a problem is written in the smallest rectangle that holds its stones" {
  exercises = [samples.snapback(), samples.exercise(".OX OOX XXX", 1)]
  expect write(exercises) == """
    # 1. Capture in 2 moves
    .O..OX
    XOOOOX
    ..OOOX
    TTXXXX
    XXX...

    # 2. Capture in 1 move
    .TX
    TTX
    XXX


    """
}
