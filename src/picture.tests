import ./model { grid }
import ./reader
import ./samples { three_in_a_row }

test "a position reads back, with a triangle on each marked stone" {
  board = samples.stones(three_in_a_row).board()
  svg = of_position(board, board.white)
  expect reader.pictures(svg.text()).map(picture => picture.solid)
    == [samples.stones(three_in_a_row)]
  expect reader.pictures(svg.text())[0].marked == [3, 8, 9, 10, 11]
}

test "a diagram numbers its stones, and outlines the captured ones" {
  diagram = samples.exercise(three_in_a_row, 4).solution.diagrams()[0]
  var picture = copy reader.pictures(of_diagram(diagram, Points {}, []).text())[0]
  expect picture.numbers == [(1, 1), (3, 0), (4, 2)]
  expect picture.drawn == grid("XXOOX OOOOX XXXXX")
  expect picture.solid == grid("..OOX OOOOX XXXXX")
  expect picture.obeys_the_rules()

  picture.solid = picture.drawn
  expect not picture.obeys_the_rules()
}

test "the board has a line through every point of the largest room, its wall and beyond" {
  svg = empty_board().text()
  for column in 1..7 { expect svg.contains("M{28 + 40 * column} 28V248") }
  for row in 1..6 { expect svg.contains("M28 {28 + 40 * row}H288") }
  expect svg.contains("M28 248V28H288")
}
