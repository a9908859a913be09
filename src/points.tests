test "a set lists its points once each, in order" (points: List<Point>) {
  var expected = points.sorted()
  expected.dedup()
  expect Points.of(points).list() == expected
  expect Points.of(points).count() == expected.size
}

test "neighbors are one step apart, and never wrap around an edge" {
  for a in 0..64 {
    for b in 0..64 {
      distance = (column_of(a) - column_of(b)).abs() + (row_of(a) - row_of(b)).abs()
      expect Points.only(a).neighbors().has(b) == (distance == 1)
    }
  }
}

test "points that only touch diagonally are separate groups" {
  bend = Points.of([point_at(0, 0), point_at(1, 0), point_at(1, 1)])
  diagonal = Points.only(point_at(2, 2))
  expect bend.plus(diagonal).groups() == [bend, diagonal]
  expect Points {}.groups().is_empty()
}
