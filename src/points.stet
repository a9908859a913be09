// The points in the top left corner of a go board, and sets of them.

// The corner is 8 points by 8, so that a set of points fits in one word.
pub const side = 8

// Points are numbered row by row, from the corner.
pub type Point = Int where 0 <= it < 64
pub type Coordinate = Int where 0 <= it < side

pub fn point_at(column: Coordinate, row: Coordinate) -> Point { row * side + column }
pub fn column_of(point: Point) -> Coordinate { point % side }
pub fn row_of(point: Point) -> Coordinate { point / side }

pub data Points { bits: u64 = 0 }

const first_column: u64 = 0x0101_0101_0101_0101
const last_column: u64 = 0x8080_8080_8080_8080

pub fn Points.only(point: Point) -> Points { Points { bits: u64(1) <<% point } }

pub fn Points.of(points: [Point]) -> Points {
  claim every point in 0..64 { result.has(point) == points.has(point) }

  var set = Points {}
  for point in points { set = set.plus(Points.only(point)) }
  set
}

pub fn Points.has(self, point: Point) -> Bool { ((@bits >> point) & 1) == 1 }
pub fn Points.is_empty(self) -> Bool { @bits == 0 }
pub fn Points.count(self) -> Int { @bits.count_ones() }
pub fn Points.plus(self, other: Points) -> Points { Points { bits: @bits | other.bits } }
pub fn Points.minus(self, other: Points) -> Points { Points { bits: @bits & ~other.bits } }
pub fn Points.among(self, other: Points) -> Points { Points { bits: @bits & other.bits } }
pub fn Points.complement(self) -> Points { Points { bits: ~@bits } }
pub fn Points.first(self) -> Point? { Point.of(@bits.trailing_zeros()) }

pub fn Points.is_within(self, other: Points) -> Bool {
  claim result == every point in 0..64 {
    if @has(point) { other.has(point) }
  }

  @minus(other).is_empty()
}

pub fn Points.overlaps(self, other: Points) -> Bool {
  claim result == any point in 0..64 { @has(point) and other.has(point) }

  not @among(other).is_empty()
}

pub fn Points.list(self) -> List<Point> {
  claim every point in 0..64 { result.has(point) == @has(point) }

  var points = List<Point>(), rest = self
  while rest.first() is some(point) {
    invariant every at in 0..64 { @has(at) == (points.has(at) or rest.has(at)) }

    points.push(point)
    rest = rest.minus(Points.only(point))
  }

  points
}

// The points that are next to one of these, along a line of the board.
pub fn Points.neighbors(self) -> Points {
  claim every point in 0..64 {
    result.has(point)
      == (point % 8 > 0 and @has(point - 1)
        or point % 8 < 7 and @has(point + 1)
        or point >= 8 and @has(point - 8)
        or point < 56 and @has(point + 8))
  }

  sideways = ((@bits & ~last_column) <<% 1) | ((@bits & ~first_column) >> 1)
  Points { bits: sideways | (@bits <<% side) | (@bits >> side) }
}

// Whether a walk of at most `steps` steps along the lines leads from `from` to one of `ends`,
// without ever leaving `path`.
spec fn leads_within(steps: Int, path: Points, from: Int, ends: Points) -> Bool {
  if from < 0 or from >= 64 or not path.has(from) { return false }
  if steps <= 0 { return ends.has(from) }
  leads_within(steps - 1, path, from, ends)
    or from % 8 > 0 and leads_within(steps - 1, path, from - 1, ends)
    or from % 8 < 7 and leads_within(steps - 1, path, from + 1, ends)
    or leads_within(steps - 1, path, from - 8, ends)
    or leads_within(steps - 1, path, from + 8, ends)
}

spec data Walk { steps: Int }

// The same, for a walk of any length.
pub spec fn leads(path: Points, from: Int, ends: Points) -> Bool {
  any walk: Walk { leads_within(walk.steps, path, from, ends) }
}

// Those of these points that are one of `ends`, or are joined to one through others of them.
pub fn Points.joined_to(self, ends: Points) -> Points {
  claim never panics
  claim terminates
  claim result.is_within(self) and is_closed(result, self, ends)
  claim every point in 0..64 { result.has(point) == leads(self, point, ends) }

  var reached = @among(ends)
  spec var walk = Walk { steps: 0 }
  loop {
    invariant walk.steps >= 0 and reached.is_within(self) and @among(ends).is_within(reached)
    invariant every point in 0..64 {
      reached.has(point) == leads_within(walk.steps, self, point, ends)
    }

    decreases @bits - reached.bits

    wider = reached.plus(@among(reached.neighbors()))
    if wider == reached {
      prove every point in 0..64 {
        every other: Walk {
          if leads_within(other.steps, self, point, ends) { reached.has(point) }
        }
      } by {
        no_walk_is_missed(other.steps, self, point, ends, reached)
      }

      return reached
    }

    reached = wider
    spec walk = Walk { steps: walk.steps + 1 }
  }
}

// Whether `reached` has the ends that are on `path`, and another step would add nothing to it.
pub spec fn is_closed(reached: Points, path: Points, ends: Points) -> Bool {
  every point in 0..64 {
    if path.has(point) and (ends.has(point) or reached.neighbors().has(point)) {
      reached.has(point)
    }
  }
}

proof fn no_walk_is_missed(steps: Int, path: Points, from: Int, ends: Points, reached: Points) {
  require is_closed(reached, path, ends)
  claim if leads_within(steps, path, from, ends) { reached.has(from) }

  if steps > 0 {
    no_walk_is_missed(steps - 1, path, from, ends, reached)
    no_walk_is_missed(steps - 1, path, from - 1, ends, reached)
    no_walk_is_missed(steps - 1, path, from + 1, ends, reached)
    no_walk_is_missed(steps - 1, path, from - 8, ends, reached)
    no_walk_is_missed(steps - 1, path, from + 8, ends, reached)
  }
}

// A walk can be rerouted to `new_ends`, if its points are on `new_path` and its old end leads
// there.
pub proof fn walks_carry_over(path: Points, ends: Points, new_path: Points, new_ends: Points) {
  require every point in 0..64 {
    if leads(path, point, ends) { new_path.has(point) }
  }

  require every point in 0..64 {
    if path.has(point) and ends.has(point) { new_path.joined_to(new_ends).has(point) }
  }

  claim every point in 0..64 {
    if leads(path, point, ends) { leads(new_path, point, new_ends) }
  }

  spec both = path.joined_to(ends).among(new_path.joined_to(new_ends))
  prove is_closed(both, path, ends)
  prove every point in 0..64 {
    every walk: Walk {
      if leads_within(walk.steps, path, point, ends) { both.has(point) }
    }
  } by {
    no_walk_is_missed(walk.steps, path, point, ends, both)
  }
}

// `joined_to` gives the smallest set that has the ends, and that another step adds nothing to.
pub proof fn nothing_else_is_joined(path: Points, ends: Points, set: Points) {
  require is_closed(set, path, ends)
  claim path.joined_to(ends).is_within(set)

  prove every point in 0..64 {
    every walk: Walk {
      if leads_within(walk.steps, path, point, ends) { set.has(point) }
    }
  } by {
    no_walk_is_missed(walk.steps, path, point, ends, set)
  }
}

// Whether none of these points is next to `part` without being in it.
pub spec fn Points.is_cut_around(self, part: Points) -> Bool {
  every point in 0..64 {
    if @has(point) and part.neighbors().has(point) { part.has(point) }
  }
}

// Being next to each other goes both ways.
pub proof fn neighbors_are_mutual(a: Points, b: Points) {
  require not a.neighbors().overlaps(b)
  claim not b.neighbors().overlaps(a)
}

// Whether these points hang together, so that no part of them is cut off from the rest.
pub spec fn Points.is_connected(self) -> Bool {
  opaque
  every part: Points {
    if @overlaps(part) and @is_cut_around(part) { @is_within(part) }
  }
}

pub proof fn one_point_joins_one_group(path: Points, point: Point) {
  claim path.joined_to(Points.only(point)).is_connected()

  spec group = path.joined_to(Points.only(point))
  prove every part: Points {
    if group.overlaps(part) and group.is_cut_around(part) { group.is_within(part) }
  } by {
    no_part_is_cut_off(path, point, group, part)
  }
}

proof fn no_part_is_cut_off(path: Points, point: Point, group: Points, part: Points) {
  require group == path.joined_to(Points.only(point))
  require group.overlaps(part) and group.is_cut_around(part)
  claim group.is_within(part)

  // Whichever side of the cut has the point would be all that's joined to it.
  spec start = Points.only(point)
  if part.has(point) {
    nothing_else_is_joined(path, start, group.among(part))
  } else {
    neighbors_are_mutual(group.among(part), group.minus(part))
    nothing_else_is_joined(path, start, group.minus(part))
  }
}

pub proof fn group_is_joined_whole(path: Points, ends: Points, group: Points) {
  require group.is_connected() and group.is_within(path)
  claim if group.overlaps(ends) or group.overlaps(path.joined_to(ends)) {
    group.is_within(path.joined_to(ends))
  }

  prove group.is_cut_around(path.joined_to(ends))
}

// Whether `group` is all of one connected part of these points.
pub spec fn Points.has_group(self, group: Points) -> Bool {
  group.is_connected() and group.is_within(self) and @is_cut_around(group)
}

// If `ends` has some of a group, and no other point of the path, what's joined to it is that group.
pub proof fn joined_group_is_whole(path: Points, ends: Points, group: Points) {
  claim if path.has_group(group) and group.overlaps(ends) and path.among(ends).is_within(group) {
    path.joined_to(ends) == group
  }

  if path.has_group(group) and group.overlaps(ends) and path.among(ends).is_within(group) {
    group_is_joined_whole(path, ends, group)
    nothing_else_is_joined(path, ends, group)
    same_points_are_equal(path.joined_to(ends), group)
  }
}

pub spec fn are_apart(sets: [Points]) -> Bool {
  every j in 0..sets.size {
    every i in 0..j { not sets[i].overlaps(sets[j]) }
  }
}

// Splits these points into the parts that are joined along the lines.
pub fn Points.groups(self) -> List<Points> {
  claim are_apart(result) and every group in result { @has_group(group) and group.overlaps(self) }
  claim every point in 0..64 {
    if @has(point) {
      any group in result { group.has(point) }
    }
  }

  var groups = List<Points>(), rest = self
  while rest.first() is some(point) {
    invariant rest.is_within(self) and @is_cut_around(rest)
    invariant every group in groups { @has_group(group) and not group.overlaps(rest) }
    invariant are_apart(groups)
    invariant every at in 0..64 {
      if @has(at) and not rest.has(at) {
        any group in groups { group.has(at) }
      }
    }

    proof one_point_joins_one_group(rest, point)
    group = rest.joined_to(Points.only(point))
    prove @is_cut_around(group)
    proof neighbors_are_mutual(group, rest.minus(group))
    prove @is_cut_around(rest.minus(group))

    groups.push(group)
    rest = rest.minus(group)
  }

  groups
}

pub proof fn connected_points_are_one_group(set: Points) {
  require set.is_connected() and not set.is_empty()
  claim set.groups().size == 1 and set.groups()[0] == set

  spec groups = set.groups()
  prove every group in groups { group == set } by { same_points_are_equal(group, set) }

  if groups.size > 1 { prove not groups[0].overlaps(groups[1]) }
}

pub proof fn counts_grow(set: Points, larger: Points) {
  require set.is_within(larger)
  claim set.count() <= larger.count()
}

pub proof fn counts_differ_by_one(set: Points, point: Point) {
  claim set.minus(Points.only(point)).count() >= set.count() - 1
}

pub proof fn same_points_are_equal(a: Points, b: Points) {
  claim if every point in 0..64 { a.has(point) == b.has(point) } { a == b }
}
