// The points in the top left corner of a go board, and sets of them.

// The corner is 8 points by 8, so that a set of points fits in one word.
pub const side = 8

// Points are numbered row by row, from the corner.
pub type Point = Int where 0 <= it < 64
pub type Coordinate = Int where 0 <= it < side

pub fn point_at(column: Coordinate, row: Coordinate) -> Point { row * side + column }
pub fn column_of(point: Point) -> Coordinate { point % side }
pub fn row_of(point: Point) -> Coordinate { point / side }

pub data Points { bits: u64 = 0 }

const first_column: u64 = 0x0101_0101_0101_0101
const last_column: u64 = 0x8080_8080_8080_8080

pub fn Points.only(point: Point) -> Points { Points { bits: u64(1) <<% point } }

pub fn Points.of(points: [Point]) -> Points {
  var set = Points {}
  for point in points { set = set.plus(Points.only(point)) }
  set
}

pub fn Points.has(self, point: Point) -> Bool { ((@bits >> point) & 1) == 1 }
pub fn Points.is_empty(self) -> Bool { @bits == 0 }
pub fn Points.count(self) -> Int { @bits.count_ones() }
pub fn Points.plus(self, other: Points) -> Points { Points { bits: @bits | other.bits } }
pub fn Points.minus(self, other: Points) -> Points { Points { bits: @bits & ~other.bits } }
pub fn Points.among(self, other: Points) -> Points { Points { bits: @bits & other.bits } }
pub fn Points.complement(self) -> Points { Points { bits: ~@bits } }
pub fn Points.is_within(self, other: Points) -> Bool { @minus(other).is_empty() }
pub fn Points.overlaps(self, other: Points) -> Bool { not @among(other).is_empty() }
pub fn Points.first(self) -> Point? { Point.of(@bits.trailing_zeros()) }

pub fn Points.list(self) -> List<Point> {
  var points = List<Point>(), rest = self
  while rest.first() is some(point) {
    points.push(point)
    rest = rest.minus(Points.only(point))
  }

  points
}

// The points that are next to one of these, along a line of the board.
pub fn Points.neighbors(self) -> Points {
  claim every point in 0..64 {
    result.has(point)
      == (point % 8 > 0 and @has(point - 1)
        or point % 8 < 7 and @has(point + 1)
        or point >= 8 and @has(point - 8)
        or point < 56 and @has(point + 8))
  }

  sideways = ((@bits & ~last_column) <<% 1) | ((@bits & ~first_column) >> 1)
  Points { bits: sideways | (@bits <<% side) | (@bits >> side) }
}

// Whether a walk of at most `steps` steps along the lines leads from `from` to one of `ends`,
// without ever leaving `path`.
spec fn leads_within(steps: Int, path: Points, from: Int, ends: Points) -> Bool {
  if from < 0 or from >= 64 or not path.has(from) { return false }
  if steps <= 0 { return ends.has(from) }
  leads_within(steps - 1, path, from, ends)
    or from % 8 > 0 and leads_within(steps - 1, path, from - 1, ends)
    or from % 8 < 7 and leads_within(steps - 1, path, from + 1, ends)
    or leads_within(steps - 1, path, from - 8, ends)
    or leads_within(steps - 1, path, from + 8, ends)
}

spec data Walk { steps: Int }

// The same, for a walk of any length.
pub spec fn leads(path: Points, from: Int, ends: Points) -> Bool {
  any walk: Walk { leads_within(walk.steps, path, from, ends) }
}

// Those of these points that are one of `ends`, or are joined to one through others of them.
pub fn Points.joined_to(self, ends: Points) -> Points {
  claim never panics
  claim terminates
  claim result.is_within(self) and is_closed(result, self, ends)
  claim every point in 0..64 { result.has(point) == leads(self, point, ends) }

  var reached = @among(ends)
  spec var walk = Walk { steps: 0 }
  loop {
    invariant walk.steps >= 0 and reached.is_within(self) and @among(ends).is_within(reached)
    invariant every point in 0..64 {
      reached.has(point) == leads_within(walk.steps, self, point, ends)
    }

    decreases @bits - reached.bits

    wider = reached.plus(@among(reached.neighbors()))
    if wider == reached {
      prove every point in 0..64 {
        every other: Walk {
          if leads_within(other.steps, self, point, ends) { reached.has(point) }
        }
      } by {
        no_walk_is_missed(other.steps, self, point, ends, reached)
      }

      return reached
    }

    reached = wider
    spec walk = Walk { steps: walk.steps + 1 }
  }
}

// Whether `reached` has the ends that are on `path`, and another step would add nothing to it.
spec fn is_closed(reached: Points, path: Points, ends: Points) -> Bool {
  every point in 0..64 {
    if path.has(point) and (ends.has(point) or reached.neighbors().has(point)) {
      reached.has(point)
    }
  }
}

proof fn no_walk_is_missed(steps: Int, path: Points, from: Int, ends: Points, reached: Points) {
  require is_closed(reached, path, ends)
  claim if leads_within(steps, path, from, ends) { reached.has(from) }

  if steps > 0 {
    no_walk_is_missed(steps - 1, path, from, ends, reached)
    no_walk_is_missed(steps - 1, path, from - 1, ends, reached)
    no_walk_is_missed(steps - 1, path, from + 1, ends, reached)
    no_walk_is_missed(steps - 1, path, from - 8, ends, reached)
    no_walk_is_missed(steps - 1, path, from + 8, ends, reached)
  }
}

// A walk can be rerouted to `new_ends`, if its points are on `new_path` and its old end leads
// there.
pub proof fn walks_carry_over(path: Points, ends: Points, new_path: Points, new_ends: Points) {
  require every point in 0..64 {
    if leads(path, point, ends) { new_path.has(point) }
  }

  require every point in 0..64 {
    if path.has(point) and ends.has(point) { new_path.joined_to(new_ends).has(point) }
  }

  claim every point in 0..64 {
    if leads(path, point, ends) { leads(new_path, point, new_ends) }
  }

  spec both = path.joined_to(ends).among(new_path.joined_to(new_ends))
  prove is_closed(both, path, ends)
  prove every point in 0..64 {
    every walk: Walk {
      if leads_within(walk.steps, path, point, ends) { both.has(point) }
    }
  } by {
    no_walk_is_missed(walk.steps, path, point, ends, both)
  }
}

// Splits these points into the parts that are joined along the lines.
pub fn Points.groups(self) -> List<Points> {
  var groups = List<Points>(), rest = self
  while rest.first() is some(point) {
    group = rest.joined_to(Points.only(point))
    groups.push(group)
    rest = rest.minus(group)
  }

  groups
}
