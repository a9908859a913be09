// Go played slowly and plainly on a list of characters, for the tests to compare the program with.
// It uses none of the program's rules. X is black, O is white, and a dot is an empty point.
import random
import ./board { Board }
import ./points { Points }

pub data Grid { cells: [u8; 64] }

// Reads rows from the top down, such as ".OX OOX XXX". The rest of the board is empty.
pub fn grid(picture: Str) -> Grid {
  var cells: [u8; 64] = ['.'; 64]
  for row, text in picture.words().list() {
    for column, cell in text.bytes { cells[row * 8 + column] = cell }
  }

  Grid { cells }
}

pub fn grid_of(stones: Board) -> Grid {
  var cells: [u8; 64] = ['.'; 64]
  for at in stones.black.list() { cells[at] = 'X' }
  for at in stones.white.list() { cells[at] = 'O' }
  Grid { cells }
}

pub fn board(picture: Str) -> Board { grid(picture).board() }

pub fn Grid.board(self) -> Board { Board { black: @points('X'), white: @points('O') } }

pub fn Grid.points(self, cell: u8) -> Points {
  var points = Points {}
  for at in 0..64 {
    if @cells[at] == cell { points = points.plus(Points.only(at)) }
  }

  points
}

pub fn beside(at: Int) -> List<Int> {
  var others = List<Int>()
  for (x, y) in [
    (at % 8 - 1, at / 8),
    (at % 8 + 1, at / 8),
    (at % 8, at / 8 - 1),
    (at % 8, at / 8 + 1),
  ] {
    if 0 <= x < 8 and 0 <= y < 8 { others.push(y * 8 + x) }
  }

  others
}

const neighbors: List<List<Int>> = List.filled_by(64, at => beside(at))

// The group at this point if it has no empty neighboring point, or else nothing.
fn Grid.smothered_group(self, at: Int) -> List<Int> {
  var group: List<Int> = [at], done = 0
  while done < group.size {
    for next in neighbors[group[done]] {
      if @cells[next] == '.' { return [] }
      if @cells[next] == @cells[at] { _ = group.push_unique(next) }
    }

    done += 1
  }

  group
}

// The points that are joined to this one through points that `belongs` accepts, in order.
pub fn Grid.joined(self, at: Int, belongs: fn(u8) -> Bool) -> List<Int> {
  var found: List<Int> = [at], done = 0
  while done < found.size {
    for next in neighbors[found[done]] {
      if belongs(@cells[next]) { _ = found.push_unique(next) }
    }

    done += 1
  }

  found.sorted()
}

pub fn Grid.white_group_at(self, at: Int) -> List<Int> { @joined(at, cell => cell == 'O') }

// The area around this point, as far as White's stones.
pub fn Grid.area_at(self, at: Int) -> List<Int> { @joined(at, cell => cell != 'O') }

pub fn Grid.liberty_count(self, white_stone: Int) -> Int {
  group = @white_group_at(white_stone)
  Set.of(group.flat_map(at => neighbors[at]).filter(at => @cells[at] == '.')).size
}

pub fn Grid.is_legal(self) -> Bool {
  for at, cell in @cells {
    if cell != '.' and not @smothered_group(at).is_empty() { return false }
  }

  true
}

// A move with no point is a pass.
pub fn Grid.play(self, stone: u8, move: Int?) -> Grid? {
  at = move else return self
  if @cells[at] != '.' { return none }

  var after = self
  after.cells[at] = stone
  for next in neighbors[at] {
    if after.cells[next] == '.' or after.cells[next] == stone { continue }
    for captive in after.smothered_group(next) { after.cells[captive] = '.' }
  }

  if after.smothered_group(at).is_empty() { after } else { none }
}

// The same, but refusing a stone that the opponent could undo with one move.
pub fn Grid.play_without_ko(self, stone: u8, move: Int?) -> Grid? {
  after = try @play(stone, move)
  at = move else return after
  opponent: u8 = if stone == 'X' { 'O' } else { 'X' }
  if neighbors[at].any(next => after.play(opponent, next) == self) { none } else { after }
}

// Ordinary go, in which nobody may retake a ko at once, with play limited to these moves.
pub data Game { moves: List<Int?>, target: Int }

pub fn game(room: Points, target: Int) -> Game {
  var moves: List<Int?> = [none]
  for at in 0..64 {
    if room.has(at) { moves.push(at) }
  }

  Game { moves, target }
}

pub fn Game.wins(self, previous: Grid, now: Grid, move: Int?, limit: Int) -> Bool {
  after = now.play('X', move) else return false
  if move is not none and after == previous { return false }
  if after.cells[@target] != 'O' { return true }

  limit > 1 and @moves.all(reply => {
    next = after.play('O', reply) else return true
    reply is not none and next == now or @can_win(after, next, limit - 1)
  })
}

pub fn Game.can_win(self, previous: Grid, now: Grid, limit: Int) -> Bool {
  limit > 0 and @moves.any(move => @wins(previous, now, move, limit))
}

// Every first move that lets Black force the capture within `limit` black moves.
pub fn Game.winning_starts(self, start: Grid, limit: Int) -> List<Int?> {
  @moves.filter(move => limit > 0 and @wins(start, start, move, limit))
}

fn Grid.play_barring(self, barred: u8, stone: u8, move: Int?) -> Grid? {
  if stone == barred { @play_without_ko(stone, move) } else { @play(stone, move) }
}

// Whether this black move forces the capture, if the `barred` side never takes a ko.
pub fn Game.wins_barring(self, barred: u8, now: Grid, move: Int?, limit: Int) -> Bool {
  after = now.play_barring(barred, 'X', move) else return false
  after.cells[@target] != 'O'
    or limit > 1 and @moves.all(reply => {
      next = after.play_barring(barred, 'O', reply) else return true
      @can_win_barring(barred, next, limit - 1)
    })
}

pub fn Game.can_win_barring(self, barred: u8, now: Grid, limit: Int) -> Bool {
  limit > 0 and @moves.any(move => @wins_barring(barred, now, move, limit))
}

// The points that the black wall shuts off from the rest of the board.
pub fn Grid.room(self) -> Points {
  outside = @points('.').joined_to(Points.only(63))
  outside.plus(@points('X').joined_to(outside.neighbors())).complement()
}

// Whether the target survives any number of black moves in a row.
pub fn Game.is_safe_forever(self, start: Grid) -> Bool {
  var seen = Set.of([start]), waiting: List<Grid> = [start]
  while waiting.pop() is some(now) {
    if now.cells[@target] != 'O' { return false }
    for move in @moves {
      next = now.play('X', move) else continue
      if seen.has(next) { continue }
      seen.add(next)
      waiting.push(next)
    }
  }

  true
}

// Whether this white move makes sure that the target is safe forever within `limit` white moves.
pub fn Game.lives_with(self, now: Grid, move: Int?, limit: Int) -> Bool {
  after = now.play_without_ko('O', move) else return false
  @is_safe_forever(after)
    or limit > 1 and @moves.all(attack => {
      next = after.play('X', attack) else return true
      next.cells[@target] == 'O' and @can_live(next, limit - 1)
    })
}

pub fn Game.can_live(self, now: Grid, limit: Int) -> Bool {
  limit > 0 and @moves.any(move => @lives_with(now, move, limit))
}

// A room of ten points, after some random moves that are mostly White's.
pub fn random_corner(edit rng: random.Rng, move_count: Int) -> (Grid, Points) {
  var corner = grid("....X ....X ..XXX XXX")
  room = corner.room()
  for _ in 0..move_count {
    point = rng.choice(room.list()) else panic("the room has points")
    corner = corner.play(if rng.chance(0.7) { 'O' } else { 'X' }, point) else corner
  }

  (corner, room)
}
