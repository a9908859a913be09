// Judges a position slowly and plainly, from the list of faults in README.md and the model of go.
import random { Rng }
import ./model { Game, Grid }

fn name(move: Int?) -> Text {
  at = move else return "pass"
  "{"abcdefgh"[at % 8..at % 8 + 1]}{at / 8 + 1}"
}

fn names(moves: [Int?]) -> Text { moves.map(name).sorted().join(" ") }

// The fewest moves up to five, and every start that captures in them.
fn quickest(game: Game, start: Grid, barred: u8) -> (Int, List<Int?>)? {
  for limit in 1..=5 {
    starts = game.moves.filter(move => game.wins_barring(barred, start, move, limit))
    if not starts.is_empty() { return (limit, starts) }
  }

  none
}

// Whether some line with no ko in it has White's quickest way to live, against Black's best.
fn can_show(game: Game, now: Grid) -> Bool {
  needed = [1, 2, 3].first_where(count => game.can_live(now, count)) else return false
  needed == 1 or game.moves.any(answer => {
    after = now.play_without_ko('O', answer) else return false
    game.lives_with(now, answer, needed) and game.moves.any(attack => {
      next = after.play_without_ko('X', attack) else return false
      not game.can_live(next, needed - 2) and can_show(game, next)
    })
  })
}

fn words_on_play(game: Game, start: Grid) -> Text {
  (limit, starts) = quickest(game, start, barred: 'O') else return "no capture"
  if quickest(game, start, barred: 'X') != (limit, starts) { return "depends on a ko" }
  [key] = starts else return "several starts: {names(starts)}"

  tries = game.moves
    .filter(move => move is not none and move != key)
    .filter_map(move => (move, try start.play('X', move)))
  stuck = tries.filter(((_, after)) => not game.can_live(after, 3)).map(((move, _)) => move)
  if not stuck.is_empty() { return "no escape after {names(stuck)}" }
  for (move, after) in tries {
    if start.play_without_ko('X', move) is none or not can_show(game, after) {
      return "depends on a ko"
    }
  }

  "Capture in {limit} move{if limit > 1 { "s" } else { "" }}, starting at {name(key)}"
}

// What a report should say of a position by itself. Its rows are parted by spaces.
pub fn words_on(picture: Str) -> Text {
  start = model.grid(picture.replace("T", "O"))
  stones = start.points('.').complement().list()
  if stones.any(at => at % 8 > 5 or at / 8 > 4) { return "too large" }
  if not start.is_legal() { return "a group has no liberty" }

  marked = model.grid(picture).points('T').list()
  if marked.is_empty() or marked != start.white_group_at(marked[0]) {
    return "mark one whole group"
  }

  outside = start.joined(63, cell => cell == '.')
  touching = stones.filter(at => model.beside(at).any(next => outside.has(next)))
  wall = start.joined(touching[0], cell => cell == 'X')
  liberty_count = outside.count(at => model.beside(at).any(next => wall.has(next)))
  if touching.any(at => start.cells[at] != 'X' or not wall.has(at)) or liberty_count < 6 {
    return "unsafe wall"
  }

  if 64 - stones.size - outside.size > 8 { return "too open" }
  words_on_play(model.game(start.room(), marked[0]), start)
}

// Scatters stones inside a wall and marks a group. Now and then it changes a point by mistake.
pub fn random_position(edit rng: Rng) -> Text {
  var start = model.grid(""), width = rng.between(2, 5)
  for row in 0..rng.between(1, 4) {
    for column in 0..=width {
      start.cells[8 * row + column] = if column == width {
        'X'
      } else {
        "OOOOOO...X"[rng.below(10)]
      }

      start.cells[8 * row + column + 8] = 'X'
    }

    if rng.chance(0.3) { width = rng.between(1, width) }
  }

  if rng.choice(start.points('O').list()) is some(target) {
    for at in start.white_group_at(target) { start.cells[at] = 'T' }
  }

  if rng.chance(0.3) {
    start.cells[8 * rng.below(6) + rng.below(7)] = "XOT."[rng.below(4)]
  }

  start.cells.chunks(8).map(row => row.utf8_lossy()).join(" ")
}
