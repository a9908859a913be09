// The search for a forced capture.
import ./board { Board, Color, Move, takes_ko }
import ./points { Point, Points }

// A fight for the white group at `target`. Each side may pass, or play anywhere in the room.
pub type Fight {
  pub readonly room: Points,
  pub readonly target: Point,
  pub readonly moves: List<Move>,
}
  claim every move: Move { @moves.has(move) == is_in_room(@room, move) }

pub spec fn is_in_room(room: Points, move: Move) -> Bool {
  match move {
    :stone(point) => room.has(point)
    :pass => true
  }
}

pub fn Fight.new(room: Points, target: Point) -> Fight {
  var moves = List<Move>()
  for point in 0..64 {
    invariant every move: Move {
      moves.has(move) == (move is :stone(at) and at < point and room.has(at))
    }

    if room.has(point) { moves.push(:stone(point)) }
  }

  moves.push(:pass)
  Fight { room, target, moves }
}

pub fn Fight.is_won(self, board: Board) -> Bool { not board.white.has(@target) }

// The white stones that are joined to the target.
pub fn Fight.group(self, board: Board) -> Points { board.white.joined_to(Points.only(@target)) }

pub fn Fight.liberty_count(self, board: Board) -> Int { board.liberties(@group(board)).count() }

// Who may retake a ko at once.
pub data KoRule { black: Bool, white: Bool }

const ordinary_ko = KoRule { black: false, white: false }

// The board after a move, given the board as it was before the opponent's last move.
pub spec fn outcome(
  rule: KoRule,
  previous: Board,
  board: Board,
  color: Color,
  move: Move,
) -> Board? {
  may_retake = if color is :black { rule.black } else { rule.white }
  after = board.play(color, move)
  if move is :stone(_) and after == previous and not may_retake { none } else { after }
}

// What it means for a black move to force the capture within `limit` black moves, itself included.
pub spec fn Fight.forces(
  self,
  rule: KoRule,
  previous: Board,
  board: Board,
  move: Move,
  limit: Int,
) -> Bool {
  if limit <= 0 or not is_in_room(@room, move) { return false }
  after = outcome(rule, previous, board, :black, move) else return false
  not after.white.has(@target) or every reply: Move {
    if is_in_room(@room, reply) and outcome(rule, board, after, :white, reply) is some(next) {
      any again: Move { @forces(rule, after, next, again, limit - 1) }
    }
  }
}

// Whether some move of this color leads from `previous` to `board`.
pub spec fn follows(previous: Board, color: Color, board: Board) -> Bool {
  any move: Move { previous.play(color, move) == board }
}

// Whether `verdict` is what `forces` says under every ko rule, whatever White's last move was.
pub spec fn Fight.is_certain(self, board: Board, move: Move, limit: Int, verdict: Bool) -> Bool {
  every rule: KoRule {
    every previous: Board {
      if follows(previous, :white, board) { @forces(rule, previous, board, move, limit) == verdict }
    }
  }
}

// Plays a move in a game where the `barred` side may never take a ko, and the other always may. If
// the barred side succeeds even so, it succeeds under any ko rule. So the search keeps no history.
pub fn play_barring(barred: Color, board: Board, color: Color, move: Move) -> Board? {
  after = try board.play(color, move)
  if color == barred and takes_ko(board, color, after) { none } else { after }
}

// Whether this black move forces the capture within `limit` moves, if `barred` never takes a ko.
pub fn Fight.wins_with(self, board: Board, move: Move, limit: Int, barred: Color) -> Bool {
  proved require is_in_room(@room, move)
  claim if barred is :black and result { @is_certain(board, move, limit, true) }
  claim if barred is :white and not result { @is_certain(board, move, limit, false) }

  if limit <= 0 { return false }
  after = play_barring(barred, board, :black, move) else return false
  proof only_a_ko_repeats(board, :black, move)
  if @is_won(after) {
    proof if barred is :black { @no_defense_is_left(board, move, after, limit) }
    return true
  }

  // White can always pass, so a last move that doesn't capture has failed.
  if limit == 1 {
    proof @one_defense_is_enough(board, move, after, :pass, after, limit)
    return false
  }

  for at, reply in @moves {
    invariant if barred is :black {
      every tried in @moves[..at] {
        if after.play(:white, tried) is some(next) {
          any again: Move { @is_certain(next, again, limit - 1, true) }
        }
      }
    }

    next = play_barring(barred, after, :white, reply) else continue

    // When White is barred, no ko rule forbids this reply.
    proof only_a_ko_repeats(after, :white, reply)
    if @winning_move(next, limit - 1, barred) is none {
      prove is_in_room(@room, reply)
      proof if barred is :white {
        @one_defense_is_enough(board, move, after, reply, next, limit)
      }

      return false
    }
  }

  true
}

// Returns the first black move that `wins_with` accepts.
pub fn Fight.winning_move(self, board: Board, limit: Int, barred: Color) -> Move? {
  claim if barred is :black and result is some(move) { @is_certain(board, move, limit, true) }
  claim if barred is :white and result is none {
    every move: Move { @is_certain(board, move, limit, false) }
  }

  for move in @moves {
    if @wins_with(board, move, limit, barred) { return move }
  }

  none
}

// A black move that doesn't take a ko wins under every ko rule if it captures, or if every reply
// loses.
proof fn Fight.no_defense_is_left(self, board: Board, move: Move, after: Board, limit: Int) {
  require limit > 0 and is_in_room(@room, move) and board.play(:black, move) == after
  require move is :pass or not follows(after, :white, board)
  require not after.white.has(@target) or every reply in @moves {
    if after.play(:white, reply) is some(next) {
      any again: Move { @is_certain(next, again, limit - 1, true) }
    }
  }

  claim @is_certain(board, move, limit, true)
}

// A black move fails under every ko rule if White has one good reply that doesn't take a ko.
proof fn Fight.one_defense_is_enough(
  self,
  board: Board,
  move: Move,
  after: Board,
  reply: Move,
  next: Board,
  limit: Int,
) {
  require board.play(:black, move) == after and after.white.has(@target)
  require is_in_room(@room, reply) and after.play(:white, reply) == next
  require reply is :pass or next != board
  require every again: Move { @is_certain(next, again, limit - 1, false) }
  claim @is_certain(board, move, limit, false)

  prove follows(after, :white, next)
}

// A stone that brings back the board from before the opponent's move always takes a ko.
pub proof fn only_a_ko_repeats(board: Board, color: Color, move: Move) {
  claim if move is :stone(_)
      and board.play(color, move) is some(after)
      and follows(after, color.opponent(), board) {
    takes_ko(board, color, after)
  }
}

// With no moves to spare, a move only forces the capture by making it.
pub proof fn Fight.last_move_captures(self, board: Board, move: Move) {
  require @is_certain(board, move, 1, true)
  claim board.play(:black, move) is some(after) and not after.white.has(@target)

  prove board.play(:white, :pass) == board
  prove @forces(ordinary_ko, board, board, move, 1)
}
