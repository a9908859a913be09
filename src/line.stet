// Lines of play, and how they're cut into diagrams.
import ./board { Board, Color, Move, play_keeps_board_legal, takes_ko }
import ./points { Points }
import ./problem { Problem }

// One numbered move. Diagrams are drawn from these alone, so they can't show an illegal one.
pub type Turn {
  pub readonly number: Int,
  pub readonly color: Color,
  pub readonly move: Move,
  pub readonly before: Board,
  pub readonly after: Board,
}
  claim @before.play(@color, @move) == @after and not takes_ko(@before, @color, @after)
  claim @after.all_breathe()

// The stone that was put down, if there was one.
pub fn Turn.placed(self) -> Points { @after.stones(@color).minus(@before.stones(@color)) }
pub fn Turn.captured(self) -> Points { @after.empty().minus(@before.empty()) }

// Black and White take turns from `start`, and arrive at `board`.
pub type Line {
  pub readonly start: Board,
  pub readonly turns: List<Turn>,
  pub readonly board: Board,
}
  claim @board.all_breathe()
  claim @board == if @turns.is_empty() { @start } else { @turns[@turns.size - 1].after }
  claim every at, turn in @turns {
    turn.number == at + 1
      and (turn.color is :black) == (at % 2 == 0)
      and turn.before == if at == 0 { @start } else { @turns[at - 1].after }
  }

pub fn Line.new(problem: Problem) -> Line {
  Line { start: problem.board, turns: [], board: problem.board }
}

pub spec fn Line.opens_with(self, move: Move) -> Bool { @turns.size > 0 and @turns[0].move == move }

// Whether this line is `shorter` with one more move.
pub spec fn Line.continues(self, shorter: Line) -> Bool {
  opaque
  @start == shorter.start
    and @turns.size == shorter.turns.size + 1
    and every at, turn in shorter.turns { @turns[at] == turn }
}

// Returns this line with one more move, or none if that move is illegal or takes a ko.
pub fn Line.then(self, move: Move) -> Line? {
  claim if result is some(longer) { longer.continues(self) and longer.last_turn().move == move }

  color: Color = if @turns.size % 2 == 0 { :black } else { :white }
  after = try @board.play(color, move)
  if takes_ko(@board, color, after) { return none }

  proof play_keeps_board_legal(@board, color, move)
  var turns = @turns
  turns.push(Turn { number: @turns.size + 1, color, move, before: @board, after })
  Line { start: @start, turns, board: after }
}

pub fn Line.last_turn(self) -> Turn { @turns.last() else panic("the line has a move") }

// The black moves whose stones White goes on to capture.
pub fn Line.sacrifices(self) -> List<Turn> {
  @turns.filter(
    turn => turn.color is :black
      and @turns[turn.number..].any(later => later.captured().overlaps(turn.placed()))
  )
}

// Moves that fit in one picture, since none lands on a point that has held another stone.
pub data Diagram { turns: List<Turn> } where turns.size > 0

pub fn Diagram.before(self) -> Board { @turns[0].before }
pub fn Diagram.after(self) -> Board { @turns[@turns.size - 1].after }

// Cuts the line wherever a stone is played on a point that a capture has just cleared.
pub fn Line.diagrams(self) -> List<Diagram> {
  claim result.flat_map(diagram => diagram.turns) == @turns

  var diagrams = List<Diagram>(), shown = List<Turn>()
  for at, turn in @turns {
    invariant diagrams.flat_map(diagram => diagram.turns) + shown == @turns[..at]

    if shown.any(earlier => earlier.captured().overlaps(turn.placed())) {
      diagrams.push(Diagram { turns: replace(edit shown, []) })
    }

    shown.push(turn)
  }

  if not shown.is_empty() { diagrams.push(Diagram { turns: shown }) }
  diagrams
}
