// Draws one corner of the board in SVG, with its top left at the origin.
import markup
import ./board { Board, Color }
import ./line { Diagram }
import ./points { Point, Points, column_of, row_of }
import ./position

// A picture has the largest position, and its wall's liberties outside.
const columns = position.max_width + 1
const rows = position.max_height + 1
const spacing = 40
const border = 28

pub const width = border + columns * spacing - spacing / 2
pub const height = border + rows * spacing - spacing / 2

fn x_of(point: Point) -> Int { border + column_of(point) * spacing }
fn y_of(point: Point) -> Int { border + row_of(point) * spacing }

// The shading of the stones. A sheet includes it once.
pub const definitions: Html = """
  <defs>
  <radialGradient id="slate" cx="0.35" cy="0.3" r="0.7">
  <stop offset="0" stop-color="#565a60"/><stop offset="1" stop-color="#101113"/>
  </radialGradient>
  <radialGradient id="shell" cx="0.35" cy="0.3" r="0.8">
  <stop offset="0.4" stop-color="#ffffff"/><stop offset="1" stop-color="#dddad2"/>
  </radialGradient>
  </defs>

  """

// How a stone is drawn, and the ink for a number or a mark on it.
table Look       | fill: Str     | opacity: F64 | dashes: Str | ink: Str {
  black          | "url(#slate)" | 1.0          | "none"      | "#ffffff"
  white          | "url(#shell)" | 1.0          | "none"      | "#1c1c1c"
  captured_black | "#a39a88"     | 0.8          | "4 4"       | "#000000"
  captured_white | "#f8ecd2"     | 0.9          | "4 4"       | "#5a4a2c"
}

table look_of(color: Color, is_on_board: Bool) -> Look {
  :black | true  => :black
  :white | true  => :white
  :black | false => :captured_black
  :white | false => :captured_white
}

// The lines run off to the right and the bottom, where the board goes on.
fn empty_board() -> Html {
  var lines = ""
  for column in 1..columns { lines.add("M{border + column * spacing} {border}V{height}") }
  for row in 1..rows { lines.add("M{border} {border + row * spacing}H{width}") }

  """
    <rect class="board" width="{width}" height="{height}" rx="6" fill="#ebca88"/>
    <path d="{lines}" stroke="#6d5327" stroke-width="1.2"/>
    <path d="M{border} {height}V{border}H{width}" fill="none" stroke="#43310f" stroke-width="3"/>

    """
}

fn stone(point: Point, look: Look) -> Html {
  """
    <circle class="{look.name}" cx="{x_of(point)}" cy="{y_of(point)}" r="19" fill="{look.fill}"
      fill-opacity="{look.opacity}" stroke="#2a241a" stroke-dasharray="{look.dashes}"/>

    """
}

fn triangle(point: Point, look: Look) -> Html {
  """
    <path d="M{x_of(point)} {y_of(point) - 10}l9 15h-18z" fill="none" stroke="{look.ink}"
      stroke-width="1.8" stroke-linejoin="round"/>

    """
}

fn numeral(point: Point, look: Look, number: Int) -> Html {
  """
    <text class="number" x="{x_of(point)}" y="{y_of(point)}" dy="8" fill="{look.ink}"
      font-size="23" font-weight="bold" text-anchor="middle">{number}</text>

    """
}

// This goes under the stones, so that a black one in the eye still looks black.
fn eye_tint(eye: Points) -> Html {
  var squares = ""
  for point in eye.list() {
    squares.add("M{x_of(point) - spacing / 2} {y_of(point) - spacing / 2}")
    squares.add("h{spacing}v{spacing}h-{spacing}z")
  }

  "<path class=\"eye\" d=\"{squares}\" fill=\"#1e90ff\" fill-opacity=\"0.55\"/>\n"
}

// The stones of `before`, of which those that are gone from `after` are only outlined.
fn stones(before: Board, after: Board, marked: Points) -> List<Html> {
  var shapes = List<Html>()
  for color in Color.all {
    for point in before.stones(color).list() {
      look = look_of(color, after.stones(color).has(point))
      shapes.push(stone(point, look))
      if marked.has(point) { shapes.push(triangle(point, look)) }
    }
  }

  shapes
}

pub fn of_position(board: Board, marked: Points) -> Html {
  "{empty_board()}{stones(board, board, marked)}"
}

// The solid stones are the position after the diagram's last move.
pub fn of_diagram(diagram: Diagram, marked: Points, eyes: [Points]) -> Html {
  after = diagram.after()
  var shapes = stones(diagram.before(), after, marked)
  for turn in diagram.turns {
    :stone(point) = turn.move else continue
    look = look_of(turn.color, after.stones(turn.color).has(point))
    shapes.push("{stone(point, look)}{numeral(point, look, turn.number)}")
  }

  "{empty_board()}{eyes.map(eye_tint)}{shapes}"
}
