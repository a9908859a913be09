// Lays out the sheet: the problems on top, and their answers below a line to fold along.
import markup
import ./captions
import ./exercise { Exercise }
import ./life
import ./line { Line }
import ./picture
import ./problem { Problem }
import ./source { Source }

pub type Part = problems | answers

const margin = 48
const content_width = 1144
const sheet_width = content_width + 2 * margin

const problem_width = 356
const problem_gap = 38

const diagram_width = 212
const diagram_gap = 21
const caption_line_height = 17

table Style | size: Int | weight: Str | ink: Str {
  title     | 38        | "bold"      | "#22201c"
  heading   | 21        | "bold"      | "#22201c"
  body      | 17        | "normal"    | "#4a463e"
  caption   | 13        | "normal"    | "#33302a"
  right     | 15        | "bold"      | "#1d7040"
  wrong     | 15        | "bold"      | "#a8352a"
}

// Part of the sheet, drawn from the origin. Its height includes the space below it.
data Block { shapes: Html, width: Int = content_width, height: Int }

fn Block.at(self, x: Int, y: Int) -> Html {
  "<g transform=\"translate({x} {y})\">\n{@shapes}</g>\n"
}

fn space(height: Int) -> Block { Block { shapes: "", height } }

fn text(style: Style, words: Str, height: Int) -> Block {
  shapes: Html = """
    <text y="{style.size}" font-size="{style.size}" font-weight="{style.weight}"
      fill="{style.ink}">{words}</text>

    """
  Block { shapes, height }
}

fn rule(width: Int, ink: Str, dashes: Str, height: Int) -> Block {
  shapes: Html = """
    <path d="M0 0H{width}" stroke="{ink}" stroke-width="2" stroke-dasharray="{dashes}"/>

    """
  Block { shapes, width, height }
}

fn scaled(corner: Html, width: Int) -> Block {
  scale = F64(width) / F64(picture.width)
  shapes: Html = "<g transform=\"scale({scale.to_fixed(4)})\">\n{corner}</g>\n"
  Block { shapes, width, height: (picture.height * width).ceil_div(picture.width) }
}

fn stack(blocks: [Block], width: Int = content_width) -> Block {
  var shapes = List<Html>(), height = 0
  for block in blocks {
    shapes.push(block.at(0, height))
    height += block.height
  }

  Block { shapes: "{shapes}", width, height }
}

// Sets blocks side by side, and starts a new row when the next one doesn't fit.
fn flow(blocks: [Block], gap: Int) -> Block {
  var shapes = List<Html>(), x = 0, top = 0, right = 0, bottom = 0
  for block in blocks {
    if x + block.width > content_width { (x, top) = (0, bottom) }
    shapes.push(block.at(x, top))
    right = max(right, x + block.width)
    bottom = max(bottom, top + block.height)
    x += block.width + gap
  }

  Block { shapes: "{shapes}", width: right, height: bottom }
}

fn heading(index: Int, problem: Problem) -> Block {
  text(:heading, "{index + 1}. {captions.task(problem)}", 34)
}

fn problems_part(exercises: [Exercise]) -> Block {
  var cards = List<Block>()
  for index, exercise in exercises {
    problem = exercise.problem
    corner = scaled(picture.of_position(problem.board, problem.marked()), problem_width)
    cards.push(stack([heading(index, problem), corner, space(34)], problem_width))
  }

  stack([
    text(
      :body,
      "Black to play and capture the stones marked with a triangle, whatever White does.",
      25,
    ),
    text(:body, "Only one first move works, and it may cost you a stone.", 25),
    text(:body, "Count Black’s moves only. Either side may pass, and the black wall is safe.", 50),
    flow(cards, problem_gap),
  ])
}

// A line's diagrams in a strip, under one label.
fn variation(problem: Problem, line: Line, style: Style, label: Str) -> Block {
  frames = line.diagrams().map(diagram => {
    eyes = life.eyes(diagram.after(), problem.fight.target) else []
    corner = scaled(picture.of_diagram(diagram, problem.marked(), eyes), diagram_width)
    sentences = captions.caption(problem, line, diagram)
    caption = stack(sentences.map(sentence => text(:caption, sentence, caption_line_height)))
    stack([corner, space(6), caption, space(16)], diagram_width)
  })

  strip = flow(frames, diagram_gap)
  stack([text(style, label, 22), rule(strip.width, style.ink, "none", 7), strip], strip.width)
}

// The wrong tries stay together, beside the solution if they all fit there, or else below it.
fn answer(exercise: Exercise) -> Block {
  var tries = List<Block>()
  for at, line in exercise.refutations {
    tries.push(variation(exercise.problem, line, :wrong, "Wrong try {Char(u8('A') + u8(at))}"))
  }

  solution = variation(exercise.problem, exercise.solution, :right, "Solution")
  flow([solution, flow(tries, diagram_gap)], diagram_gap)
}

fn answers_part(exercises: [Exercise]) -> Block {
  var blocks: List<Block> = [
    text(:body, "Play the numbered stones in order. A dashed stone has been captured.", 25),
    text(:body, "Atari is a move that leaves a group just one empty neighboring point.", 25),
    text(:body, "Blue shows White’s eyes. A group with two eyes can never be captured.", 50),
  ]

  for index, exercise in exercises {
    blocks.push(stack([heading(index, exercise.problem), answer(exercise), space(18)]))
  }

  stack(blocks)
}

// About the most room that a character takes in any font, as a share of the font's size.
table share_of(char: Char) -> F64 {
  'm' or 'w' => 1.0
  'a'..='z' or '0'..='9' or ' ' or '-' or '.' or '/' or '_' => 0.62
  else       => 1.0
}

// A long file name makes the foot smaller, so that the six digits after it stay on the page.
fn foot(words: Str) -> Block {
  line = text(:caption, words, caption_line_height)
  scale = F64(content_width) / (F64(Style.caption.size) * words.char_list().sum(share_of))
  if scale >= 1.0 { return line }
  Block { ..line, shapes: "<g transform=\"scale({scale.to_fixed(4)})\">\n{line.shapes}</g>\n" }
}

// Scales a printed sheet to the paper's width. `:root` leaves alone one that's part of a web page.
const print_style: Html = `<style>@media print { svg:root { width: 100%; height: auto } }</style>`

// Returns an SVG file with both parts, or with `only` one. The source goes at the foot.
pub fn draw(exercises: [Exercise], source: Source, only: Part?) -> Text {
  name = "Capture the Cornered Stones"
  var blocks = List<Block>()
  if only != :answers {
    blocks.push(stack([text(:title, name, 58), problems_part(exercises)]))
  }

  if only is none { blocks.push(rule(content_width, "#9a958a", "10 8", 30)) }
  if only != :problems {
    blocks.push(stack([text(:title, "Answers", 58), answers_part(exercises)]))
  }

  blocks.push(foot("{name}, made with {source.options(exercises)}"))

  content = stack(blocks)
  height = content.height + 2 * margin
  svg: Html = """
    <svg xmlns="http://www.w3.org/2000/svg" width="{sheet_width}" height="{height}"
      viewBox="0 0 {sheet_width} {height}" font-family="Helvetica, Arial, sans-serif">
    <title>{name}</title>
    {print_style}
    {picture.definitions}<rect width="{sheet_width}" height="{height}" fill="#ffffff"/>
    {content.at(margin, margin)}</svg>

    """
  svg.into_text()
}
