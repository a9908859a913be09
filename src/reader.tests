// Reads pictures back from SVG, as a pupil would see them.
import ./model { Grid }

// `solid` has the stones on the board, and `drawn` has the outlined ones too.
pub data Picture { solid: Grid, drawn: Grid, numbers: List<(Int, Int)> = [] }

fn attribute(element: Str, name: Str) -> Str? { (try element.cut_text(" {name}=\"").1).cut('"').0 }

fn coordinate(element: Str, name: Str) -> Int {
  pixels = attribute(element, name)?.to_int() else panic("the element has no such number")
  (pixels - 28) / 40
}

fn read_picture(svg: Str) -> Picture {
  var picture = Picture { solid: model.grid(""), drawn: model.grid("") }
  for element in svg.split('<') {
    class = attribute(element, "class") else continue
    if class == "number" {
      number = element.cut('>').1?.to_int() else panic("the label isn't a number")
      picture.numbers.push((number, coordinate(element, "y") * 8 + coordinate(element, "x")))
    } else if element.starts_with("circle") {
      at = coordinate(element, "cy") * 8 + coordinate(element, "cx")
      expect picture.drawn.cells[at] == '.'
      picture.drawn.cells[at] = if class.ends_with("black") { 'X' } else { 'O' }
      if not class.starts_with("captured") { picture.solid.cells[at] = picture.drawn.cells[at] }
    }
  }

  picture
}

pub fn pictures(svg: Str) -> List<Picture> {
  svg.split_text("<rect class=\"board\"").list()[1..].map(part => read_picture(part))
}

// Whether playing the numbered stones in order, by the model's rules, leaves just the solid ones.
pub fn Picture.obeys_the_rules(self) -> Bool {
  var now = @drawn
  for (_, at) in @numbers { now.cells[at] = '.' }
  if not now.is_legal() { return false }

  for (number, at) in @numbers.sorted() {
    if (number % 2 == 1) != (@drawn.cells[at] == 'X') { return false }
    now = now.play(@drawn.cells[at], at) else return false
  }

  now == @solid
}
