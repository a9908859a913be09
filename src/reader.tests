// Reads pictures back from SVG, as a pupil would see them.
import ./model { Grid }

// `solid` has the stones on the board, and `drawn` has the outlined ones too. `marked` has the
// points with a triangle, and `tinted` those that are blue, both in order.
pub data Picture {
  solid: Grid,
  drawn: Grid,
  numbers: List<(Int, Int)> = [],
  marked: List<Int> = [],
  tinted: List<Int> = [],
  caption: List<Text> = [],
}

pub fn attribute(element: Str, name: Str) -> Str? {
  (try element.cut_text(" {name}=\"").1).cut('"').0
}

fn number_in(text: Str?) -> Int { text?.to_int() else panic("the element has no such number") }

// The point whose lines cross exactly here, on a board that the picture shows.
fn point_under(x: Int, y: Int) -> Int {
  (column, row) = ((x - 28) / 40, (y - 28) / 40)
  expect (x, y) == (28 + column * 40, 28 + row * 40) and 0 <= column < 7 and 0 <= row < 6
  row * 8 + column
}

fn center(element: Str, x: Str, y: Str) -> Int {
  point_under(number_in(attribute(element, x)), number_in(attribute(element, y)))
}

// Where a path starts each of its copies of this outline.
fn starts(element: Str, outline: Str) -> List<(Int, Int)> {
  shapes = attribute(element, "d") else return []
  shapes.split('M').filter_map(shape => {
    (x, y) = (try shape.strip_suffix(outline)).cut(' ')
    (number_in(x), number_in(y))
  })
}

// How light a paint is, from 0 to 255.
fn lightness(paint: Str?) -> Int {
  if paint == "url(#slate)" { return 0 }
  if paint == "url(#shell)" { return 255 }
  Int(paint?.slice(3, 5)?.parse_digits(16) else panic("the paint isn't a color"))
}

// A stone is told by its paint and its outline. What's drawn later covers what's drawn earlier, so
// a number or a triangle has to come after its stone, and the blue before it.
fn read_picture(svg: Str) -> Picture {
  var picture = Picture { solid: model.grid(""), drawn: model.grid("") }, paints = Map<Int, Int>()
  for element in svg.split('<') {
    for (x, y) in starts(element, "l9 15h-18z") {
      at = point_under(x, y + 10)
      expect (lightness(attribute(element, "stroke")) - paints[at]).abs() >= 128
      picture.marked.push(at)
    }

    for (x, y) in starts(element, "h40v40h-40z") {
      expect paints.is_empty()
      picture.tinted.push(point_under(x + 20, y + 20))
    }

    if attribute(element, "class") == "number" {
      at = center(element, "x", "y")
      expect (lightness(attribute(element, "fill")) - paints[at]).abs() >= 128
      picture.numbers.push((number_in(element.cut('>').1), at))
    } else if attribute(element, "font-size") == "13" and element.ends_with(".") {
      picture.caption.push(element.cut('>').1 else panic("the element has words"))
    } else if element.starts_with("circle") {
      at = center(element, "cx", "cy")
      expect not paints.has(at)
      paints[at] = lightness(attribute(element, "fill"))
      picture.drawn.cells[at] = if paints[at] < 192 { 'X' } else { 'O' }
      is_dashed = attribute(element, "stroke-dasharray") != "none"
      if not is_dashed { picture.solid.cells[at] = picture.drawn.cells[at] }
    }
  }

  picture.marked.sort()
  picture.tinted.sort()
  picture
}

pub fn pictures(svg: Str) -> List<Picture> {
  svg.split_text("<rect class=\"board\"").list()[1..].map(part => read_picture(part))
}

// What follows a heading such as "3. Capture in 2 moves". `pictures` has the problem or its
// solution, and `tries` has the pictures under each "Wrong try".
pub data Section { number: Int, limit: Int, pictures: List<Picture>, tries: List<List<Picture>> }

pub fn sections(svg: Str) -> List<Section> {
  parts = svg.split_text(". Capture in ").list()
  List.filled_by(parts.size - 1, at => {
    variations = parts[at + 1].split_text("Wrong try ").list()
    var tries = List<List<Picture>>()
    for index, variation in variations[1..] {
      expect variation[0] == u8('A') + u8(index)
      tries.push(pictures(variation))
    }

    Section {
      number: number_in(parts[at].cut_last('>').1),
      limit: number_in(parts[at + 1].cut(' ').0),
      pictures: pictures(variations[0]),
      tries,
    }
  })
}

// The options in the last words on the sheet.
pub fn foot(svg: Str) -> Text {
  last_words = svg.split_text("<text").list().last()?.cut('>').1 else panic("the sheet has words")
  var options: Text = last_words.cut('<').0.strip_prefix("Capture the Cornered Stones, made with ")
    else panic("the sheet has a foot")
  for (entity, char) in [("#39", "'"), ("quot", "\""), ("lt", "<"), ("gt", ">"), ("amp", "&")] {
    options = options.replace("&{entity};", char)
  }

  // A viewer shows a run of spaces as one.
  options.words().list().join(" ")
}

// The position before the numbered stones were played.
pub fn Picture.start(self) -> Grid {
  var start = @drawn
  for (_, at) in @numbers { start.cells[at] = '.' }
  start
}

// Whether playing the numbered stones in order, by the model's rules, leaves just the solid ones.
pub fn Picture.obeys_the_rules(self) -> Bool {
  var now = @start()
  if not now.is_legal() { return false }

  for (number, at) in @numbers.sorted() {
    if (number % 2 == 1) != (@drawn.cells[at] == 'X') { return false }
    now = now.play(@drawn.cells[at], at) else return false
  }

  now == @solid
}
