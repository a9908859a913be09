// Works out where things land on the finished page, by following the SVG's transforms.
import ./reader { attribute }

pub type Kind = board | words | fold

pub data Box { kind: Kind, left: F64, top: F64, right: F64, bottom: F64 }

pub fn Box.overlaps(self, other: Box) -> Bool {
  @left < other.right and other.left < @right and @top < other.bottom and other.top < @bottom
}

data Transform { x: F64 = 0.0, y: F64 = 0.0, scale: F64 = 1.0 }

fn number_in(text: Str?) -> F64 {
  text?.to_float() else panic("the element has no such number")
}

fn Transform.then(self, text: Str) -> Transform {
  (name, some(arguments)) = text.trim_suffix(")").cut('(') else panic("that isn't a transform")
  if name == "scale" {
    return Transform { ..self, scale: @scale * number_in(arguments) }
  }

  (x, y) = arguments.cut(' ')
  Transform { ..self, x: @x + @scale * number_in(x), y: @y + @scale * number_in(y) }
}

fn Transform.box(self, kind: Kind, width: F64, height: F64) -> Box {
  Box { kind, left: @x, top: @y, right: @x + @scale * width, bottom: @y + @scale * height }
}

pub data Page { width: F64, height: F64, boxes: List<Box> }

// The boxes are in the order that they're drawn. A line of words is taken to have letters that are
// half as wide as they're tall.
pub fn read(svg: Str) -> Page {
  var boxes = List<Box>(), open: List<Transform> = [Transform {}]
  for element in svg.split('<') {
    here = open[open.size - 1]
    if element.starts_with("g ") {
      open.push(here.then(attribute(element, "transform") else panic("a group has a transform")))
    } else if element.starts_with("/g>") {
      _ = open.pop()
    } else if attribute(element, "class") == "board" {
      (width, height) = (attribute(element, "width"), attribute(element, "height"))
      boxes.push(here.box(:board, number_in(width), number_in(height)))
    } else if element.starts_with("text y=") {
      size = number_in(attribute(element, "font-size"))
      boxes.push(
        here.box(:words, size / 2.0 * F64((element.cut('>').1 else "").char_count()), size)
      )
    } else if attribute(element, "stroke-dasharray") == "10 8" {
      boxes.push(here.box(:fold, number_in(attribute(element, "d")?.strip_prefix("M0 0H")), 1.0))
    }
  }

  expect open.size == 1
  (width, height) = (number_in(attribute(svg, "width")), number_in(attribute(svg, "height")))
  expect attribute(svg, "viewBox") == "0 0 {width} {height}"
  Page { width, height, boxes }
}

// Whether everything is on the page, and nothing covers anything else.
pub fn Page.is_tidy(self) -> Bool {
  for at, box in @boxes {
    if box.left < 0.0 or box.top < 0.0 or box.right > @width or box.bottom > @height {
      return false
    }

    if @boxes[..at].any(other => other.overlaps(box)) { return false }
  }

  true
}
