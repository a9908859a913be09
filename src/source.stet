// Where a sheet's problems came from, as its foot gives it.
import crc
import shlex
import system
import unicode
import ./exercise { Exercise }
import ./position { Position }
import ./recipe { Recipe }

pub type Source = seeded(Recipe) | file(name: Text)

// Tells a file's problems from any others that it may hold later. Printed handouts carry this
// number, so the way that it's worked out can never change.
pub fn check_of(exercises: [Exercise]) -> Int {
  var bytes = List<u8>()
  for exercise in exercises {
    Position { board, marked, .. } = Position.of(exercise)
    for stones in [board.black, board.white, marked] { bytes.put_le64(stones.bits) }
  }

  crc.crc32(0, bytes) % 1_000_000
}

// Writes a name as $'…', with octal codes for the characters that a page can't show.
fn with_codes(name: Str) -> Text {
  var word = "$'"
  for char in name.chars {
    if unicode.is_printable(char) and char is not '\'' | '\\' | ' ' {
      word.push_char(char)
    } else {
      for byte in system.raw_name_bytes("{char}") { word.add("\\{Int(byte).to_radix(8, 3)}") }
    }
  }

  "{word}'"
}

// A word that can be copied from the page, and that a shell reads as this name.
fn shell_word(name: Str) -> Text {
  if name.chars.any(char => not unicode.is_printable(char)) { return with_codes(name) }
  if name.chars.all(char => unicode.is_letter(char) or shlex.quote("{char}") == "{char}") {
    return name
  }

  // SVG shows a run of spaces as one, so each ends its own quotes.
  var word = shlex.quote(name)
  while word.contains("  ") { word = word.replace("  ", " '' ") }
  word
}

// The options that make these exercises again, as a teacher would type them.
pub fn Source.options(self, exercises: [Exercise]) -> Text {
  match self {
    :seeded(recipe) => recipe.options()
    :file(name) => {
      // After a space, a name that starts with a dash would be taken for an option.
      joint = if name.starts_with("-") { "=" } else { " " }
      "--from{joint}{shell_word(name)} --check {check_of(exercises).zero_pad(6)}"
    }
  }
}
