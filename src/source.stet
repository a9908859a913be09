// Where a sheet's problems came from, as its foot gives it.
import crc
import shlex
import system
import unicode
import ./exercise { Exercise }
import ./position { Position }
import ./recipe { Recipe }

// `avoided` is the name of any file of used problems.
pub type Source = seeded(Recipe, avoided: Text?) | file(name: Text, avoided: Text?)

// Tells a file's problems from any others that it may hold later. Printed handouts carry this
// number, so the way that it's worked out can never change.
pub fn check_of(exercises: [Exercise]) -> Int {
  var bytes = List<u8>()
  for exercise in exercises {
    Position { board, marked, .. } = Position.of(exercise)
    for stones in [board.black, board.white, marked] { bytes.put_le64(stones.bits) }
  }

  crc.crc32(0, bytes) % 1_000_000
}

// Writes a name as $'…', with octal codes for the characters that a page can't show.
fn with_codes(name: Str) -> Text {
  var word = "$'"
  for char in name.chars {
    if unicode.is_printable(char) and char is not '\'' | '\\' | ' ' {
      word.push_char(char)
    } else {
      for byte in system.raw_name_bytes("{char}") { word.add("\\{Int(byte).to_radix(8, 3)}") }
    }
  }

  "{word}'"
}

// A word that can be copied from the page, and that a shell reads as this name.
fn shell_word(name: Str) -> Text {
  if name.chars.any(char => not unicode.is_printable(char)) { return with_codes(name) }
  if name.chars.all(char => unicode.is_letter(char) or shlex.quote("{char}") == "{char}") {
    return name
  }

  // SVG shows a run of spaces as one, so each ends its own quotes.
  var word = shlex.quote(name)
  while word.contains("  ") { word = word.replace("  ", " '' ") }
  word
}

fn file_option(option: Str, name: Str) -> Text {
  // After a space, a name that starts with a dash would be taken for an option.
  joint = if name.starts_with("-") { "=" } else { " " }
  "{option}{joint}{shell_word(name)}"
}

// The options that make these exercises again, as a teacher would type them.
pub fn Source.options(self, exercises: [Exercise]) -> Text {
  var options = match self {
    :seeded(recipe, _) => recipe.options()
    :file(name, _) => file_option("--from", name)
  }

  if self is :seeded(_, some(name)) | :file(_, some(name)) {
    options.add(" {file_option("--avoid", name)}")
  }

  // Any file may change, and one of used problems does each week.
  if self is not :seeded(_, none) { options.add(" --check {check_of(exercises).zero_pad(6)}") }
  options
}
