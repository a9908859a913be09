// Where a sheet's problems came from, as its foot gives it.
import crc
import shlex
import system
import unicode
import ./exercise { Exercise }
import ./position { Position }
import ./recipe { Recipe }

// The names of the files behind a sheet, as `--from` and `--avoid` gave them.
pub data Files { from: Text? = none, avoid: Text? = none }

pub fn Files.names(self) -> List<Text> { [@from, @avoid].filter_map(name => name) }

// Whether a sheet has six digits. Any file may change, and one of used problems does each week.
pub fn Files.need_check(self) -> Bool { not @names().is_empty() }

// The problems are a recipe's, or else they're those of the `from` file.
pub data Source { recipe: Recipe? = none, files: Files = Files {} }
  where (recipe is none) != (files.from is none)

// Tells a file's problems from any others that it may hold later. Printed handouts carry this
// number, so the way that it's worked out can never change.
pub fn check_of(exercises: [Exercise]) -> Int {
  var bytes = List<u8>()
  for exercise in exercises {
    Position { board, marked, .. } = Position.of(exercise)
    for stones in [board.black, board.white, marked] { bytes.put_le64(stones.bits) }
  }

  crc.crc32(0, bytes) % 1_000_000
}

// Writes a name as $'…', with octal codes for the characters that a page can't show.
fn with_codes(name: Str) -> Text {
  var word = "$'"
  for char in name.chars {
    if unicode.is_printable(char) and char is not '\'' | '\\' | ' ' {
      word.push_char(char)
    } else {
      for byte in system.raw_name_bytes("{char}") { word.add("\\{Int(byte).to_radix(8, 3)}") }
    }
  }

  "{word}'"
}

// A word that can be copied from the page, and that a shell reads as this name.
fn shell_word(name: Str) -> Text {
  if name.chars.any(char => not unicode.is_printable(char)) { return with_codes(name) }
  if name.chars.all(char => unicode.is_letter(char) or shlex.quote("{char}") == "{char}") {
    return name
  }

  // SVG shows a run of spaces as one, so each ends its own quotes.
  var word = shlex.quote(name)
  while word.contains("  ") { word = word.replace("  ", " '' ") }
  word
}

fn file_option(option: Str, name: Str) -> Text {
  // After a space, a name that starts with a dash would be taken for an option.
  joint = if name.starts_with("-") { "=" } else { " " }
  "{option}{joint}{shell_word(name)}"
}

// The options that make these exercises again, as a teacher would type them.
pub fn Source.options(self, exercises: [Exercise]) -> Text {
  var options = List<Text>()
  if @recipe is some(recipe) { options.push(recipe.options()) }
  if @files.from is some(name) { options.push(file_option("--from", name)) }
  if @files.avoid is some(name) { options.push(file_option("--avoid", name)) }
  if @files.need_check() { options.push("--check {check_of(exercises).zero_pad(6)}") }
  options.join(" ")
}
