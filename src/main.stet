// The command, which prints or saves a sheet of go problems.
import cli
import io
import system
import ./avoid { NoReplacement }
import ./compose { Effort, RanOut }
import ./exercise { Exercise }
import ./judge { Verdict }
import ./position { Position, WrongCharacter, WrongLineEnd }
import ./problem { MoveCount }
import ./recipe { ProblemCount, Recipe }
import ./repeats { repeats_any_by_rule }
import ./sheet
import ./source { Files, Source, check_of }

// Makes an SVG sheet of beginners' go problems, with their answers.
data Options {
  count: ProblemCount?,  // how many problems to make, or else 6
  moves: MoveCount?,     // Black's moves in each problem, or else they rise from 2 to 4
  seed: Int?,            // the same seed gives the same problems, or else they're new
  from: cli.File?,       // take the problems from this file of positions
  report: Bool,          // just say what each of those positions is, or what's wrong with it
  avoid: cli.File?,      // set no problem that's in this file of positions
  check: Int?,           // stop if the problems have changed since a foot gave this number
  only: sheet.Part?,     // draw just this part of the sheet
  out: cli.File?,        // save the sheet here, or else print it
  text: Bool,            // give the problems as text, in place of SVG
}
  where from is none or seed is none and count is none and moves is none,
    "--from can't be used with --seed, --count or --moves",
    from is not none or not report, "--report needs --from",
    check is none or files_named(from, avoid).need_check(), "--check needs --from or --avoid",
    not report or avoid is none and check is none and only is none and out is none and not text,
    "--report takes no option but --from",
    not (text and only is not none), "--text can't be used with --only"

Options is cli.Cli { count as "-n --count", only as "--only", out as "-o --out" }

// Refuses any option that's given twice.
fn read_options() -> Options {
  options = cli.read<Options>("cornered", reject_repeats: true)

  // That only covers the options that take a value. No value that stands alone starts with --.
  words = Env.args()
  for word in words {
    if word.starts_with("--") and words.count(other => other == word) > 1 {
      fail cli.invalid("cornered", "{system.unquoted_line(word)} was given twice")
    }
  }

  options
}

// Draws a seed if none was given.
fn Options.recipe(self) -> Recipe {
  Recipe { seed: @seed else Random.below(1_000_000), count: @count else 6, moves: @moves }
}

fn files_named(from: cli.File?, avoid: cli.File?) -> Files {
  Files { from: from?.text(), avoid: avoid?.text() }
}

fn Options.files(self) -> Files { files_named(@from, @avoid) }

fn main() -> u8 {
  // The foot doesn't give the effort, so it has to be the same for every sheet.
  claim before Recipe.exercises(_, effort, _) { effort == compose.full_effort }

  make_sheet(compose.full_effort)
}

fn make_sheet(effort: Effort) -> u8 {
  // If the problems run out, that's reported, and no sheet is printed or saved.
  claim if compose.compose failed _ or avoid.replace_used failed _ { result == 1 }
  claim before io.save_or_print(_, _) {
    Recipe.exercises returned _ or judge.verdicts_on returned _
  }

  // No problem that's drawn or given as text repeats one in the file to avoid.
  claim before write_sheet(options, exercises, _) {
    any read_used(given) returned used {
      given.avoid == options.avoid
        and every exercise in exercises { not repeats_any_by_rule(exercise, used) }
    }
  }

  claim before write_sheet(options, exercises, _) {
    options.check is none or options.check == check_of(exercises)
  }

  // Nothing is saved until every file that was read is known to be another one.
  claim before io.save_or_print(out, _) {
    if out is some(saved) {
      every io.read(input) returned _ { io.is_same_file(input, saved) returned false }
    }
  }

  claim never uses files except [io.save_or_print, io.read, io.is_same_file]
  claim never uses Stdout except [io.save_or_print, print_report, cli.read, cli.report]

  claim before Recipe.exercises(_, _, used) { read_used returned used }

  // The foot has the recipe that the problems on the sheet were made from, or else they're a
  // file's.
  claim before sheet.draw(drawn, foot, _) {
    if foot.recipe is some(recipe) {
      Recipe.exercises(recipe, _, _) returned drawn
    } else {
      any avoid.without_used(judged, _) returned left {
        left == drawn and judge.exercises_if_faultless returned some(judged)
      }
    }
  }

  options = read_options() catch e { return cli.report(e) }
  if options.from is some(file) { return make_from_file(options, file) }

  used = read_used(options) catch e { return e.exit_code }
  recipe = options.recipe()
  exercises = recipe.exercises(effort, used) catch e {
    return io.report(1, match e {
      RanOut { made } => "cornered: ran out of new problems after {made}, so ask for fewer"
      NoReplacement { number } =>
        "cornered: problem {number} has been used, and no new one was found to replace it"
    })
  }

  if options.check is some(digits) and digits != check_of(exercises) {
    return report_change(options.files())
  }

  write_sheet(options, exercises, Source { recipe, files: options.files() })
}

fn make_from_file(options: Options, file: cli.File) -> u8 {
  // A sheet has the problems that the file was judged to hold, but for the used ones, and matches
  // any `--check`.
  claim before judge.verdicts_on(positions) { position.read returned positions }
  claim before avoid.without_used(judged, used) {
    read_used returned used and any judge.verdicts_on returned verdicts {
      judge.exercises_if_faultless(verdicts) returned some(judged)
    }
  }

  claim before write_sheet(_, exercises, _) {
    avoid.without_used returned exercises
      and not exercises.is_empty()
      and (options.check is none or options.check == check_of(exercises))
  }

  claim never uses files except [write_sheet, io.read, io.is_same_file]
  claim if judge.exercises_if_faultless returned none { result == 4 }
  claim if avoid.without_used returned [] { result == 1 }
  claim if options.report { io.save_or_print never called }

  positions = read_positions(file, options.out) catch e { return e.exit_code }
  name = file.text()
  if positions.is_empty() { return io.report(2, "cornered: {name} has no position") }

  verdicts = judge.verdicts_on(positions)
  if options.report { return print_report(verdicts) }

  print_faults(verdicts)

  // A file with a fault has no six digits, so it isn't the one that a foot was printed from.
  judged = judge.exercises_if_faultless(verdicts) else {
    return if options.check is none { 4 } else { report_change(options.files()) }
  }

  used = read_used(options) catch e { return e.exit_code }
  exercises = avoid.without_used(judged, used)
  if exercises.is_empty() {
    return io.report(1, "cornered: every problem in {name} has been used")
  }

  if options.check is some(digits) and digits != check_of(exercises) {
    return report_change(options.files())
  }

  write_sheet(options, exercises, Source { files: options.files() })
}

fn report_change(files: Files) -> u8 {
  var message: LogLine = "cornered: the problems in"
  for at, name in files.names() {
    message.add(if at == 0 { " {name}" } else { " or {name}" })
  }

  message.add(" have changed since that sheet was made")
  io.report(4, message)
}

// A failure that the user has been told of.
data Reported { exit_code: u8 }

fn reported(exit_code: u8, reason: LogLine) -> Reported {
  Reported { exit_code: io.report(exit_code, reason) }
}

// Refuses a file that `out` would replace.
fn read_positions(file: cli.File, out: cli.File?) -> List<Position> {
  name = file.text()
  contents = io.read(file.path()) catch e { fail reported(2, "cornered: couldn't read {e}") }
  if out is some(saved) {
    is_same = io.is_same_file(file.path(), saved.path()) catch e {
      fail reported(3, "cornered: couldn't write the sheet: {e}")
    }

    if is_same {
      fail reported(2, "cornered: the sheet would replace the positions in {name}")
    }
  }

  position.read(contents) catch e {
    fail reported(2, match e {
      WrongCharacter { line_number } =>
        "cornered: line {line_number} of {name} has a character other than X, O, T or a dot"
      WrongLineEnd { line_number } =>
        "cornered: line {line_number} of {name} has a line end that isn't a line feed or a return"
    })
  }
}

// The problems in the file to avoid, if there is one.
fn read_used(options: Options) -> List<Exercise> {
  claim before read_positions(given, _) { options.avoid == given }
  claim if options.avoid is none { succeeds and result.is_empty() }
  claim if succeeds and options.avoid is not none {
    any position.read returned positions {
      result.map(exercise => Position.of(exercise)) == positions
    }
  }

  file = options.avoid else return []
  verdicts = judge.separate_verdicts_on(read_positions(file, options.out))
  print_faults(verdicts)
  judge.exercises_if_faultless(verdicts)
    else fail reported(4, "cornered: those faults are in {file.text()}, the file to avoid")
}

fn print_faults(verdicts: [Verdict]) {
  for index, verdict in verdicts {
    if verdict is :faulty(_) { io.print_error(verdict.line(index)) }
  }
}

fn print_report(verdicts: [Verdict]) -> u8 {
  io.with_stdout(add => {
    for index, verdict in verdicts { add("{verdict.line(index)}\n") }
  }) catch e {
    return io.report(3, "cornered: couldn't write the report: {e}")
  }

  if verdicts.any(verdict => verdict is :faulty(_)) { 4 } else { 0 }
}

fn write_sheet(options: Options, exercises: [Exercise], source: Source) -> u8 {
  output = if options.text {
    position.write(exercises)
  } else {
    sheet.draw(exercises, source, options.only)
  }

  io.save_or_print(options.out?.path(), add => add(output)) catch e {
    return io.report(3, "cornered: couldn't write the sheet: {e}")
  }

  0
}
