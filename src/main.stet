// The command, which prints or saves a sheet of go problems.
import cli
import io
import system
import ./avoid { NoReplacement }
import ./compose { Effort, RanOut }
import ./exercise { Exercise }
import ./judge { Verdict }
import ./position { Position, WrongCharacter, WrongLineEnd }
import ./problem { MoveCount }
import ./recipe { ProblemCount, Recipe }
import ./repeats { repeats_any_by_rule }
import ./sheet
import ./source { Files, Source, check_of }
import ./stop { Stop }

// Makes an SVG sheet of beginners' go problems, with their answers.
data Options {
  count: ProblemCount?,  // how many problems to make, or else 6
  moves: MoveCount?,     // Black's moves in each problem, or else they rise from 2 to 4
  seed: Int?,            // the same seed gives the same problems, or else they're new
  from: cli.File?,       // take the problems from this file of positions
  report: Bool,          // just say what each of those positions is, or what's wrong with it
  avoid: cli.File?,      // set no problem that's in this file of positions
  check: Int?,           // stop if the problems have changed since a foot gave this number
  only: sheet.Part?,     // draw just this part of the sheet
  out: cli.File?,        // save the sheet here, or else print it
  text: Bool,            // give the problems as text, in place of SVG
}
  where from is none or seed is none and count is none and moves is none,
    "--from can't be used with --seed, --count or --moves",
    from is not none or not report, "--report needs --from",
    check is none or files_named(from, avoid).need_check(), "--check needs --from or --avoid",
    not report or avoid is none and check is none and only is none and out is none and not text,
    "--report takes no option but --from",
    not (text and only is not none), "--text can't be used with --only"

Options is cli.Cli { count as "-n --count", only as "--only", out as "-o --out" }

// Refuses any option that's given twice.
fn read_options() -> Options {
  options = cli.read<Options>("cornered", reject_repeats: true)

  // That only covers the options that take a value. No value that stands alone starts with --.
  words = Env.args()
  for word in words {
    if word.starts_with("--") and words.count(other => other == word) > 1 {
      fail cli.invalid("cornered", "{system.unquoted_line(word)} was given twice")
    }
  }

  options
}

// Draws a seed if none was given.
fn Options.recipe(self) -> Recipe {
  Recipe { seed: @seed else Random.below(1_000_000), count: @count else 6, moves: @moves }
}

fn files_named(from: cli.File?, avoid: cli.File?) -> Files {
  Files { from: from?.text(), avoid: avoid?.text() }
}

fn Options.files(self) -> Files { files_named(@from, @avoid) }

fn main() -> u8 {
  // The foot doesn't give the effort, so it has to be the same for every sheet.
  claim before Recipe.exercises(_, effort, _) { effort == compose.full_effort }

  run(compose.full_effort)
}

// Does what the command line asks, and returns the exit code.
fn run(effort: Effort) -> u8 {
  // Running out of problems is reported, and so is a fault.
  claim if compose.compose failed _ or avoid.replace_used failed _ { result == 1 }
  claim if avoid.without_used returned [] { result == 1 }
  claim if judge.exercises_if_faultless returned none { result == 4 }

  // Nothing is saved until every file that was read is known to be another one.
  claim before io.save_or_print(out, _) {
    if out is some(saved) {
      every io.read(input) returned _ { io.is_same_file(input, saved) returned false }
    }
  }

  // Only `write_output` gives a sheet, and only once there are problems for it.
  claim before io.save_or_print(_, _) {
    Recipe.exercises returned _ or judge.verdicts_on returned _
  }

  claim never uses files except [io.save_or_print, io.read, io.is_same_file]
  claim never uses files except [write_output, io.read, io.is_same_file]
  claim never uses Stdout except [io.save_or_print, print_report, cli.read, cli.report]

  options = read_options() catch e { return cli.report(e) }
  carry_out(options, effort) catch stop { return stop.report() }
  0
}

// The steps of a run, in order. The first that fails stops it.
fn carry_out(options: Options, effort: Effort) {
  claim if options.report { io.save_or_print never called }

  // The problems are chosen from those that the file was judged to hold, or else by the recipe.
  claim before judge.verdicts_on(positions) { position.read returned positions }
  claim before Recipe.exercises(_, _, used) { read_used returned used }
  claim before avoid.without_used(judged, used) {
    read_used returned used and any judge.verdicts_on returned verdicts {
      judge.exercises_if_faultless(verdicts) returned some(judged)
    }
  }

  // No problem that's drawn or given as text repeats one in the file to avoid.
  claim before write_output(_, exercises, _) {
    any read_used(given) returned used {
      given.avoid == options.avoid
        and every exercise in exercises { not repeats_any_by_rule(exercise, used) }
    }
  }

  // What's written is all that the recipe gave, or else just the file's unused problems.
  claim before write_output(_, exercises, _) {
    if options.from is none {
      Recipe.exercises returned exercises
    } else {
      avoid.without_used returned exercises and not exercises.is_empty()
    }
  }

  // What's written matches any `--check`.
  claim before write_output(given, exercises, _) {
    given == options and (options.check is none or options.check == check_of(exercises))
  }

  // The foot has the recipe that the problems on the sheet were made from, or else they're a
  // file's.
  claim before sheet.draw(drawn, foot, _) {
    if foot.recipe is some(recipe) {
      Recipe.exercises(recipe, _, _) returned drawn
    } else {
      any avoid.without_used(judged, _) returned left {
        left == drawn and judge.exercises_if_faultless returned some(judged)
      }
    }
  }

  verdicts = judge_from_file(options)
  if options.report {
    print_report(verdicts)
    return
  }

  judged = accept_from_file(options, verdicts)
  used = read_used(options)
  (exercises, source) = choose(options, judged, used, effort)
  if options.check is some(digits) and digits != check_of(exercises) { fail changed(source.files) }
  write_output(options, exercises, source)
}

// The verdicts on the positions in the `--from` file, if there is one.
fn judge_from_file(options: Options) -> List<Verdict> {
  file = options.from else return []
  positions = parse_positions(file.text(), read_unless_saved_over(file, options.out))
  if positions.is_empty() {
    fail Stop(:unusable, "cornered: {file.text()} has no position")
  }

  judge.verdicts_on(positions)
}

fn print_report(verdicts: [Verdict]) {
  io.with_stdout(add => {
    for index, verdict in verdicts { add("{verdict.line(index)}\n") }
  }) catch e {
    fail Stop(:not_written, "cornered: couldn't write the report: {e}")
  }

  if verdicts.any(verdict => verdict is :faulty(_)) { fail Stop { exit: :faulty } }
}

// The file's problems, unless it has faults, which are then listed.
fn accept_from_file(options: Options, verdicts: [Verdict]) -> List<Exercise> {
  print_faults(verdicts)

  // A file with a fault has no six digits, so it isn't the one that a foot was printed from.
  judge.exercises_if_faultless(verdicts)
    else fail if options.check is none { Stop { exit: :faulty } } else { changed(options.files()) }
}

// The problems in the file to avoid, if there is one.
fn read_used(options: Options) -> List<Exercise> {
  claim before read_unless_saved_over(given, _) { options.avoid == given }
  claim if options.avoid is none { succeeds and result.is_empty() }
  claim if succeeds and options.avoid is not none {
    any position.read returned positions {
      result.map(exercise => Position.of(exercise)) == positions
    }
  }

  file = options.avoid else return []
  positions = parse_positions(file.text(), read_unless_saved_over(file, options.out))
  verdicts = judge.separate_verdicts_on(positions)
  print_faults(verdicts)
  judge.exercises_if_faultless(verdicts)
    else fail Stop(:faulty, "cornered: those faults are in {file.text()}, the file to avoid")
}

// The sheet's problems, none of them used, and where they came from.
fn choose(
  options: Options,
  judged: [Exercise],
  used: [Exercise],
  effort: Effort,
) -> (List<Exercise>, Source) {
  files = options.files()
  if files.from is some(name) {
    left = avoid.without_used(judged, used)
    if left.is_empty() {
      fail Stop(:no_problems, "cornered: every problem in {name} has been used")
    }

    return (left, Source { files })
  }

  recipe = options.recipe()
  exercises = recipe.exercises(effort, used) catch e {
    fail Stop(:no_problems, match e {
      RanOut { made } => "cornered: ran out of new problems after {made}, so ask for fewer"
      NoReplacement { number } =>
        "cornered: problem {number} has been used, and no new one was found to replace it"
    })
  }

  (exercises, Source { recipe, files })
}

// Prints or saves the problems, as a sheet or as text.
fn write_output(options: Options, exercises: [Exercise], source: Source) {
  output = if options.text {
    position.write(exercises)
  } else {
    sheet.draw(exercises, source, options.only)
  }

  io.save_or_print(options.out?.path(), add => add(output)) catch e { fail not_written(e) }
}

// Reads a file, and refuses to go on if `out` would replace it.
fn read_unless_saved_over(file: cli.File, out: cli.File?) -> List<u8> {
  contents = io.read(file.path()) catch e { fail Stop(:unusable, "cornered: couldn't read {e}") }
  if out is some(saved) {
    is_same = io.is_same_file(file.path(), saved.path()) catch e { fail not_written(e) }
    if is_same {
      fail Stop(:unusable, "cornered: the sheet would replace the positions in {file.text()}")
    }
  }

  contents
}

fn parse_positions(name: Str, contents: [u8]) -> List<Position> {
  position.read(contents) catch e {
    fail Stop(:unusable, match e {
      WrongCharacter { line_number } =>
        "cornered: line {line_number} of {name} has a character other than X, O, T or a dot"
      WrongLineEnd { line_number } =>
        "cornered: line {line_number} of {name} has a line end that isn't a line feed or a return"
    })
  }
}

fn print_faults(verdicts: [Verdict]) {
  for index, verdict in verdicts {
    if verdict is :faulty(_) { io.print_error(verdict.line(index)) }
  }
}

fn changed(files: Files) -> Stop {
  var message: LogLine = "cornered: the problems in"
  for at, name in files.names() {
    message.add(if at == 0 { " {name}" } else { " or {name}" })
  }

  message.add(" have changed since that sheet was made")
  Stop(:changed, message)
}

fn not_written(error: io.Error) -> Stop {
  Stop(:not_written, "cornered: couldn't write the sheet: {error}")
}
