// Runs the real command on a simulated machine, for the tests in command/.
import server/scenarios { CommandResult, read_file, run_command, write_file }
import ./samples

pub type FewProblems = Int where 1 <= it <= 3

pub fn with_tool(scene: fn()) { scenarios.run(main, autostart: false, scene) }

fn short_search_main() -> u8 { run(samples.short_search) }

pub fn with_short_search(scene: fn()) { scenarios.run(short_search_main, autostart: false, scene) }

// The real search would take too long to run out, so this one gives up after a few hundred corners.
fn impatient_main() -> u8 { run(Effort { corners_per_batch: 200, max_batches: 2 }) }

pub fn with_impatient_search(scene: fn()) { scenarios.run(impatient_main, autostart: false, scene) }

// Expects that these commands neither make new.svg nor change old.svg.
pub fn expect_nothing_saved(commands: fn()) {
  write_file("old.svg", "last week's sheet")
  commands()
  expect read_file("new.svg") is none and read_file("old.svg") == "last week's sheet"
}

const outputs = [
  "",
  "--text",
  "--only problems",
  "--only answers",
  "--only answers -o new.svg",
  "-o new.svg",
  "-o old.svg",
]

// Expects this failure whatever was to be printed or saved, and that none of it is.
pub fn expect_refusal(arguments: Str, exit_code: u8, stderr: Str) {
  expect_nothing_saved(() => {
    for output in outputs {
      expect run_command("{arguments} {output}") == CommandResult { exit_code, stderr }
    }
  })
}
