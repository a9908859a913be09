// How a run ends if it can't do what was asked.
import io

pub table Exit | code: u8 {
  no_problems  | 1
  unusable     | 2
  not_written  | 3
  faulty       | 4
  changed      | 4
}

// There's no message if the faults that were listed say it all.
pub data Stop { exit: Exit, message: LogLine? = none }

pub fn Stop.new(exit: Exit, take message: LogLine) -> Stop { Stop { exit, message } }

// Tells the user, and returns the exit code.
pub fn Stop.report(self) -> u8 {
  if @message is some(message) { io.report(@exit.code, message) } else { @exit.code }
}
