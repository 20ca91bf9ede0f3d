// settle [LOG]
//
// Reads a physics engine's contact log, and reports what keeps its piles from coming to rest.
import cli
import io
import system
import ./log

// Traces what keeps waking a pile, from a physics engine's contact log.
data Options {
  file: cli.FileOrDash?,  // the log, or standard input if there's none
}

Options is cli.Cli { file as "LOG" }

const exit_bad_input: u8 = 2
const exit_output_lost: u8 = 3

fn report_error(exit_code: u8, message: Str) -> u8 {
  io.report(exit_code, "settle: {system.unquoted_line(message)}")
}

fn main() -> u8 {
  options = cli.read<Options>("settle") catch e { return cli.report(e) }
  var line_number = 0, event_count = 0
  io.reader_or_stdin(options.file?.path()).each_line(line => {
    line_number += 1
    if log.parse_line(line) is not none { event_count += 1 }
  }) catch e {
    return report_error(exit_bad_input, match e {
      log.Mistake(mistake) => "line {line_number}: {mistake.message}"
      io.Error(reason) => "{reason}"
    })
  }

  io.with_stdout(add => add("{event_count.with_noun("event")}\n")) catch e {
    return report_error(exit_output_lost, "the output is incomplete: {e}")
  }

  0
}
