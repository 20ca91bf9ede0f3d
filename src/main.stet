// settle [LOG]
//
// Reads a physics engine's contact log, and reports what keeps its piles from coming to rest.
import cli
import io
import system
import ./analysis { Analysis }
import ./log
import ./report

// Traces what keeps waking a pile, from a physics engine's contact log.
data Options {
  file: cli.FileOrDash?,  // the log, or standard input if there's none
}

Options is cli.Cli { file as "LOG" }

const exit_bad_input: u8 = 2
const exit_output_lost: u8 = 3

fn report_error(exit_code: u8, message: Str) -> u8 {
  io.report(exit_code, "settle: {system.unquoted_line(message)}")
}

fn main() -> u8 {
  options = cli.read<Options>("settle") catch e { return cli.report(e) }
  var analysis = Analysis(), line_number = 0
  io.reader_or_stdin(options.file?.path()).each_line(line => {
    line_number += 1
    if log.parse_line(line) is some(entry) { analysis.add(entry, line_number) }
  }) catch e {
    return report_error(exit_bad_input, match e {
      log.Mistake(mistake) => "line {line_number}: {mistake.message}"
      io.Error(reason) => "{reason}"
    })
  }

  analysis.finish()
  io.with_stdout(add => add(report.render(analysis))) catch e {
    return report_error(exit_output_lost, "the output is incomplete: {e}")
  }

  0
}
