// settle [OPTIONS] [LOG]
//
// Reads a physics engine's contact log, and reports what keeps its piles from coming to rest.
import cli
import io
import system
import ./analysis { Analysis, Thresholds, defaults }
import ./chains { MinChains }
import ./flicker { MinChanges }
import ./log { Frame, FrameCount, Mistake }
import ./report { Report }

// Traces what keeps waking a pile, from a physics engine's contact log.
data Options {
  file: cli.FileOrDash?,  // the log, or standard input if there's none
  groups: Bool,  // also list each merge and split, and the groups at the end
  until: Frame?,  // stop at the end of this frame
  settle_frames: FrameCount = defaults.settle_frames,  // frames that a push or a knock lasts
  flicker_changes: MinChanges = defaults.flicker_changes,  // begins and ends that make flicker
  flicker_gap: FrameCount = defaults.flicker_gap,  // most frames between two of those
  awake_frames: FrameCount = defaults.awake_frames,  // frames that a pile left alone may be awake
  repeat_chains: MinChains?,  // chains, over --settle-frames apart, that make hits jitter
}

Options is cli.Cli { file as "LOG", until as "--until FRAME" }

const exit_problems_found: u8 = 1
const exit_bad_input: u8 = 2
const exit_output_lost: u8 = 3

fn report_error(exit_code: u8, message: Str) -> u8 {
  io.report(exit_code, "settle: {system.unquoted_line(message)}")
}

// Ends the reading early, at the first event after the last frame that was asked for.
data ReachedLastFrame { frame: Frame }

data BadLine { number: Int, mistake: Mistake }

// A game that crashed at once mustn't pass for one that was calm.
data NoEvents {}

fn read_log(options: Options) -> Analysis {
  // Only --until can leave a report with no events in it.
  claim if succeeds { result.first_frame is not none or options.until is not none }

  Options { settle_frames, flicker_changes, flicker_gap, awake_frames, .. } = options
  var analysis = Analysis(Thresholds { settle_frames, flicker_changes, flicker_gap, awake_frames })
  var line_number = 0, has_events = false
  io.reader_or_stdin(options.file?.path()).each_line(line => {
    line_number += 1
    entry = log.parse_line(line) else return
    has_events = true
    if options.until is some(frame) and entry.frame > frame { fail ReachedLastFrame { frame } }
    analysis.add(entry, line_number)
  }) catch e {
    match e {
      ReachedLastFrame(last) => analysis.advance_to(last.frame)
      Mistake(mistake) => fail BadLine { number: line_number, mistake }
      io.Error(error) => fail error
    }
  }

  if not has_events { fail NoEvents {} }
  analysis.finish()
  analysis
}

fn main() -> u8 {
  // Once the report is out, the exit code is 1 for jitter, flicker, a stale contact or a pile that
  // stayed awake, and else 0.
  claim not (io.with_stdout returned _) or any read_log(given) returned found {
    is_calm = not found.has_jitter(given.repeat_chains)
      and found.flicker.runs().is_empty()
      and found.scene.stale.list().is_empty()
      and found.listed_spells().is_empty()
    result == if is_calm { 0 } else { 1 }
  }

  options = cli.read<Options>("settle") catch e { return cli.report(e) }
  analysis = read_log(options) catch e {
    return report_error(exit_bad_input, match e {
      BadLine(line) => "line {line.number}: {line.mistake.message}"
      NoEvents(_) => "the log has no events"
      io.Error(error) => "{error}"
    })
  }

  Report { text, has_problems } =
    report.render(analysis, shows_groups: options.groups, repeat_chains: options.repeat_chains)
  io.with_stdout(add => add(text)) catch e {
    return report_error(exit_output_lost, "the output is incomplete: {e}")
  }

  if has_problems { exit_problems_found } else { 0 }
}
