// Tests the command itself, by running the real main on a simulated machine. Each rule's reports
// are beside that rule's other tests, which call `report_of`.
import server/scenarios { CommandResult, run_command, start_command }

pub fn with_tool(scene: fn()) {
  scenarios.run(main, autostart: false, files: [("calm.log", "0 begin a b\n9 sleep a\n")], scene)
}

// Runs the tool on a log whose lines are separated by semicolons, and returns its report. It has to
// exit with this code, and print no error.
pub fn report_of(lines: Str, exit_code: Int, options: Str = "") -> Text {
  var report = ""
  with_tool(() => {
    run = run_command(options, input: lines.replace(";", "\n"))
    expect run.exit_code == exit_code and run.stderr == ""
    report = run.stdout
  })

  report
}

test "the log comes from a file or from standard input" with scenarios {
  with_tool(() => {
    from_file = run_command("calm.log")
    expect from_file.exit_code == 0 and from_file.stdout.starts_with("2 events")
    expect run_command("", input: "0 begin a b\r\n9 sleep a") == from_file
    expect run_command("-", input: "# calm\n0 begin a b\n\n9 sleep a\n") == from_file
  })
}

test "a file may have comments, blank lines, tabs and CR LF" with scenarios {
  text = "# a drop\r\n0 sleep crate\r\n\r\n5\twake\tball\r\n5 wake crate\r\n"
    + "5 begin ball crate\r\n5 moving ball\r\n"
  stdout = """
    5 events in frames 0-5, with 2 moving objects and 0 fixed.
    No jitter, flicker or stale contacts.

    Other wakes:
      ball was added  2 wakes in 1 chain  frame 5

    Chains of waking:
      frame 5: ball was added
        frame 5, group 1: ball woke
        frame 5, group 1: ball woke crate

    """
  with_tool(() => {
    scenarios.write_file("drop.log", text)
    expect run_command("drop.log") == CommandResult { exit_code: 0, stdout }
  })
}

test "a log that can't be used gives a reason and no report" with scenarios {
  with_tool(() => {
    expect run_command("x")
      == CommandResult { exit_code: 2, stderr: "settle: \"x\": no such file or folder\n" }
    expect run_command("", input: "# one\n2 wake a\n3 begin a\n")
      == CommandResult { exit_code: 2, stderr: "settle: line 3: this event takes two names\n" }
  })
}

test "a frame that goes back refuses the log, and comments count as lines" with scenarios {
  input = "# frames never go down\n0 sleep crate\n9 wake crate\n8 sleep crate\n"
  stderr = "settle: line 4: the frame number is lower than the one before it\n"
  with_tool(() => {
    expect run_command("", input: input) == CommandResult { exit_code: 2, stderr }
  })
}

const no_events = CommandResult { exit_code: 2, stderr: "settle: the log has no events\n" }

test "a log that's empty, or reads as one comment, is refused" with scenarios {
  with_tool(() => {
    expect run_command("--until 100", input: "") == no_events
    expect run_command("", input: "# log\r0 sleep a\r5 wake a\r") == no_events
  })
}

table Filler | text: Str {
  empty      | "\n"
  spaces     | " \t\r\n"
  lone_cr    | "\r"
  comment    | " # 0 tick\n"
  cr_comment | "#\r0 tick\r"
}

table Flag | words: Str {
  groups   | "--groups"
  until    | "--until 4"
  repeat   | "--repeat-chains 2"
  settle   | "--settle-frames 0"
  dash     | "-"
}

test "whatever the options, a log needs an event, and a tick will do" (
  fillers: List<Filler>,
  flags: List<Flag>,
) with scenarios {
  input = fillers.map(filler => filler.text).join("")
  options = Flag.all.filter(flag => flags.has(flag)).map(flag => flag.words).join(" ")
  with_tool(() => {
    expect run_command(options, input: input) == no_events
    expect run_command(options, input: "{input}\n{each(0, 5)} tick").exit_code == 0
  })
}

test "a reader that goes away ends the tool with 141" with scenarios {
  with_tool(() => {
    process = start_command("calm.log")
    process.close_output()
    expect process.wait_for_exit(1m) == 141
  })
}

test "--until shows the groups of any frame, and reads no further than it must" with scenarios {
  input = "0 begin a b\n9 end a b\n10 wake a\n11 beg"
  with_tool(() => {
    expect run_command("--groups --until 8", input: input).stdout
      .ends_with("end of frame 8:\n  group 1: a, b\n")
    expect run_command("--groups --until 9", input: input).stdout
      .ends_with("end of frame 9:\n  group 1: b\n  group 3: a\n")
  })
}

test "--until stops at the log's own ends" with scenarios {
  input = "5 wake a\n9 sleep a\n"
  with_tool(() => {
    expect run_command("--until 4", input: input)
      == CommandResult { exit_code: 0, stdout: "There are no events.\n" }
    expect run_command("--until {each(9, 10, Int.max_value())}", input: input)
      == run_command("", input: input)
  })
}

test "the thresholds are options" with scenarios {
  input = "0 push a\n50 begin a b\n90 end a b\n99 begin a b\n"
  stdout = """
    4 events in frames 0-99, with 2 moving objects and 0 fixed.

    Flickering contacts:
      a and b  3 changes  frames 50-99  still going

    """
  with_tool(() => {
    expect run_command("--settle-frames 49 --flicker-changes 3 --flicker-gap 40", input: input)
      == CommandResult { exit_code: 1, stdout }
    expect run_command("--flicker-changes 3 --flicker-gap 40", input: input).exit_code == 0
    expect run_command("--settle-frames 49 --flicker-gap 40", input: input).exit_code == 0
    expect run_command("--settle-frames 49 --flicker-changes 3", input: input).exit_code == 0
    expect run_command("--flicker-changes 2", input: input).exit_code == 2
  })
}

test "--repeat-chains takes a number that's at least 2" with scenarios {
  input = "0 fixed floor\n0 begin barrel floor\n0 begin crate floor\n30 sleep crate"
  with_tool(() => {
    run = run_command("--repeat-chains {each("1", "0", "-2", "2.5", "many", "")}", input: input)
    expect run.exit_code == 2 and run.stdout == "" and run.stderr.contains("repeat-chains")
    expect run_command("--help").stdout.contains("--repeat-chains N")
  })
}

const cellar_log: Str = embed "../examples/cellar.log"
const cellar_report: Str = embed "../examples/cellar.txt"

test "the example" with scenarios { expect report_of(cellar_log, exit_code: 1) == cellar_report }

test "a damaged log is reported on or refused, and never crashes the tool" (
  position: u16,
  new_byte: u8?,
) with scenarios {
  var input = copy cellar_log.bytes
  index = Int(position) % input.size
  if new_byte is some(byte) { input[index] = byte } else { input.truncate(index) }
  with_tool(() => {
    scenarios.write_file("damaged.log", input)
    run = run_command("--groups damaged.log")
    if input.split('\n').all(line => line.trim().is_empty() or line.trim().starts_with("#")) {
      expect run == no_events
    } else if run.exit_code == 2 {
      expect run.stdout == "" and run.stderr.starts_with("settle: line ")
    } else {
      expect run.exit_code <= 1 and run.stdout != "" and run.stderr == ""
    }
  })
}
