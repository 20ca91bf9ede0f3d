// These tests run the real main on a simulated machine.
import server/scenarios { CommandResult, run_command, start_command }

fn with_tool(scene: fn()) {
  scenarios.run(main, autostart: false, files: [("calm.log", "0 begin a b\n9 sleep a\n")], scene)
}

test "the log comes from a file or from standard input" with scenarios {
  with_tool(() => {
    from_file = run_command("calm.log")
    expect from_file.exit_code == 0 and from_file.stdout.starts_with("2 events")
    expect run_command("", input: "0 begin a b\r\n9 sleep a") == from_file
    expect run_command("-", input: "# calm\n0 begin a b\n\n9 sleep a\n") == from_file
  })
}

test "a log that can't be used gives a reason and no report" with scenarios {
  with_tool(() => {
    expect run_command("x")
      == CommandResult { exit_code: 2, stderr: "settle: \"x\": no such file or folder\n" }
    expect run_command("", input: "# one\n2 wake a\n3 begin a\n")
      == CommandResult { exit_code: 2, stderr: "settle: line 3: this event takes two names\n" }
  })
}

test "a reader that goes away ends the tool with 141" with scenarios {
  with_tool(() => {
    process = start_command("calm.log")
    process.close_output()
    expect process.wait_for_exit(1m) == 141
  })
}

test "--until shows the groups of any frame, and reads no further than it must" with scenarios {
  input = "0 begin a b\n9 end a b\n10 wake a\n11 beg"
  with_tool(() => {
    expect run_command("--groups --until 8", input: input).stdout
      .ends_with("end of frame 8:\n  group 1: a, b\n")
    expect run_command("--groups --until 9", input: input).stdout
      .ends_with("end of frame 9:\n  group 1: b\n  group 3: a\n")
  })
}

test "a contact that outlives its object is a problem" with scenarios {
  stdout = """
    2 events in frames 1-5, with 2 moving objects and 0 fixed.

    Contacts that outlived their objects:
      b and a  began in frame 1  b removed in frame 5  never ended

    """
  with_tool(() => {
    expect run_command("", input: "1 begin a b\n5 remove b")
      == CommandResult { exit_code: 1, stdout }
  })
}

test "the thresholds are options" with scenarios {
  input = "0 push a\n50 begin a b\n90 end a b\n99 begin a b\n"
  stdout = """
    4 events in frames 0-99, with 2 moving objects and 0 fixed.

    Flickering contacts:
      a and b  3 changes  frames 50-99  still going

    """
  with_tool(() => {
    expect run_command("--settle-frames 49 --flicker-changes 3 --flicker-gap 40", input: input)
      == CommandResult { exit_code: 1, stdout }
    expect run_command("--flicker-changes 3 --flicker-gap 40", input: input).exit_code == 0
    expect run_command("--settle-frames 49 --flicker-gap 40", input: input).exit_code == 0
    expect run_command("--settle-frames 49 --flicker-changes 3", input: input).exit_code == 0
    expect run_command("--flicker-changes 2", input: input).exit_code == 2
  })
}

const cellar_log: Str = embed "../examples/cellar.log"
const cellar_report: Str = embed "../examples/cellar.txt"

test "the example" with scenarios {
  with_tool(() => {
    expect run_command("", input: cellar_log)
      == CommandResult { exit_code: 1, stdout: cellar_report }
  })
}

test "a damaged log is reported on or refused, and never crashes the tool" (
  position: u16,
  new_byte: u8?,
) with scenarios {
  var input = copy cellar_log.bytes
  index = Int(position) % input.size
  if new_byte is some(byte) { input[index] = byte } else { input.truncate(index) }
  with_tool(() => {
    scenarios.write_file("damaged.log", input)
    run = run_command("--groups damaged.log")
    if run.exit_code == 2 {
      expect run.stdout == "" and run.stderr.starts_with("settle: line ")
    } else {
      expect run.exit_code <= 1 and run.stdout != "" and run.stderr == ""
    }
  })
}
