import server/scenarios
import ./helpers { analyze }
import ./main { report_of }
import ./random_log { Style }
import ./report_model

expect render(analyze("# nothing")).text == "There are no events.\n"

test "the summary, and the lines that were ignored" {
  expect render(analyze("3 fixed f; 4 end a f; 5 wake f; 9 end a f")).text == """
    4 events in frames 3-9, with 1 moving object and 1 fixed.
    No jitter, flicker or stale contacts.

    Ignored lines:
      end of a contact that hadn't begun  2 times  first on line 2
      sleep or wake of fixed scenery      1 time   first on line 3

    """
}

test "a tick is an event that only says its frame was reached" {
  expect render(analyze("2 tick; 3 sleep a; 3 tick; 9 tick; 9 tick")).text == """
    5 events in frames 2-9, with 1 moving object and 0 fixed.
    No jitter, flicker or stale contacts.

    """
  expect analyze("5 tick; 4 tick") fails :frame_goes_back
}

test "merges, splits and the groups at the end" {
  analysis = analyze("0 moving a; 0 begin b c; 1 begin a b; 1 begin c d; 2 end c d; 3 remove b")
  expect render(analysis, shows_groups: true).text == """
    6 events in frames 0-3, with 4 moving objects and 0 fixed.

    Contacts that outlived their objects:
      b and a  began in frame 1  b removed in frame 3  never ended
      b and c  began in frame 0  b removed in frame 3  never ended

    Merges and splits:
      frame 0: group 3 (1 object) joined group 2 (1 object) when b and c touched
      frame 1: group 1 (1 object) joined group 2 (2 objects) when a and b touched
      frame 1: group 4 (1 object) joined group 2 (3 objects) when c and d touched
      frame 2: group 5 (1 object) left group 2 (3 objects) when c and d parted
      frame 3: group 6 (1 object) left group 2 (1 object) when b was removed

    Groups at the end of frame 3:
      group 2: c
      group 5: d
      group 6: a

    """
}

test "flicker has stopped once either object is removed" {
  blinks = List.filled_by(5, i => "{i} begin a b; {i} end a b").join(";")
  expect render(analyze("{blinks}; 5 remove z")).text.contains("frames 0-4  still going")
  expect render(analyze("{blinks}; 5 remove {each("a", "b")}")).text.contains("frames 0-4  stopped")
}

test "jitter is ranked apart from pushes, and each chain is listed" {
  analysis = analyze(
    "0 begin keg a; 0 begin keg b; 1 sleep a; 1 sleep b; 2 wake z; "
      + "5 wake a; 5 wake b; 6 sleep a; 7 wake a; 8 sleep a; 9 push keg; 10 wake a"
  )
  expect render(analysis).text == """
    12 events in frames 0-10, with 4 moving objects and 0 fixed.

    Jitter:
      keg stayed awake  3 wakes in 2 chains  frames 5-7
      z woke by itself  1 wake in 1 chain    frame 2

    Other wakes:
      keg was pushed  1 wake in 1 chain  frame 9

    Chains of waking:
      frame 2: z woke by itself
        frame 2, group 4: z woke
      frame 5: keg stayed awake
        frame 5, group 1: keg woke a, b
      frame 7: keg stayed awake
        frame 7, group 1: keg woke a
      frame 9: keg was pushed
        frame 10, group 1: keg woke a

    """
}

test "a pile that sleeps too late is listed, with its busiest contact" with scenarios {
  lines = "0 fixed floor; 0 begin keg floor; 0 begin crate floor; 0 begin crate barrel; "
    + "0 begin barrel floor; 100 end barrel floor; 101 begin barrel floor; "
    + "250 end crate floor; 251 begin crate floor; 400 end barrel floor; "
    + "401 begin barrel floor; 600 sleep keg; 601 sleep barrel; 601 sleep crate"
  expect report_of(lines, exit_code: 1) == """
    14 events in frames 0-601, with 3 moving objects and 1 fixed.

    Piles that stayed awake:
      frames 0-601, group 2, stopped: crate, barrel
        busiest contact: floor and barrel, 4 changes

    """
}

test "a pile that stayed awake comes between jitter and flicker" with scenarios {
  lines = "0 fixed floor; 0 begin crate floor; 0 begin crate jar; 0 begin crate barrel; "
    + "0 begin barrel floor; 5 sleep crate; 5 sleep jar; 20 wake crate; 70 end barrel floor; "
    + "80 begin barrel floor; 90 end barrel floor; 100 begin barrel floor"
  options = "--awake-frames 50 --settle-frames 10 --flicker-changes 4"
  expect report_of(lines, exit_code: 1, options: options) == """
    12 events in frames 0-100, with 3 moving objects and 1 fixed.

    Jitter:
      barrel stayed awake  1 wake in 1 chain  frame 20

    Piles that stayed awake:
      frames 0-100, group 1, still going: barrel, crate
        busiest contact: floor and barrel, 4 changes

    Flickering contacts:
      floor and barrel  4 changes  frames 70-100  still going

    Chains of waking:
      frame 20: barrel stayed awake
        frame 20, group 1: barrel woke crate

    """
}

fn awake_piles(lines: Str) -> List<Text> {
  report_model.section(render(analyze("0 fixed floor; {lines}")).text, "Piles that stayed awake")
}

test "piles go by length, then by start, and then by their first objects" {
  lines = "0 begin a z; 0 begin b floor; 0 begin c floor; 0 begin d floor; 1 wake a; 5 wake b; "
    + "700 sleep c; 700 push a; 705 sleep b; 800 tick"
  expect awake_piles(lines) == [
    "frames 0-800, group 5, still going: d",
    "frames 0-700, group 1, stopped: z, a",
    "frames 0-700, group 4, stopped: c",
    "frames 5-705, group 3, stopped: b",
  ]
}

test "in the last frame, a stopped spell has its group from before the splits" {
  expect awake_piles("0 begin a b; 0 begin b c; 0 begin c d; 700 end a b; 700 end c d; 700 sleep a")
    == [
      "frames 0-700, group 1, stopped: a",
      "frames 0-700, group 1, still going: b, c",
      "frames 0-700, group 6, still going: d",
    ]
}

test "a reused name comes later in log order" {
  expect awake_piles("0 remove a; 0 moving b; 0 moving a; 0 begin a b; 700 tick")
    == ["frames 0-700, group 2, still going: b, a"]
}

fn busiest_contacts(lines: Str) -> List<Text> {
  awake_piles(lines)
    .filter_map(line => line.strip_prefix("busiest contact: ").map(rest => "{rest}"))
}

test "the busiest contact counts a spell's last frame, and nothing up to its first" {
  start =
    "0 begin a floor; 1 end a floor; 2 begin a floor; 3 end a floor; 3 wake a; 9 begin a floor"
  expect busiest_contacts("{start}; 700 sleep a") == []
  expect busiest_contacts("{start}; 700 sleep a; 700 end a floor") == ["floor and a, 2 changes"]
  expect busiest_contacts("{start}; 10 end a floor; 10 push a; 700 tick") == []
}

test "a contact's changes aren't added up over two spells, and ties go by log order" {
  lines = "0 begin a b; 0 begin b c; 0 begin c a; 5 end c b; 6 begin c b; 7 end c a; 8 begin c a"
  expect busiest_contacts("{lines}; 700 tick") == ["a and c, 2 changes"]
  expect busiest_contacts("{lines}; 9 end b a; 9 begin b a; 700 tick") == ["a and b, 2 changes"]
}

test "an end that's logged after its object's removal doesn't count toward the busiest contact" {
  start = "0 begin a b; 5 end a b; 6 begin a b"
  removal = "700 remove {each("a", "b")}"
  expect busiest_contacts("{start}; 700 end a b; {removal}") == ["a and b, 3 changes"]
  expect busiest_contacts("{start}; {removal}; 700 end a b") == ["a and b, 2 changes"]
}

test "--repeat-chains only moves rows, and leaves the rest of a random log's report" (seed: u32) {
  sample = random_log.generate(seed, each(Style.all))
  analysis = sample.analyze()
  plain = render(analysis, shows_groups: true).text
  moved = render(analysis, shows_groups: true, repeat_chains: 2).text
  expect all_rows(moved) == all_rows(plain)
  expect other_sections(moved) == other_sections(plain)
  expect not report_model.section(moved, "Jitter").any(row => row.contains("pushed"))
}

test "the random logs have repeated hits and repeated pushes" {
  found = List.filled_by(30, seed => random_log.generate(u32(seed), :busy)).flat_map(sample => {
    analysis = sample.analyze()
    chains.rows(chains.of(analysis.tracer.wakes), sample.thresholds.settle_frames)
  })

  cause = each(Cause.impact, Cause.push)
  expect found.count(row => row.cause == cause and row.occasions.size >= 2) >= 3
}

fn all_rows(report: Str) -> List<Text> {
  (report_model.section(report, "Jitter") + report_model.section(report, "Other wakes")).sorted()
}

fn other_sections(report: Str) -> List<Text> {
  sections = report.split_text("\n\n").map(one => "{one.trim_end()}")
  sections[1..].filter(
    one => not one.starts_with("Jitter:") and not one.starts_with("Other wakes:")
  )
}
