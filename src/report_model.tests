// What a report should say of the model's log, and a way to read a real report to compare with it.
import ./blame_model { Accepted, Blame }
import ./model { Model }

// Returns a section's lines, if it has any, with single spaces between their words.
pub fn section(report: Str, title: Str) -> List<Text> {
  rest = report.cut_text("\n\n{title}:\n").1 else return []
  rest.cut_text("\n\n").0.lines().map(line => line.words().list().join(" "))
}

// Gives each wake its own line, so "a woke b, c" becomes "a woke b" and "a woke c", and
// "a, b woke" becomes "a woke" and "b woke".
pub fn one_wake_each(lines: [Text]) -> List<Text> {
  lines.flat_map(line => {
    if line.strip_suffix(" woke") is some(rest) and rest.cut(':') is (place, some(names)) {
      return names.split(',').map(name => "{place}:{name} woke")
    }

    (start, some(names)) = line.cut_text(" woke ") else return [line]
    names.split(',').map(name => "{start} woke {name.trim()}")
  })
}

// Turns "frames 0-9, group 1, stopped: a" into "frames 0-9, stopped: a".
pub fn without_group(line: Str) -> Text {
  line.split(',').filter(part => not part.starts_with(" group ")).join(",")
}

pub fn summary(model: Model, event_count: Int) -> Text {
  fixed = model.bodies.count(body => body.is_fixed)
  "{event_count.with_noun("event")} in {span(0, model.frame)}, "
    + "with {(model.bodies.size - fixed).with_noun("moving object")} and {fixed} fixed."
}

pub fn chains(model: Model, wakes: [Accepted]) -> List<Text> {
  var lines = List<Text>()
  for blame in blames(wakes) {
    lines.push("frame {blame.frame}: {words(model, blame)}")
    for wake in wakes.filter(one => one.answer.blame == blame) {
      name = model.bodies[wake.answer.body].name
      link = wake.answer.by.map(by => "{model.bodies[by].name} woke {name}") else "{name} woke"
      lines.push("frame {wake.frame}, group {wake.group}: {link}")
    }
  }

  lines
}

pub fn rows(
  model: Model,
  wakes: [Accepted],
  repeat_chains: Int?,
  under_jitter: Bool,
) -> List<Text> {
  began = blames(wakes)
  listed = began.filter(blame => {
    own = began.filter(other => other.source == blame.source and other.why == blame.why)
    times = repeats(own, model.settle_frames)
    moves = blame.why is not :push and repeat_chains is some(enough) and times >= enough
    (blame.why.is_jitter or moves) == under_jitter
  })

  lines = listed.group_by(blame => (blame.source, blame.why)).map((_, own) => {
    count = wakes.count(wake => own.has(wake.answer.blame))
    total = "{count.with_noun("wake")} in {own.size.with_noun("chain")}"
    (count, "{words(model, own[0])} {total} {span(own[0].frame, own[own.size - 1].frame)}")
  })

  lines.sorted_by(line => -line.0).map(line => line.1)
}

// The first chain counts, and those that start within its settling time don't.
fn repeats(own: [Blame], settle_frames: Int) -> Int {
  first = own.first() else return 0
  1 + repeats(own.filter(blame => blame.frame > first.frame + settle_frames), settle_frames)
}

pub fn flicker(model: Model, wakes: [Accepted], min_changes: Int, max_gap: Int) -> List<Text> {
  runs = model.flicker(wakes, min_changes, max_gap).sorted_by(run => (-run.4, run.2))
  runs.map(((a, b, first, last, changes)) => {
    is_latest = not model.blinks.any(blink => (blink.a, blink.b) == (a, b) and blink.frame > last)
    can_go_on = is_latest and model.are_there(a, b) and model.frame <= last + max_gap
    state = if can_go_on { "still going" } else { "stopped" }
    names = "{model.bodies[a].name} and {model.bodies[b].name}"
    "{names} {changes} changes {span(first, last)} {state}"
  })
}

// Returns each group's names, since the model doesn't number its groups.
pub fn groups(model: Model) -> List<Text> {
  model.groups().map(members => members.map(i => model.bodies[i].name).join(", ")).sorted()
}

fn blames(wakes: [Accepted]) -> List<Blame> {
  var found = List<Blame>()
  for wake in wakes { found.push_unique(wake.answer.blame) }
  found.sorted_by(blame => blame.frame)
}

fn words(model: Model, blame: Blame) -> Text {
  "{model.bodies[blame.source].name} {blame.why.words}"
}

fn span(first: Int, last: Int) -> Text {
  if last > first { "frames {first}-{last}" } else { "frame {last}" }
}
