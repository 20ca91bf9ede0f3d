// Makes up logs, with thresholds that are small enough for a short log to cross.
import random
import ./analysis { Analysis, Thresholds }
import ./helpers
import ./model { Line, Verb }

// A busy log changes everything all the time. In a resting one, contacts last and objects mostly
// sleep and wake, so a chain can run its whole course. In a trembling one, piles merge and split
// but are seldom disturbed, so spells get long.
pub type Style = busy | resting | trembling

pub data Sample { thresholds: Thresholds, frames: Map<Int, List<Line>> }

const names: List<Text> = ["floor", "a", "b", "c", "d", "e", "f", "g"]

pub fn generate(seed: u32, style: Style) -> Sample {
  var rng = random.new(seed), frames = Map<Int, List<Line>>(), frame = 0
  name_count = 3 + rng.below(names.size - 2)
  if style is :trembling { return trembling_log(edit rng, name_count) }
  frames[0] = [Line { verb: :fixed, first: "floor", second: "" }]
  if style is :resting {
    for at in 1..name_count {
      frames[0].push(Line { verb: :begin, first: names[at], second: names[at - 1] })
      frames[0].push(Line { verb: :sleep, first: names[at], second: "" })
    }
  }

  (frame_count, max_lines) = if style is :busy { (20, 12) } else { (40, 4) }
  for _ in 0..frame_count {
    frame += 1 + rng.below(3)
    frames[frame] =
      List.filled_by(1 + rng.below(max_lines), _ => random_line(edit rng, style, name_count))
    if rng.below(8) == 0 { frames[frame].extend(replacement(edit rng, name_count)) }
    if rng.below(20) == 0 {
      frames[frame].extend(newcomer("new{frame}", edit rng, name_count))
    }

    if rng.below(30) == 0 {
      frames[frame].extend(door("door{frame}", edit rng, name_count))
    }

    if rng.below(20) == 0 { frames[frame].extend(departure(edit rng, name_count)) }
    if style is :busy and rng.below(3) == 0 { frames[frame].extend(rattle(edit rng)) }
  }

  Sample { thresholds: random_thresholds(edit rng), frames }
}

fn trembling_log(edit rng: random.Rng, name_count: Int) -> Sample {
  var frames = Map<Int, List<Line>>(), frame = 0
  frames[0] = [Line { verb: :fixed, first: "floor", second: "" }]
  verbs: List<Verb> = [:begin, :begin, :end, :end, :end, :tick]
  for _ in 0..30 {
    frame += 1 + rng.below(5)
    frames[frame] = List.filled_by(1 + rng.below(6), _ => {
      line = random_line(edit rng, :busy, name_count)
      if rng.below(3) == 0 { line } else { Line { ..line, verb: verbs[rng.below(verbs.size)] } }
    })

    if rng.below(40) == 0 {
      frames[frame].extend(door("door{frame}", edit rng, name_count))
    }
  }

  Sample { thresholds: random_thresholds(edit rng), frames }
}

fn random_thresholds(edit rng: random.Rng) -> Thresholds {
  settle_frames = [0, 2, 4, 4, 9, 20][rng.below(6)]
  awake_frames = [0, 3, 6, 12, 600][rng.below(5)]
  Thresholds { settle_frames, flicker_changes: 3, flicker_gap: 6, awake_frames }
}

fn random_line(edit rng: random.Rng, style: Style, name_count: Int) -> Line {
  first = rng.below(name_count)
  second = (first + 1 + rng.below(name_count - 1)) % name_count
  only_sleeps_or_wakes = style is :resting and rng.below(3) > 0
  verb: Verb = match rng.below(if only_sleeps_or_wakes { 10 } else { 32 }) {
    0..=4 => :sleep
    5..=9 => :wake
    10..=17 => :begin
    18..=24 => :end
    25..=26 => if style is :busy { :end } else { :push }
    27 => :push
    28 => :remove
    else => if first == 0 { :fixed } else { :moving }
  }

  Line { verb, first: names[first], second: names[second] }
}

// Puts a new object in place of an old one, and wakes it or its neighbor. Random lines alone would
// seldom do that.
fn replacement(edit rng: random.Rng, name_count: Int) -> List<Line> {
  at = 1 + rng.below(name_count - 1)
  verbs: List<Verb> = [:end, :remove, :moving, :begin]
  verbs.map(verb => Line { verb, first: names[at], second: names[at - 1] })
    + [Line { verb: :wake, first: names[at - rng.below(2)], second: "" }]
}

// Wakes an object as it's removed, and puts a new one in its place.
fn departure(edit rng: random.Rng, name_count: Int) -> List<Line> {
  at = 1 + rng.below(name_count - 1)
  verbs: List<Verb> = [:wake, :end, :remove, :moving, :begin]
  verbs.map(verb => Line { verb, first: names[at], second: names[at - 1] })
}

// Ends and begins one of two contacts. Random lines alone seldom make flicker that has no excuse.
fn rattle(edit rng: random.Rng) -> List<Line> {
  at = 1 + rng.below(2)
  verbs: List<Verb> = [:end, :begin]
  verbs.map(verb => Line { verb, first: names[at], second: names[at - 1] })
}

// Drops an object with an unused name on another, and wakes both.
fn newcomer(name: Str, edit rng: random.Rng, name_count: Int) -> List<Line> {
  other = names[rng.below(name_count)]
  verbs: List<Verb> = [:moving, :begin, :wake]
  verbs.map(verb => Line { verb, first: name, second: other })
    + [Line { verb: :wake, first: other, second: "" }]
}

// Pushes new scenery against two objects, which may be in different piles or be the floor.
fn door(name: Str, edit rng: random.Rng, name_count: Int) -> List<Line> {
  (one, other) = (names[rng.below(name_count)], names[rng.below(name_count)])
  verbs: List<Verb> = [:fixed, :push, :begin]
  verbs.map(verb => Line { verb, first: name, second: one })
    + [Line { verb: :begin, first: other, second: name }]
}

// Moves each wake to the start of its frame, unless that would change what it means: after a sleep
// of the object in that frame, or once its name may have been reused.
pub fn Sample.with_wakes_first(self) -> Sample {
  var frames = Map<Int, List<Line>>(), removed = Set<Text>()
  for frame, lines in @frames {
    var wakes = List<Line>(), rest = List<Line>()
    for line in lines {
      if line.verb is :remove { removed.add(line.first) }
      has_slept = rest.any(earlier => earlier.verb is :sleep and earlier.first == line.first)
      can_move = line.verb is :wake and not has_slept and not removed.has(line.first)
      if can_move { wakes.push(line) } else { rest.push(line) }
    }

    frames[frame] = wakes + rest
  }

  Sample { ..self, frames }
}

// Analyzes the log with its own thresholds: all of it, or up to the end of a frame.
pub fn Sample.analyze(self, until: Int = Int.max_value()) -> Analysis {
  helpers.analyze(@text_until(until), @thresholds)
}

// Returns the lines up to the end of a frame, separated by semicolons.
pub fn Sample.text_until(self, last_frame: Int) -> Text {
  var text = ""
  for frame, lines in @frames {
    if frame > last_frame { break }
    for line in lines {
      first = if line.verb is :tick { "" } else { line.first }
      second = if line.verb is :begin | :end { line.second } else { "" }
      text += "{frame} {line.verb.name} {first} {second};"
    }
  }

  text
}
