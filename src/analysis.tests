// Plays random logs through the program and through the model, and compares them after each frame.
import random
import ./helpers { analyze }
import ./model { Line, Model, Verb }
import ./report
import ./wakes { Wake }

const thresholds = Thresholds { settle_frames: 4, flicker_changes: 3, flicker_gap: 6 }
const names: List<Text> = ["floor", "a", "b", "c", "d", "e", "f", "g"]

fn random_line(edit rng: random.Rng, name_count: Int) -> Line {
  first = rng.below(name_count)
  second = (first + 1 + rng.below(name_count - 1)) % name_count
  verb: Verb = match rng.below(32) {
    0..=7 => :begin
    8..=16 => :end
    17..=21 => :sleep
    22..=26 => :wake
    27 => :push
    28 => :remove
    else => if first == 0 { :fixed } else { :moving }
  }

  Line { verb, first: names[first], second: names[second] }
}

fn line_text(frame: Int, line: Line) -> Text {
  "{frame} {line.verb.name} {line.first} {if line.verb is :begin | :end { line.second } else { "" }};"
}

test "every frame of a random log agrees with the model" (seed: u32) {
  var rng = random.new(seed), model = Model { settle_frames: thresholds.settle_frames }
  name_count = 3 + rng.below(names.size - 2)
  model.play_frame(0, [Line { verb: :fixed, first: "floor", second: "" }])
  var text = "0 fixed floor;"
  for _ in 0..20 {
    frame = model.frame + 1 + rng.below(3)
    lines = List.filled_by(1 + rng.below(12), _ => random_line(edit rng, name_count))
    for line in lines { text += line_text(frame, line) }
    model.play_frame(frame, lines)

    analysis = analyze(text, thresholds)
    expect_same_groups_and_pushes(analysis, model)
    expect_same_contact_problems(analysis, model)
    expect_sound_wakes(analysis.tracer.wakes.filter(wake => wake.frame == frame), model)
  }

  expect report.render(analyze(text, thresholds), shows_groups: true).ends_with("\n")
}

fn expect_same_groups_and_pushes(analysis: Analysis, model: Model) {
  groups = analysis.scene.groups.members.map((_, ids) => ids.map(id => Int(id)).sorted())
  expect groups.sorted() == model.groups()
  for id, _ in analysis.scene.groups.group_of {
    if analysis.scene.is_asleep(id) { continue }  // The model forgets these a frame later.
    (push, shove) = (analysis.pushes.moving(id, model.frame), model.shove(Int(id)))
    expect push.map(found => Int(found.frame)) == shove?.frame
    if push is some(found) and shove is some(expected) {
      expect expected.targets.has(Int(found.target))
    }
  }
}

fn expect_same_contact_problems(analysis: Analysis, model: Model) {
  stale = analysis.scene.stale.list().map(contact => {
    both = [contact.removed, contact.other].sorted()
    (both, Int(contact.began_in), Int(contact.removed_in), contact.ended_in else -1)
  })

  expect stale.sorted() == model.stale()
  flicker = analysis.flicker.runs().map(run => {
    (Int(run.pair.0), Int(run.pair.1), Int(run.first_frame), Int(run.last_frame), run.changes)
  })

  expect flicker.sorted() == model.flicker(thresholds.flicker_changes, thresholds.flicker_gap)
}

fn expect_sound_wakes(wakes: [Wake], model: Model) {
  expect wakes.map(wake => Int(wake.object)).sorted() == model.woken.keys().sorted()
  contacts = model.contacts()
  for index, wake in wakes {
    origin = wake.trace.origin
    if model.shove(Int(wake.object)) is some(shove) {
      expect origin.cause == :push and origin.frame == shove.frame
      expect shove.targets.has(Int(origin.source))
    }

    by = wake.trace.by else continue
    expect contacts.has((Int(by), Int(wake.object)))

    // The waker was woken earlier in the same chain, or was awake, or was just taken away or
    // pushed.
    waker = model.bodies[Int(by)]
    if model.woken.has(Int(by)) {
      expect wakes[..index].any(earlier => earlier.object == by and earlier.trace.origin == origin)
    } else if not model.was_awake(Int(by)) {
      expect origin.source == by and origin.frame == model.frame
      expect (origin.cause is :removal and waker.removed_in == model.frame)
        or (origin.cause is :push and waker.pushed_in == model.frame)
    }
  }
}
