// Plays random logs through the program and through the models, and compares them: after each
// frame, and in the report that the command prints.
import server/scenarios { CommandResult, run_command }
import ./blame_model { Accepted, Why }
import ./main { with_tool }
import ./model { Model }
import ./objects { Id }
import ./piles
import ./random_log { Sample, Style }
import ./replay { Replay }
import ./report_model { one_wake_each, section, without_group }
import ./spell_model { SpellModel }
import ./wakes { Wake }

test "every frame of a random log agrees with the model" (seed: u32) {
  _ = compare(seed, each(Style.all))
}

test "the report and the exit code agree with the model, up to any frame of a random log" (
  seed: u32,
) with scenarios {
  sample = random_log.generate(seed, each(Style.all))
  last_frame = sample.frames.keys().max() else panic("a sample has frames")
  Thresholds { settle_frames, flicker_changes, flicker_gap, awake_frames } = sample.thresholds
  options = "--groups --settle-frames {settle_frames} --awake-frames {awake_frames} "
    + "--flicker-changes {flicker_changes} --flicker-gap {flicker_gap} random.log"
  with_tool(() => {
    scenarios.write_file("random.log", sample.text_until(last_frame).replace(";", "\n"))
    expect_same_report(run_command(options), sample, last_frame)

    // Nearly every whole log has some problem, so it takes an early frame to exit with 0.
    for until in [Int(seed) % 20, Int(seed) % last_frame] {
      expect_same_report(run_command("--until {until} {options}"), sample, until)
    }

    least = 2 + Int(seed) % 2
    expect_same_report(run_command("--repeat-chains {least} {options}"), sample, last_frame, least)
  })
}

test "the random logs have every cause, in chains that go on for several frames" {
  wakes =
    List.filled_by(30, seed => Style.all.flat_map(style => compare(u32(seed), style))).join([])
  for why in Why.all {
    expect wakes.any(wake => wake.answer.blame.why == why and wake.answer.blame.frame < wake.frame)
  }
}

test "the random logs still have flicker, though most changes have an excuse" {
  samples = List.filled_by(30, seed => random_log.generate(u32(seed), :busy))
  expect samples.count(sample => not sample.analyze().flicker.runs().is_empty()) >= 10
}

test "the random logs have piles that stay awake, with unequal spells and a busiest contact" {
  found = List
    .filled_by(30, seed => random_log.generate(u32(seed), :trembling))
    .flat_map(sample => piles.of(sample.analyze().listed_spells()))

  rich = found.filter(pile => {
    pile.busiest_contact() is not none
      and pile.spells.any(spell => spell.first_frame != pile.spells[0].first_frame)
  })

  is_going = each(true, false)
  expect rich.count(pile => pile.spells[0].is_going == is_going) >= 2
}

test "a wake has the same cause whether it's logged before or after that cause" (seed: u32) {
  sample = random_log.generate(seed, each(Style.all))
  expect causes(sample.with_wakes_first()) == causes(sample)
}

// Returns each wake's frame, object and cause.
fn causes(sample: Sample) -> List<(Int, Text, Text)> {
  analysis = sample.analyze()
  analysis.tracer.wakes
    .map(wake => {
      name = analysis.scene.objects.at(wake.object).name
      (Int(wake.frame), name, "{wake.trace.origin.cause.name}")
    })
    .sorted()
}

// Returns the log's wakes.
fn compare(seed: u32, style: Style) -> List<Accepted> {
  sample = random_log.generate(seed, style)
  var replay = Replay(sample.thresholds)
  for frame, lines in sample.frames {
    analysis = sample.analyze(until: frame)
    traced = analysis.tracer.wakes.filter(wake => wake.frame == frame)
    replay.play_frame(frame, lines, traced)
    expect_same_groups_and_pushes(analysis, replay.model)
    expect_sound_wakes(traced, replay.model)
    expect_same_contact_problems(analysis, replay.model, replay.wakes, sample.thresholds)
    expect_same_spells(analysis, replay.model, replay.spells)
  }

  replay.wakes
}

fn expect_same_groups_and_pushes(analysis: Analysis, model: Model) {
  groups = analysis.scene.groups.members.map((_, ids) => ids.map(id => Int(id)).sorted())
  expect groups.sorted() == model.groups()
  for id: Id, object in analysis.scene.objects.all {
    // The model forgets these a frame later.
    if object.state is :asleep and object.last_slept == model.frame { continue }
    (push, shove) = (analysis.pushes.acting_on(id, model.frame), model.shove(Int(id)))
    expect push.map(found => Int(found.frame)) == shove?.frame
    if push is some(found) and shove is some(expected) {
      expect expected.targets.has(Int(found.target))
    }
  }
}

fn expect_same_spells(analysis: Analysis, model: Model, spells: SpellModel) {
  found = analysis.listed_spells().map(spell => {
    if spell.is_going {
      expect spell.group == analysis.scene.groups.group_of[spell.object]
    }

    (Int(spell.object), Int(spell.first_frame), Int(spell.last_frame), spell.is_going)
  })

  expected =
    spells.listed(model).map(spell => (spell.body, spell.first, spell.last, spell.is_going))
  expect found.sorted() == expected.sorted()
}

fn expect_same_contact_problems(
  analysis: Analysis,
  model: Model,
  wakes: [Accepted],
  thresholds: Thresholds,
) {
  stale = analysis.scene.stale.list().map(contact => {
    both = [contact.removed, contact.other].sorted()
    (both, Int(contact.began_in), Int(contact.removed_in), contact.ended_in else -1)
  })

  expect stale.sorted() == model.stale()
  flicker = analysis.flicker.runs().map(run => {
    (Int(run.pair.0), Int(run.pair.1), Int(run.first_frame), Int(run.last_frame), run.changes)
  })

  expect flicker.sorted()
    == model.flicker(wakes, thresholds.flicker_changes, thresholds.flicker_gap)
}

fn expect_sound_wakes(wakes: [Wake], model: Model) {
  expect wakes.map(wake => Int(wake.object)).sorted() == model.woken.keys().sorted()
  contacts = model.contacts()
  for index, wake in wakes {
    origin = wake.trace.origin
    if model.shove(Int(wake.object)) is some(shove) {
      expect origin.cause == :push and origin.frame == shove.frame
      expect shove.targets.has(Int(origin.source))
    }

    pile = [Int(wake.object)] + model.neighbors(Int(wake.object)).filter(i => model.woken.has(i))
    if pile.any(i => model.bodies[i].declared_in == model.frame) {
      expect not origin.cause.is_jitter
    }

    if pile.any(i => model.bodies[i].removed_in == model.frame) {
      expect origin.cause is :push | :removal
    }

    if ([Int(wake.object)] + model.neighbors(Int(wake.object))).any(i => model.has_own_push(i)) {
      expect origin.cause == :push
    }

    by = wake.trace.by else continue
    expect contacts.has((Int(by), Int(wake.object)))

    // The waker was woken earlier in the same chain, or was awake, or was just taken away, or is
    // passing on its own push.
    waker = model.bodies[Int(by)]
    if model.woken.has(Int(by)) {
      expect wakes[..index].any(earlier => earlier.object == by and earlier.trace.origin == origin)
    } else if not model.was_awake(Int(by)) {
      expect origin.source == by
      if origin.cause is :push {
        expect model.has_own_push(Int(by)) and waker.pushed_in == origin.frame
      } else {
        expect origin.cause is :removal and origin.frame == model.frame
        expect waker.removed_in == model.frame
      }
    }
  }
}

fn expect_same_report(
  run: CommandResult,
  sample: Sample,
  last_frame: Int,
  repeat_chains: Int? = none,
) {
  var replay = Replay(sample.thresholds), event_count = 0
  traced = sample.analyze(until: last_frame).tracer.wakes
  for frame in 0..=last_frame {
    lines = sample.frames.get(frame) else []
    replay.play_frame(frame, lines, traced.filter(wake => wake.frame == frame))
    event_count += lines.size
  }

  Replay { model, spells, wakes } = replay
  Thresholds { flicker_changes, flicker_gap, .. } = sample.thresholds
  out = run.stdout
  jitter = report_model.rows(model, wakes, repeat_chains, under_jitter: true)
  flickering = report_model.flicker(model, wakes, flicker_changes, flicker_gap)
  awake = spells.report(model)
  is_calm =
    jitter.is_empty() and awake.is_empty() and flickering.is_empty() and model.stale().is_empty()
  expect run.exit_code == (if is_calm { 0 } else { 1 }) and run.stderr == ""
  expect out.lines()[0] == report_model.summary(model, event_count)
  expect out.contains("No jitter, flicker or stale contacts.") == is_calm
  expect section(out, "Jitter") == jitter
  expect section(out, "Piles that stayed awake").map(line => without_group(line)) == awake
  expect section(out, "Flickering contacts") == flickering
  expect section(out, "Contacts that outlived their objects").size == model.stale().size
  expect section(out, "Other wakes")
    == report_model.rows(model, wakes, repeat_chains, under_jitter: false)
  expect one_wake_each(section(out, "Chains of waking")) == report_model.chains(model, wakes)
  groups = section(out, "Groups at the end of frame {last_frame}")
  expect groups.map(line => line.words().list()[2..].join(" ")).sorted()
    == report_model.groups(model)
}
