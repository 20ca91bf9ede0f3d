// Plays random logs through the program and through the model, and compares them after each frame.
import ./blame_model { Accepted, Why }
import ./helpers { accept_wakes, analyze }
import ./model { Model }
import ./objects { Id }
import ./piles
import ./random_log { Sample, Style }
import ./spell_model { SpellModel }
import ./wakes { Wake }

test "every frame of a random log agrees with the model" (seed: u32) {
  _ = compare(seed, each(Style.all))
}

test "the random logs have every cause, in chains that go on for several frames" {
  wakes =
    List.filled_by(30, seed => Style.all.flat_map(style => compare(u32(seed), style))).join([])
  for why in Why.all {
    expect wakes.any(wake => wake.answer.blame.why == why and wake.answer.blame.frame < wake.frame)
  }
}

test "the random logs still have flicker, though most changes have an excuse" {
  with_flicker = List.filled_by(30, seed => random_log.generate(u32(seed), :busy)).count(sample => {
    not analyze(sample.text_until(Int.max_value()), sample.thresholds).flicker.runs().is_empty()
  })

  expect with_flicker >= 10
}

test "the random logs have piles that stay awake, with unequal spells and a busiest contact" {
  found = List
    .filled_by(30, seed => random_log.generate(u32(seed), :trembling))
    .flat_map(sample => {
      piles.of(analyze(sample.text_until(Int.max_value()), sample.thresholds).listed_spells())
    })

  rich = found.filter(pile => {
    pile.busiest_contact() is not none
      and pile.spells.any(spell => spell.first_frame != pile.spells[0].first_frame)
  })

  is_going = each(true, false)
  expect rich.count(pile => pile.spells[0].is_going == is_going) >= 2
}

test "a wake has the same cause whether it's logged before or after that cause" (seed: u32) {
  sample = random_log.generate(seed, each(Style.all))
  expect causes(sample.with_wakes_first()) == causes(sample)
}

// Returns each wake's frame, object and cause.
fn causes(sample: Sample) -> List<(Int, Text, Text)> {
  analysis = analyze(sample.text_until(Int.max_value()), sample.thresholds)
  analysis.tracer.wakes
    .map(wake => {
      name = analysis.scene.objects.at(wake.object).name
      (Int(wake.frame), name, "{wake.trace.origin.cause.name}")
    })
    .sorted()
}

// Returns the log's wakes.
fn compare(seed: u32, style: Style) -> List<Accepted> {
  sample = random_log.generate(seed, style)
  thresholds = sample.thresholds
  var model = Model { settle_frames: thresholds.settle_frames }, past = List<Accepted>()
  var spells = SpellModel { awake_frames: thresholds.awake_frames }
  for frame, lines in sample.frames {
    model.play_frame(frame, lines)
    analysis = analyze(sample.text_until(frame), thresholds)
    wakes = analysis.tracer.wakes.filter(wake => wake.frame == frame)
    expect_same_groups_and_pushes(analysis, model)
    expect_sound_wakes(wakes, model)
    past += accept_wakes(wakes, model, past)
    expect_same_contact_problems(analysis, model, past, thresholds)
    spells.play_frame(model, past)
    expect_same_spells(analysis, model, spells)
  }

  past
}

fn expect_same_groups_and_pushes(analysis: Analysis, model: Model) {
  groups = analysis.scene.groups.members.map((_, ids) => ids.map(id => Int(id)).sorted())
  expect groups.sorted() == model.groups()
  for id: Id, object in analysis.scene.objects.all {
    // The model forgets these a frame later.
    if object.state is :asleep and object.last_slept == model.frame { continue }
    (push, shove) = (analysis.pushes.moving(id, model.frame), model.shove(Int(id)))
    expect push.map(found => Int(found.frame)) == shove?.frame
    if push is some(found) and shove is some(expected) {
      expect expected.targets.has(Int(found.target))
    }
  }
}

fn expect_same_spells(analysis: Analysis, model: Model, spells: SpellModel) {
  found = analysis.listed_spells().map(spell => {
    if spell.is_going {
      expect spell.group == analysis.scene.groups.group_of[spell.object]
    }

    (Int(spell.object), Int(spell.first_frame), Int(spell.last_frame), spell.is_going)
  })

  expected =
    spells.listed(model).map(spell => (spell.body, spell.first, spell.last, spell.is_going))
  expect found.sorted() == expected.sorted()
}

fn expect_same_contact_problems(
  analysis: Analysis,
  model: Model,
  wakes: [Accepted],
  thresholds: Thresholds,
) {
  stale = analysis.scene.stale.list().map(contact => {
    both = [contact.removed, contact.other].sorted()
    (both, Int(contact.began_in), Int(contact.removed_in), contact.ended_in else -1)
  })

  expect stale.sorted() == model.stale()
  flicker = analysis.flicker.runs().map(run => {
    (Int(run.pair.0), Int(run.pair.1), Int(run.first_frame), Int(run.last_frame), run.changes)
  })

  expect flicker.sorted()
    == model.flicker(wakes, thresholds.flicker_changes, thresholds.flicker_gap)
}

fn expect_sound_wakes(wakes: [Wake], model: Model) {
  expect wakes.map(wake => Int(wake.object)).sorted() == model.woken.keys().sorted()
  contacts = model.contacts()
  for index, wake in wakes {
    origin = wake.trace.origin
    if model.shove(Int(wake.object)) is some(shove) {
      expect origin.cause == :push and origin.frame == shove.frame
      expect shove.targets.has(Int(origin.source))
    }

    pile = [Int(wake.object)] + model.neighbors(Int(wake.object)).filter(i => model.woken.has(i))
    if pile.any(i => model.bodies[i].declared_in == model.frame) {
      expect not origin.cause.is_jitter
    }

    if pile.any(i => model.bodies[i].removed_in == model.frame) {
      expect origin.cause is :push | :removal
    }

    if ([Int(wake.object)] + model.neighbors(Int(wake.object))).any(i => model.has_own_push(i)) {
      expect origin.cause == :push
    }

    by = wake.trace.by else continue
    expect contacts.has((Int(by), Int(wake.object)))

    // The waker was woken earlier in the same chain, or was awake, or was just taken away, or is
    // passing on its own push.
    waker = model.bodies[Int(by)]
    if model.woken.has(Int(by)) {
      expect wakes[..index].any(earlier => earlier.object == by and earlier.trace.origin == origin)
    } else if not model.was_awake(Int(by)) {
      expect origin.source == by
      if origin.cause is :push {
        expect model.has_own_push(Int(by)) and waker.pushed_in == origin.frame
      } else {
        expect origin.cause is :removal and origin.frame == model.frame
        expect waker.removed_in == model.frame
      }
    }
  }
}
