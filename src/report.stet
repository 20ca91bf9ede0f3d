// Words a finished analysis for a person to read, and says whether it shows any problem.
import unicode
import ./analysis { Analysis }
import ./chains { Chain, MinChains, Row, counts_as_jitter }
import ./flicker { Flicker, Run }
import ./groups { Group }
import ./log { Frame }
import ./objects { Id, Objects, Pair }
import ./piles { Pile }
import ./scene { Regrouping, Scene }
import ./spells { Spell }
import ./stale { StaleContact }
import ./wakes { Cause }

const jitter_title = "Jitter"
const others_title = "Other wakes"

// A problem is a row under Jitter, a pile that stayed awake, flicker or a stale contact.
pub data Report { text: Text, has_problems: Bool }

pub fn render(
  analysis: Analysis,
  shows_groups: Bool = false,
  repeat_chains: MinChains? = none,
) -> Report {
  spec wakes = analysis.tracer.wakes
  spec settle_frames = analysis.tracer.settle_frames

  // The Jitter section has the source of each wake that counts as jitter, no other, and no push.
  claim before row_section(title, _, listed) {
    if title == jitter_title {
      (every row in listed {
        row.cause is not :push
          and counts_as_jitter(analysis.tracer, row.source, row.cause, repeat_chains)
          and any wake in wakes { row.began(wake.trace.origin) }
      })
        and every wake in wakes {
          origin = wake.trace.origin
          if counts_as_jitter(analysis.tracer, origin.source, origin.cause, repeat_chains) {
            any row in listed { row.began(origin) }
          }
        }
    }
  }

  // Whatever moves, the two sections have each row once between them, just as it was counted.
  claim row_section.calls.size <= 2
  claim if analysis.first_frame is not none {
    any row_section(first_title, _, first) returned _ {
      any row_section(second_title, _, second) returned _ {
        first_title == jitter_title
          and second_title == others_title
          and is_permutation(first + second, chains.rows(chains.of(wakes), settle_frames))
      }
    }
  }

  claim result.has_problems
    == (analysis.has_jitter(repeat_chains)
      or analysis.flicker.runs().size > 0
      or analysis.scene.stale.list().size > 0
      or analysis.listed_spells().size > 0)

  all_chains = chains.of(analysis.tracer.wakes)
  rows = chains.rows(all_chains, analysis.tracer.settle_frames)
  prove chains.are_rows_of(analysis.tracer, rows)
  prove every row in rows {
    row.goes_under_jitter(repeat_chains)
      == counts_as_jitter(analysis.tracer, row.source, row.cause, repeat_chains)
  }

  jitter = rows.filter(row => row.goes_under_jitter(repeat_chains))
  others = rows.filter(row => not row.goes_under_jitter(repeat_chains))
  spells = analysis.listed_spells()
  runs = analysis.flicker.runs()
  stale = analysis.scene.stale.list()
  has_problems = jitter.size > 0 or spells.size > 0 or runs.size > 0 or stale.size > 0

  first_frame = analysis.first_frame
    else return Report { text: "There are no events.\n", has_problems }

  objects = analysis.scene.objects
  var text = summary(analysis, first_frame)
  if not has_problems { text += "No jitter, flicker or stale contacts.\n" }

  text += row_section(jitter_title, objects, jitter)
  text += piles_section(objects, piles.of(spells))
  text += flicker_section(analysis.scene, analysis.flicker, runs)
  text += stale_section(stale)
  text += row_section(others_title, objects, others)
  text += section("Chains of waking", all_chains.map(one => chain_lines(objects, one)).join(""))
  if shows_groups {
    text += history_section(analysis.scene)
    text += groups_section(analysis.scene)
  }

  text += ignored_section(analysis)
  Report { text, has_problems }
}

fn summary(analysis: Analysis, first_frame: Frame) -> Text {
  objects = analysis.scene.objects.all
  moving = objects.count(object => object.kind is :moving)
  "{analysis.event_count.with_noun("event")} in {frames(first_frame, analysis.scene.frame)}, "
    + "with {moving.with_noun("moving object")} and {(objects.size - moving).with_commas()} fixed.\n"
}

fn row_section(title: Str, objects: Objects, rows: [Row]) -> Text {
  table_section(title, rows.map(row => [
    blame(objects, row.source, row.cause),
    "{row.wake_count.with_noun("wake")} in {row.chain_count.with_noun("chain")}",
    frames(row.first_frame, row.last_frame),
  ]))
}

fn chain_lines(objects: Objects, chain: Chain) -> Text {
  origin = chain.origin
  var text = "frame {origin.frame}: {blame(objects, origin.source, origin.cause)}\n"
  for run in chain.wakes.chunks_by(wake => (wake.frame, wake.trace.by, wake.group)) {
    wake = run[0]
    woken = names(objects, run.map(one => one.object))
    link = if wake.trace.by is some(by) {
      "{objects.at(by).name} woke {woken}"
    } else {
      "{woken} woke"
    }

    text.add("  frame {wake.frame}, group {wake.group}: {link}\n")
  }

  text
}

fn blame(objects: Objects, source: Id, cause: Cause) -> Text {
  "{objects.at(source).name} {cause.description}"
}

fn piles_section(objects: Objects, entries: [Pile]) -> Text {
  section("Piles that stayed awake", entries.map(pile => pile_lines(objects, pile)).join(""))
}

fn pile_lines(objects: Objects, pile: Pile) -> Text {
  Spell { first_frame, last_frame, group, is_going, .. } = pile.spells[0]
  awake = names(objects, pile.spells.map(spell => spell.object))
  var text = "{frames(first_frame, last_frame)}, group {group}, {status(is_going)}: {awake}\n"
  if pile.busiest_contact() is some(tally) {
    changes = tally.changes.with_noun("change")
    text.add("  busiest contact: {both(objects, tally.pair)}, {changes}\n")
  }

  text
}

fn flicker_section(scene: Scene, flicker: Flicker, runs: [Run]) -> Text {
  table_section("Flickering contacts", runs.map(run => [
    both(scene.objects, run.pair),
    run.changes.with_noun("change"),
    frames(run.first_frame, run.last_frame),
    status(flicker.is_going(run, scene)),
  ]))
}

fn stale_section(contacts: [StaleContact]) -> Text {
  table_section("Contacts that outlived their objects", contacts.map(contact => [
    "{contact.removed} and {contact.other}",
    "began in frame {contact.began_in}",
    "{contact.removed} removed in frame {contact.removed_in}",
    if contact.ended_in is some(frame) { "ended in frame {frame}" } else { "never ended" },
  ]))
}

fn history_section(scene: Scene) -> Text {
  lines = scene.history.map(change => "frame {change.frame}: {regrouping(scene.objects, change)}")
  section("Merges and splits", lines.join("\n"))
}

fn regrouping(objects: Objects, change: Regrouping) -> Text {
  kept = sized_group(change.parts.kept, change.parts.kept_size)
  other = sized_group(change.parts.other, change.parts.other_size)
  match change.trigger {
    :begin(pair) => "{other} joined {kept} when {both(objects, pair)} touched"
    :end(pair) => "{other} left {kept} when {both(objects, pair)} parted"
    :removal(id) => "{other} left {kept} when {objects.at(id).name} was removed"
  }
}

fn groups_section(scene: Scene) -> Text {
  members = scene.groups.members
  lines = members.keys().sorted().map(group => {
    "group {group}: {names(scene.objects, members[group].keys().sorted())}"
  })

  section("Groups at the end of frame {scene.frame}", lines.join("\n"))
}

fn ignored_section(analysis: Analysis) -> Text {
  table_section("Ignored lines", analysis.ignored.map((oddity, lines) => [
    "{oddity.description}",
    lines.count.with_noun("time"),
    "first on line {lines.first_line}",
  ]))
}

// A section with nothing in it is left out.
fn section(title: Str, body: Str) -> Text {
  if body.is_empty() { return "" }
  var text = "\n{title}:\n"
  for line in body.lines() { text.add("  {line}\n") }
  text
}

fn table_section(title: Str, rows: [List<Text>]) -> Text {
  section(title, unicode.format_table(rows, []))
}

fn frames(first: Frame, last: Frame) -> Text {
  if first == last { "frame {first}" } else { "frames {first}-{last}" }
}

fn status(is_going: Bool) -> Text {
  if is_going { "still going" } else { "stopped" }
}

fn sized_group(group: Group, size: Size) -> Text { "group {group} ({size.with_noun("object")})" }

fn both(objects: Objects, pair: Pair) -> Text {
  "{objects.at(pair.0).name} and {objects.at(pair.1).name}"
}

fn names(objects: Objects, ids: [Id]) -> Text { ids.map(id => objects.at(id).name).join(", ") }
