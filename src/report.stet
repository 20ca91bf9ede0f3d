// Words a finished analysis for a person to read.
import unicode
import ./analysis { Analysis }
import ./log { Frame }

pub fn render(analysis: Analysis) -> Text {
  first_frame = analysis.first_frame else return "There are no events.\n"
  var report = summary(analysis, first_frame)
  report += ignored_section(analysis)
  report
}

fn summary(analysis: Analysis, first_frame: Frame) -> Text {
  objects = analysis.scene.objects.all
  moving = objects.count(object => object.kind is :moving)
  "{analysis.event_count.with_noun("event")} in {frames(first_frame, analysis.scene.frame)}, "
    + "with {moving.with_noun("moving object")} and {(objects.size - moving).with_commas()} fixed.\n"
}

fn ignored_section(analysis: Analysis) -> Text {
  table_section("Ignored lines", analysis.ignored.map((oddity, lines) => [
    "{oddity.description}",
    lines.count.with_noun("time"),
    "first on line {lines.first_line}",
  ]))
}

// A section with nothing in it is left out.
fn section(title: Str, body: Str) -> Text {
  if body.is_empty() { return "" }
  var text = "\n{title}:\n"
  for line in body.lines() { text.add("  {line}\n") }
  text
}

fn table_section(title: Str, rows: [List<Text>]) -> Text {
  section(title, unicode.format_table(rows, []))
}

fn frames(first: Frame, last: Frame) -> Text {
  if first == last { "frame {first}" } else { "frames {first}-{last}" }
}
