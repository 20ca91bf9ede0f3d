import ./analysis { Analysis }
import ./log

// Analyzes a whole log, whose lines are separated by semicolons.
pub fn analyze(lines: Str) -> Analysis {
  var analysis = Analysis()
  for index, line in lines.split(';').list() {
    if log.parse_line(line) is some(entry) { analysis.add(entry, index + 1) }
  }

  analysis.finish()
  analysis
}
