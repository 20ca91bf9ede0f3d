import ./analysis { Analysis, Thresholds, defaults }
import ./log

// Analyzes a whole log, whose lines are separated by semicolons.
pub fn analyze(lines: Str, thresholds: Thresholds = defaults) -> Analysis {
  var analysis = Analysis(thresholds)
  for index, line in lines.split(';').list() {
    if log.parse_line(line) is some(entry) { analysis.add(entry, index + 1) }
  }

  analysis.finish()
  analysis
}
