import ./analysis { Analysis, Thresholds, defaults }
import ./blame_model { Accepted, Answer, Blame, Why }
import ./log
import ./model { Model }
import ./wakes { Wake }

// Analyzes a whole log, whose lines are separated by semicolons.
pub fn analyze(lines: Str, thresholds: Thresholds = defaults) -> Analysis {
  var analysis = Analysis(thresholds)
  for index, line in lines.split(';').list() {
    if log.parse_line(line) is some(entry) { analysis.add(entry, index + 1) }
  }

  analysis.finish()
  analysis
}

// Expects each wake to have a cause, a source, a waker and a group that the model allows.
pub fn accept_wakes(wakes: [Wake], model: Model, past: [Accepted]) -> List<Accepted> {
  allowed = blame_model.allowed_answers(model, past)
  wakes.map(wake => {
    (origin, body) = (wake.trace.origin, Int(wake.object))
    why = Why.from_name(origin.cause.name) else panic("the model has every cause")
    blame = Blame { why, frame: origin.frame, source: Int(origin.source) }
    answer = Answer { body, blame, by: wake.trace.by.map(by => Int(by)) }
    expect allowed.has(answer)
    pile = model.pile_around(body)
    expect wakes.all(other => (other.group == wake.group) == pile.has(Int(other.object)))
    Accepted {
      frame: model.frame,
      group: wake.group,
      answer,
      slept_in: model.bodies[body].slept_in,
    }
  })
}
