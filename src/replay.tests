// Plays a log through all of the slow models, a frame at a time, for a test to compare with.
import ./analysis { Thresholds }
import ./blame_model { Accepted, Answer, Blame, Why }
import ./model { Line, Model }
import ./spell_model { SpellModel }
import ./wakes { Wake }

pub data Replay { model: Model, spells: SpellModel, wakes: List<Accepted> = [] }

pub fn Replay.new(thresholds: Thresholds) -> Replay {
  Replay {
    model: Model { settle_frames: thresholds.settle_frames },
    spells: SpellModel { awake_frames: thresholds.awake_frames },
  }
}

// `traced` is the program's wakes in this frame. The rules leave some ties open, so the models
// check that each of those is allowed, and then go on from it.
pub fn Replay.play_frame(edit self, frame: Int, lines: [Line], traced: [Wake]) {
  @model.play_frame(frame, lines)
  @wakes += accept_wakes(traced, @model, @wakes)
  @spells.play_frame(@model, @wakes)
}

// Expects each wake to have a cause, a source, a waker and a group that the model allows.
fn accept_wakes(wakes: [Wake], model: Model, past: [Accepted]) -> List<Accepted> {
  allowed = blame_model.allowed_answers(model, past)
  wakes.map(wake => {
    (origin, body) = (wake.trace.origin, Int(wake.object))
    why = Why.from_name(origin.cause.name) else panic("the model has every cause")
    blame = Blame { why, frame: origin.frame, source: Int(origin.source) }
    answer = Answer { body, blame, by: wake.trace.by.map(by => Int(by)) }
    expect allowed.has(answer)
    pile = model.pile_around(body)
    expect wakes.all(other => (other.group == wake.group) == pile.has(Int(other.object)))
    Accepted {
      frame: model.frame,
      group: wake.group,
      answer,
      slept_in: model.bodies[body].slept_in,
    }
  })
}
