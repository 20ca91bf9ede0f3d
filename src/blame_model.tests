// A slow, plain account of why each body woke, from README.md and NOTES.md. They leave some ties
// open, so this lists every answer that they allow. It shares no logic with the program.
import ./model { Model }

// README.md's table, in its order.
pub table Why | words: Str       | is_jitter: Bool {
  push        | "was pushed"     | false
  removal     | "was removed"    | false
  arrival     | "was added"      | false
  impact      | "hit something"  | false
  restless    | "stayed awake"   | true
  spontaneous | "woke by itself" | true
}

pub data Blame { why: Why, frame: Int, source: Int }
pub data Answer { body: Int, blame: Blame, by: Int? }

// A wake that the program traced, and that was found to be allowed.
pub data Accepted { frame: Int, group: Int, answer: Answer, slept_in: Int? }

pub fn allowed_answers(model: Model, past: [Accepted]) -> List<Answer> {
  var answers = model.woken.keys().flat_map(body => pushed(model, body))
  loop {
    left = model.woken.keys().filter(body => not answers.any(answer => answer.body == body))
    if left.is_empty() { return answers }

    // The best explanation goes one contact further in each round, through bodies that woke too.
    var round = best_starts(model, past, left)
    while not round.is_empty() {
      answers.extend(round)
      round = round.flat_map(waker => {
        model.neighbors(waker.body)
          .filter(body => model.woken.has(body) and not answers.any(answer => answer.body == body))
          .map(body => Answer { body, blame: waker.blame, by: waker.body })
      })
    }
  }
}

fn pushed(model: Model, body: Int) -> List<Answer> {
  shove = model.shove(body) else return []
  var answers = List<Answer>()
  for source in shove.targets {
    blame = Blame { why: :push, frame: shove.frame, source }
    if not model.shoved_by.has(body) { answers.push(Answer { body, blame, by: none }) }
    for by in model.shoved_by.get(body) else [] {
      if model.shove(by) is some(passed) and passed.targets.has(source) {
        answers.push(Answer { body, blame, by })
      }
    }
  }

  answers
}

fn best_starts(model: Model, past: [Accepted], left: [Int]) -> List<Answer> {
  starts = left.flat_map(body => starts_for(model, past, body))
  best = starts.map(start => place(start.blame)).min() else return [by_itself(model, left)]
  is_any_added = left.any(body => model.bodies[body].declared_in == model.frame)
  if is_any_added and starts.all(start => start.blame.why.is_jitter) {
    return [by_itself(model, left)]
  }

  equals = starts.filter(start => place(start.blame) == best)
  equals.filter(start => {
    equals.all(other => other.body != start.body or woke_in(model, start) <= woke_in(model, other))
  })
}

// A body's own removal fits too, unless a neighbor gives it another.
fn starts_for(model: Model, past: [Accepted], body: Int) -> List<Answer> {
  starts = model.neighbors(body).filter_map(by => start_from(model, past, by, body))
  has_another = starts.any(start => start.body == body and start.blame.why is :removal)
  if model.bodies[body].removed_in != model.frame or has_another { return starts }
  blame = Blame { why: :removal, frame: model.frame, source: body }
  starts + [Answer { body, blame, by: none }]
}

fn place(blame: Blame) -> (Int, Int) { (Int(blame.why), -blame.frame) }

// Returns the frame since which the waker has been awake.
fn woke_in(model: Model, answer: Answer) -> Int {
  model.bodies[answer.by else answer.body].awake_since
}

// Returns how a neighbor could have started this frame's waking.
fn start_from(model: Model, past: [Accepted], by: Int, body: Int) -> Answer? {
  frame = model.frame
  if model.bodies[by].removed_in == frame {
    blame = Blame { why: :removal, frame, source: by }
    if model.woken.has(by) { return Answer { body: by, blame, by: none } }
    return Answer { body, blame, by }
  }

  if model.woken.has(by) or not model.was_awake(by) { return none }
  if past.last_where(wake => wake.answer.body == by) is some(wake) and is_settling(model, wake) {
    return Answer { body, blame: wake.answer.blame, by }
  }

  why: Why = if has_hit(model, by, body) { :impact } else { :restless }
  Answer { body, blame: Blame { why, frame, source: by }, by }
}

fn is_settling(model: Model, wake: Accepted) -> Bool {
  began_in = wake.answer.blame.frame
  was_at_rest = (wake.slept_in else 0) <= began_in
  model.is_recent(began_in) or (was_at_rest and model.is_recent(wake.frame))
}

fn has_hit(model: Model, striker: Int, sleeper: Int) -> Bool {
  touches = model.touches.filter(touch => {
    (touch.a, touch.b) == (min(striker, sleeper), max(striker, sleeper)) and not touch.is_ghost
  })

  meetings = touches.filter(touch => {
    not touches.any(earlier => {
      earlier.began_in < touch.began_in
        and earlier.ended_in is some(frame)
        and touch.began_in <= frame + model.settle_frames
    })
  })

  began_in = touches[touches.size - 1].began_in
  was_asleep = model.bodies[sleeper].slept_in is some(frame) and frame < began_in
  meetings.any(touch => model.is_recent(touch.began_in)) and (began_in == model.frame or was_asleep)
}

fn by_itself(model: Model, left: [Int]) -> Answer {
  frame = model.frame
  added = left.filter(i => model.bodies[i].declared_in == frame)
  suspects = if added.is_empty() { left } else { added[..] }
  jostled = suspects.filter(i => {
    model.blinks.any(blink => blink.frame == frame and (blink.a == i or blink.b == i))
  })

  body = jostled.first() else suspects[0]
  why: Why = if added.is_empty() { :spontaneous } else { :arrival }
  Answer { body, blame: Blame { why, frame, source: body }, by: none }
}
