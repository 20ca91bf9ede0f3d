// A slow, plain account of spells, which looks at every body in every frame.
import ./blame_model { Accepted }
import ./model { Model }

pub data ModelSpell {
  body: Int,
  first: Int,
  last: Int,
  has_touched: Bool,
  is_going: Bool = true,

  // The body's group in the last frame: before the splits if the spell stopped, and else after.
  pile: List<Int> = [],
}

pub data SpellModel {
  awake_frames: Int,
  spells: List<ModelSpell> = [],

  // The frame of the latest push that each body has ever had.
  latest_push: Map<Int, Int> = Map(),
}

// Call this once the model has played the frame.
pub fn SpellModel.play_frame(edit self, model: Model, wakes: [Accepted]) {
  disturbed = List.filled_by(model.bodies.size, i => @is_disturbed(model, wakes, i))
  groups = model.groups()
  for index, body in model.bodies {
    if model.shove(index) is some(shove) {
      @latest_push[index] = max(shove.frame, @latest_push.get(index) else 0)
    }

    is_touching = not model.neighbors(index).is_empty()
    if edit @going(index) is some(spell) {
      spell.last = model.frame
      spell.has_touched = spell.has_touched or is_touching
      spell.pile = model.pile_around(index).keys().sorted()
      sleeps_or_wakes = body.slept_in == model.frame or model.woken.has(index)
      spell.is_going = not sleeps_or_wakes and not spell.pile.any(i => disturbed[i])
    }

    group = groups.first_where(members => members.has(index)) else continue
    if body.is_asleep != true and @going(index) is none {
      (first, last) = (model.frame, model.frame)
      @spells.push(ModelSpell { body: index, first, last, has_touched: is_touching })
    }

    if edit @going(index) is some(spell) { spell.pile = group }
  }
}

fn SpellModel.going(self, body: Int) -> edit ModelSpell? {
  @spells.last_where(spell => spell.body == body and spell.is_going)
}

fn SpellModel.is_disturbed(self, model: Model, wakes: [Accepted], index: Int) -> Bool {
  (body, frame) = (model.bodies[index], model.frame)
  [body.pushed_in, body.declared_in, body.removed_in].has(frame)
    or (model.shove(index) is some(shove) and shove.frame > (@latest_push.get(index) else -1))
    or model.neighbors(index).any(i => model.bodies[i].removed_in == frame)
    or wakes.any(wake => {
      wake.frame == frame and wake.answer.body == index and not wake.answer.blame.why.is_jitter
    })
    or model.blinks.any(blink => {
      is_own = blink.frame == frame and [blink.a, blink.b].has(index)
      is_own and (blink.is_pushed or model.is_bounce(blink, wakes))
    })
}

pub fn SpellModel.listed(self, model: Model) -> List<ModelSpell> {
  @spells.filter(spell => {
    length = spell.last - spell.first
    length > model.settle_frames and length > @awake_frames and spell.has_touched
  })
}

// Returns the section's lines, without the numbers of groups, which the model doesn't have.
pub fn SpellModel.report(self, model: Model) -> List<Text> {
  entries = @listed(model)
    .group_by(spell => (spell.is_going, spell.last, spell.pile))
    .map((_, spells) => spells.sorted_by(spell => (spell.first - spell.last, spell.body)))
    .sorted_by(spells => (start(spells) - spells[0].last, start(spells), spells[0].body))
  entries.flat_map(spells => {
    state = if spells[0].is_going { "still going" } else { "stopped" }
    names = spells.map(spell => model.bodies[spell.body].name).join(", ")
    ["frames {start(spells)}-{spells[0].last}, {state}: {names}"] + busiest_line(model, spells)
  })
}

fn start(spells: [ModelSpell]) -> Int {
  spells.map(spell => spell.first).min() else panic("an entry has a spell")
}

fn busiest_line(model: Model, spells: [ModelSpell]) -> List<Text> {
  counts = spells.flat_map(spell => {
    own = model.blinks.filter(blink => {
      [blink.a, blink.b].has(spell.body) and spell.first < blink.frame <= spell.last
    })

    own.group_by(blink => (blink.a, blink.b)).map((pair, blinks) => (-blinks.size, pair))
  })

  (negated, (a, b)) = counts.min() else return []
  if -negated < 2 { return [] }
  ["busiest contact: {model.bodies[a].name} and {model.bodies[b].name}, {-negated} changes"]
}
