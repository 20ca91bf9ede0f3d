// What holds partway through the spreading of pushes.
part of pushes

// The object has a push of this rank, or a better one.
spec fn Pushes.is_within(self, scene: Scene, id: Id, rank: Rank) -> Bool {
  @reached.get(id) is some(reach) and reach.rank(scene.frame) <= rank
}

spec fn Pushes.are_ranked(self, scene: Scene, steps: [Step], rank: Rank) -> Bool {
  every step in steps {
    @reached.get(step.from) is some(reach) and reach.rank(scene.frame) == rank
  }
}

// The object has a push of the same frame as this rank's, which has crossed one more contact.
spec fn Pushes.is_one_further(self, scene: Scene, id: Id, rank: Rank) -> Bool {
  reach = @reached.get(id) else return false
  scene.frame - reach.push.frame == rank.age and reach.distance == rank.distance + 1
}

spec fn Pushes.are_one_further(self, scene: Scene, steps: [Step], rank: Rank) -> Bool {
  every step in steps { @is_one_further(scene, step.from, rank) }
}

// Pushes of this rank still count.
spec fn Pushes.is_live(self, rank: Rank) -> Bool { rank.age <= @settle_frames }

// No push of a worse rank has been passed on yet.
spec fn Pushes.can_flood(self, scene: Scene, rank: Rank) -> Bool {
  @is_live(rank) and @has_kept_to_contacts(scene) and every id, step in @came_from {
    @is_within(scene, step.from, rank)
      and (@is_within(scene, id, rank) or @is_one_further(scene, id, rank))
  }
}

// The only change is that better pushes have spread over worse ones.
spec fn Pushes.has_grown_from(self, scene: Scene, before: Pushes) -> Bool {
  @settle_frames == before.settle_frames
    and (every id, _ in before.came_from { @came_from.has(id) })
    and every id: Id {
      @reached.get(id) == before.reached.get(id)
        or (@came_from.has(id)
          and @reached.get(id) is some(reach)
          and not before.is_within(scene, id, reach.rank(scene.frame)))
    }
}

spec fn has_step(steps: [Step], id: Id) -> Bool {
  any step in steps { step.from == id }
}

spec fn Pushes.is_filed(self, scene: Scene, starts: Map<Rank, List<Step>>, id: Id) -> Bool {
  if @acting_on(id, scene.frame) is not none {
    starts.get(@reached[id].rank(scene.frame)) is some(steps) and has_step(steps, id)
  }
}

// The object has passed its push on, or is about to.
spec fn Pushes.is_in_hand(self, scene: Scene, front: [Step], id: Id) -> Bool {
  @has_passed_on(scene, id) or has_step(front, id)
}

// That goes for each object that it went for before, and each that has taken a push since.
spec fn Pushes.keeps_in_hand(
  self,
  scene: Scene,
  front: [Step],
  before: Pushes,
  had: [Step],
) -> Bool {
  every id: Id {
    is_new = @came_from.has(id) and not before.came_from.has(id)
    if is_new or before.is_in_hand(scene, had, id) { @is_in_hand(scene, front, id) }
  }
}

spec fn Pushes.has_passed_on(self, scene: Scene, id: Id) -> Bool {
  every other: Id {
    if @can_pass(scene, id) and scene.contacts.has(id, other) and can_take_push(scene, other) {
      @acting_on(other, scene.frame) is not none
    }
  }
}
