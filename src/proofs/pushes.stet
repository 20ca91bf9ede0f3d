// What holds partway through the spreading of pushes.
part of pushes

spec fn Pushes.has_push_since(self, id: Id, frame: Frame) -> Bool {
  @reached.get(id) is some(push) and push.frame >= frame
}

// The pushes of `pushed_in` still count, and no older one has spread yet.
spec fn Pushes.can_flood(self, scene: Scene, pushed_in: Frame) -> Bool {
  scene.frame - pushed_in <= @settle_frames
    and @has_kept_to_contacts(scene)
    and every id, _ in @came_from { @has_push_since(id, pushed_in) }
}

// The only change is that later pushes have spread over earlier ones.
spec fn Pushes.has_grown_from(self, before: Pushes) -> Bool {
  @settle_frames == before.settle_frames
    and (every id, _ in before.came_from { @came_from.has(id) })
    and every id: Id {
      @reached.get(id) == before.reached.get(id)
        or (@came_from.has(id)
          and @reached.get(id) is some(push)
          and not before.has_push_since(id, push.frame))
    }
}

spec fn Pushes.has_passed_on(self, scene: Scene, id: Id) -> Bool {
  every other: Id {
    if @can_pass(scene, id) and scene.contacts.has(id, other) and can_take_push(scene, other) {
      @moving(other, scene.frame) is not none
    }
  }
}
