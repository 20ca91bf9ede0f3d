import ./helpers { analyze }

fn Scene.touches(self, a: Str, b: Str) -> Bool {
  @objects.find(a) is some(first)
    and @objects.find(b) is some(second)
    and @contacts.has(first, second)
    and @contacts.has(second, first)
}

fn oddities(lines: Str) -> List<Oddity> { analyze(lines).ignored.keys() }

test "a contact lasts through the frame in which it ends or loses an object" {
  var scene = Scene()
  scene.apply(:begin("a", "b"))
  scene.end_frame()
  scene.start_frame(1)
  scene.apply(each(Event.end("b", "a"), Event.remove("a")))
  expect scene.touches("a", "b")
  scene.end_frame()
  expect not scene.touches("a", "b")
}

test "a contact that ends and begins again in one frame goes on" {
  expect analyze("0 begin a b; 1 end a b; 1 begin a b").scene.touches("a", "b")
}

test "a removed object's name can be declared again, for an object with no past" {
  scene = analyze("0 begin a b; 1 remove a; {each(1, 2)} fixed a").scene
  expect scene.objects.all.map(object => object.kind) == [:moving, :moving, :fixed]
  expect not scene.touches("a", "b")
}

test "events that contradict earlier ones are ignored" {
  expect oddities("0 wake a; 1 sleep a; 1 wake a; 2 sleep b") == []
  expect oddities("0 wake a; 0 moving a") == []
  expect oddities("0 fixed f; {each(0, 1)} fixed f") == [:already_declared]
  expect oddities("0 wake a; 1 moving a") == [:already_declared]
  expect oddities("0 begin a b; 1 begin b a") == [:already_touching]
  expect oddities("0 end a b") == [:not_touching]
  expect oddities("0 wake a; 1 wake a") == [:already_awake]
  expect oddities("0 sleep a; 1 sleep a") == [:already_asleep]
  expect oddities("0 fixed f; 1 {each("sleep", "wake")} f") == [:is_scenery]
  expect oddities("0 fixed f; 1 push f") == []
  expect oddities("0 fixed f; 1 remove f; 1 push f") == [:is_removed]
  expect oddities("0 remove a; 1 {each("push", "sleep", "wake", "remove")} a") == [:is_removed]
}

test "time can't go back, and scenery can't be declared late" {
  expect analyze("5 wake a; 4 sleep a") fails :frame_goes_back
  expect analyze("0 begin a floor; 0 fixed floor") fails :kind_changes
  expect analyze("0 fixed door; 9 moving door") fails :kind_changes
}
