import ./helpers { hoop, platform, random_rig, rig_of, run_to_verdict, trampoline }

test "the opening act repeats, but its falls keep it from being endless" {
  expect run_to_verdict(Rig.new()).lap is some(lap) and lap.verdict() == :has_falls
}

test "a platform under each throw makes an endless act that never touches the floor" {
  lap = run_to_verdict(rig_of([platform(23, 3), platform(57, 3)])).lap
    else panic("it didn't repeat")
  expect lap.verdict() == :endless and lap.ticks_on_floor == 0
}

test "an act in which nobody can jump repeats, but is only stalled" {
  rig = rig_of([trampoline(38, 7)])
  var routine = Routine.new(rig, run_to_verdict(rig).scene)
  for _ in 0..47 { _ = routine.tick() }
  expect routine.lap is none  // The hoops' shaft hasn't come around yet.
  _ = routine.tick()
  expect routine.lap is some(lap) and lap.ticks == 48 and lap.verdict() == :stalled
}

test "a lap is the shortest way back to the same scene, and its tally is what happens" (seed: u64) {
  routine = run_to_verdict(random_rig(seed), limit: 2500)
  lap = routine.lap else return
  var scene = routine.scene, falls = 0, hoops = 0, has_flown = false
  for tick in 1..=lap.ticks {
    next = scene.next(routine.rig)
    expect (next == routine.scene) == (tick == lap.ticks)
    hoops += applause.feat(routine.rig, scene).hoops
    for tumbler in Tumbler.all {
      if scene.activity(tumbler) is not :flying(_, _) { continue }
      has_flown = true
      if next.activity(tumbler) is :falling(_) { falls += 1 }
    }

    scene = next
  }

  expect lap.falls == falls and lap.hoops == hoops
  expect (lap.verdict() == :endless) == (has_flown and falls == 0)
}

test "an act that has piled everybody onto the seesaw goes on once its props are taken away" {
  props = [
    trampoline(21, 5, :rightward),
    trampoline(57, 6, :rightward),
    trampoline(54, 3, :leftward),
  ]
  var routine = Routine.new(rig_of(props), Scene.opening())
  while routine.scene.activities != [:riding(:left); 4] {
    expect routine.lap is none
    _ = routine.tick()
  }

  routine.change_rig(Rig.new())
  for _ in 0..500 { _ = routine.tick() }
  expect routine.tally.applause > 0
}

fn Routine.is_at(self, other: Routine) -> Bool {
  (@rig, @scene, @lap, @tally, @seen, @ticks_searched)
    == (other.rig, other.scene, other.lap, other.tally, other.seen, other.ticks_searched)
}

test "stepping back retraces 250 ticks, through a verdict, and going on retraces them again" {
  // The verdict comes on tick 528, and the loop starts on tick 192.
  furthest = each(250, 300, 527, 528, 529, 700, 778, 779)
  var routine = Routine.new(rig_of([platform(23, 3), platform(57, 3)]), Scene.opening())
  var played = List<Routine>(), feats = List<Feat>()
  for _ in 0..800 {
    played.push(routine)
    feats.push(routine.tick())
  }

  routine = copy played[furthest]
  for tick in reverse furthest - 250..furthest {
    expect routine.step_back() == feats[tick] and routine.is_at(played[tick])
  }

  expect routine.step_back() is none
  for _ in 0..250 { _ = routine.tick() }
  expect routine.is_at(played[furthest]) and routine.past == played[furthest].past
  expect routine.steps_back == played[furthest].steps_back
}

test "stepping back stops at the first scene on a rig" {
  var routine = Routine.new(Rig.new(), Scene.opening())
  expect routine.step_back() is none
  for _ in 0..30 { _ = routine.tick() }
  routine.change_rig(rig_of([platform(57, 3)]))
  edited = copy routine
  _ = routine.tick()
  expect routine.step_back() is not none and routine.step_back() is none and routine.is_at(edited)
}
