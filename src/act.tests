import ./helpers { platform, random_rig, rig_of, trampoline }

const resting = Activity.in_net(100, troupe.recovery_time)

fn about_to_land(end: End) -> Activity {
  :flying(Body { at: Point { x: end.seat().x, y: 130 }, vx: 0, vy: -28 }, :thrown)
}

fn run(scene: Scene, rig: Rig, ticks: Int) -> Scene {
  var now = scene
  for _ in 0..ticks { now = now.next(rig) }
  now
}

test "the act opens with Greta throwing Pip, who has only the net to land in" {
  thrown = run(Scene.opening(), Rig.new(), 60)
  expect thrown.activity(:greta) == :riding(:left) and thrown.low_end() == :left
  expect thrown.activity(:pip) is :flying(_, :thrown)
  expect run(thrown, Rig.new(), 60).activity(:pip) is :in_net(_, _)
}

test "a landing on a rider's own end throws nobody" {
  scene = Scene { phase: 0, activities: [:riding(:left), about_to_land(:left), resting, resting] }
  expect scene.next(Rig.new()).activities[..2] == [:riding(:left), :riding(:left)]
}

test "two riders on one end are both thrown, and the lighter goes higher" {
  scene = Scene {
    phase: 0,
    activities: [:riding(:left), :riding(:left), resting, about_to_land(:right)],
  }

  next = scene.next(Rig.new())
  expect next.activity(:pip) is :flying(Body { vy: 23, .. }, :thrown)
  expect next.activity(:mina) is :flying(Body { vy: 21, .. }, :thrown)
}

test "two landings on one end add their energy" {
  lander = about_to_land(:right)
  alone = Scene { phase: 0, activities: [resting, lander, resting, :riding(:left)] }
  together = Scene { phase: 0, activities: [lander, lander, resting, :riding(:left)] }
  expect alone.next(Rig.new()).activity(:greta) is :flying(Body { vy: 19, .. }, :thrown)
  expect together.next(Rig.new()).activity(:greta) is :flying(Body { vy: 26, .. }, :thrown)
}

test "the seesaw is open opposite the last to land on it, whatever their order in the troupe" {
  sooner = about_to_land(:left)
  later = Activity.flying(Body { at: Point { x: 728, y: 300 }, vx: 0, vy: 0 }, :leapt)
  (first, second) = each((sooner, later), (later, sooner))
  scene = Scene { phase: 0, activities: [first, second, :riding(:left), resting] }
  expect scene.seesaw_opening(Rig.new()) == Opening { end: :left, ready_in: 20 }
}

test "a tumbler on a platform remembers whether they leapt there" {
  launch = each(Launch.all)
  shelf = platform(60, 5)
  landing = fly_on(rig_of([shelf]), 0, Body { at: Point { x: 968, y: 193 }, vx: 0, vy: -9 }, launch)
  expect landing is :heading(_, stance) and stance.came_by_leap == (launch is :leapt)
}

test "a tumbler with no safe leap from the ladder keeps waiting there" {
  // Trampolines roof the seesaw over, and no platform is in reach.
  rig = rig_of([
    trampoline(20, 8),
    trampoline(27, 8),
    trampoline(34, 8),
    trampoline(41, 8),
    trampoline(48, 8),
  ])
  expect run(Scene.opening(), rig, 300).activity(:greta) is :waiting(_)
}

test "the act carries on after landings on both ends at once" {
  scene = Scene {
    phase: 0,
    activities: [:riding(:left), about_to_land(:left), about_to_land(:right), resting],
  }

  next = scene.next(Rig.new())
  expect next.activity(:pip) is :flying(_, :thrown)
  expect next.activities[1..3] == [:riding(:left), :riding(:right)]
  expect run(next, Rig.new(), 180).activity(:otto) != :riding(:right)
}

test "in a bare ring everybody gets to take off again, wherever the troupe was left" {
  places: List<Activity> = [
    :riding(:left),
    :riding(:right),
    about_to_land(:left),
    about_to_land(:right),
    :waiting(Stance { perch: ring.ladder_top, cues_waited: leap.patience }),
    :sliding(Point { x: 968, y: 160 }),
    resting,
  ]

  start = [each(places), each(places), each(places), each(places)]
  var scene = Scene { phase: 0, activities: start }, grounded = Set.of(Tumbler.all)
  for _ in 0..1000 {
    next = scene.next(Rig.new())
    grounded.retain(tumbler => {
      scene.activity(tumbler) is :flying(_, _) or next.activity(tumbler) is not :flying(_, _)
    })

    if grounded.is_empty() { break }
    scene = next
  }

  expect grounded.is_empty()
}

test "a stranded tumbler slides down a rope and goes back to the ladder" {
  corner = platform(74, 2)
  stranded = Activity.waiting(Stance { perch: corner.cell })
  scene = Scene { phase: 0, activities: [stranded, :riding(:left), resting, resting] }
  expect run(scene, rig_of([corner]), 100).activity(:pip) is :sliding(_)
  expect run(scene, rig_of([corner]), 130).activity(:pip) is :heading(_, stance)
    and stance.perch == ring.ladder_top
}

test "tumblers who start on one spot climb the ladder in single file" {
  start = off_to_ladder(300)
  scene = run(Scene { phase: 0, activities: [start, start, start, :riding(:left)] }, Rig.new(), 60)
  heights = scene.activities.map(activity => activity.position().y)
  expect heights[0] - heights[1] >= 64 and heights[1] - heights[2] >= 64 and heights[2] > 0
}

test "in any rig, nobody who jumps misses, nobody teleports and the seesaw has a rider" (
  seed: u64,
) {
  rig = random_rig(seed)
  var scene = Scene.opening()
  for _ in 0..600 {
    next = scene.next(rig)
    expect next.activities.any(activity => activity is :riding(_))
    for tumbler in Tumbler.all {
      (before, after) = (scene.activity(tumbler), next.activity(tumbler))
      if before is :waiting(_) and after is :flying(_, _) {
        expect scene.phase % 12 == Int(tumbler)
      }

      if before is :flying(_, :leapt) { expect after is not :falling(_) }
      expect (after.position().y - before.position().y).abs() <= 2 * ring.cell_height

      // A landing anywhere on one half of the board puts a tumbler in that half's seat.
      to_seat = if after is :riding(_) { 5 * ring.cell_width } else { 0 }
      expect (after.position().x - before.position().x).abs() <= 10 + to_seat
    }

    scene = next
  }
}
