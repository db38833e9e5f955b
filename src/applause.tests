import ./helpers { hoop, rig_of }
import ./motion { Body }
import ./ring { Point }

test "bodies aloft multiply each other, and the hoops" {
  expect Feat { aloft: 0, hoops: 0 }.points() == 0
  expect Feat { aloft: 1, hoops: 0 }.points() == 1
  expect Feat { aloft: 3, hoops: 0 }.points() == 9
  expect Feat { aloft: 2, hoops: 1 }.points() == 204
}

test "a cleared hoop counts, but a clipped one doesn't, and nor does a fall through one" {
  at_hoop = Body { at: Point { x: 968, y: 310 }, vx: 0, vy: -10 }
  scene = Scene {
    phase: 0,
    activities: [:flying(at_hoop, :thrown), :falling(at_hoop), :riding(:left), :in_net(100, 0)],
  }

  expect feat(rig_of([hoop(60, 10)]), scene) == Feat { aloft: 1, hoops: 1 }
  expect feat(rig_of([hoop(60, 10, lead: 24)]), scene) == Feat { aloft: 1, hoops: 0 }
}
