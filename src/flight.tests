import ./helpers { hoop, platform, rig_of, trampoline }
import ./motion { Velocity }
import ./ring { Column }

// Lets a body go from row 15.
fn drop(props: [Prop], column: Column, vx: Velocity = 0, phase: Phase = 0) -> Arc? {
  predict(rig_of(props), phase, Body { at: Point { x: column * 16 + 8, y: 480 }, vx, vy: 0 })
}

test "a platform catches a body right to its edges, and the net gets the rest" {
  shelf = platform(60, 5)
  expect drop([shelf], each(56, 60, 64))?.ending == :platform(shelf.cell)
  expect drop([shelf], each(55, 65))?.ending == :miss
  expect drop([], 14)?.ending == :platform(ring.ladder_top)
}

test "a landing on the seesaw has an end and a speed" {
  expect drop([], 34) == Arc { ending: :seesaw(:left, 27), ticks: 28, hoops: 0, bounces: 0 }
  expect drop([], 46)?.ending == :seesaw(:right, 27)
  expect drop([], each(33, 47))?.ending == :miss
}

test "a body rises past a platform, and lands on it coming down" {
  shelf = platform(60, 8)
  arc = predict(rig_of([shelf]), 0, Body { at: Point { x: 968, y: 100 }, vx: 0, vy: 25 })
  expect arc?.ending == :platform(shelf.cell) and arc?.ticks == 43
}

test "flying into the side of the tent is a miss" {
  expect drop([], 78, vx: 8) == Arc { ending: :miss, ticks: 1, hoops: 0, bounces: 0 }
  expect drop([], 1, vx: -9)?.ticks == 1
}

test "a tilted trampoline sends a body its way" {
  (left, right) = (platform(50, 9), platform(74, 9))
  expect drop([trampoline(62, 11, :leftward), left, right], 62)?.ending == :platform(left.cell)
  expect drop([trampoline(58, 11, :rightward), left, right], 58)?.ending == :platform(right.cell)
}

test "a flight that never comes down has no prediction" {
  expect drop([trampoline(60, 5)], 60) is none
}

test "the same fall clears a hoop or clips it, by when it starts" {
  props = [hoop(60, 9), platform(60, 3)]
  through = drop(props, 60, phase: 28)
  expect through?.hoops == 1 and through?.ending == :platform(props[1].cell)
  expect drop(props, 60, phase: 4)?.ending == :miss
}

test "a throw that peaks inside a hoop, on one way through it, clears one hoop" {
  throw = Body { at: Point { x: 548, y: 196 }, vx: -4, vy: 17 }
  expect predict(rig_of([hoop(29, 10, lead: 24)]), 29, throw)?.hoops == 1
}

test "a level trampoline keeps a body's drift and its speed, but never bounces it feebly" {
  (speed, rebound) = each((5, 18), (18, 18), (27, 27))
  body = Body { at: Point { x: 968, y: 193 }, vx: 3, vy: -speed }
  expect fly(rig_of([trampoline(60, 5)]), 0, body)
    == Move { body: Body { at: Point { x: 971, y: 192 }, vx: 3, vy: rebound }, is_bounce: true }
}

test "a tumbler sees a flight's end up to 12 seconds ahead" {
  // Bouncing across a row of trampolines to the platform takes longer than that.
  rig = rig_of([trampoline(52, 5), trampoline(59, 5), trampoline(66, 5), platform(74, 5)])
  start = Body { at: Point { x: 790, y: 200 }, vx: 1, vy: 0 }
  var path: List<Body> = [start]
  loop {
    move = fly(rig, 0, path[path.size - 1])
    if move.ending is not none { break }
    path.push(move.body)
  }

  seen = predict(rig, 0, path[path.size - 300])
  expect seen?.ticks == 300 and seen?.ending == :platform(rig.props[3].cell)
  expect predict(rig, 0, path[path.size - 301]) is none
}
