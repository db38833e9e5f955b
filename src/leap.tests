import random
import ./flight { Ending }
import ./helpers { hoop, platform, random_rig, rig_of }
import ./rigging { Prop }

const on_ladder = Stance { perch: ring.ladder_top }
const left_is_up = Opening { end: :left, ready_in: 0 }

fn chosen(props: [Prop], stance: Stance, phase: Phase = 0, opening: Opening = left_is_up) -> Arc? {
  rig = rig_of(props)
  flight.predict(rig, phase, try choose(rig, phase, stance, opening))
}

test "from the ladder, a tumbler goes for whichever end is up" {
  end = each(End.all)
  arc = chosen([], on_ladder, opening: Opening { end, ready_in: 0 })
  expect arc?.ending == :seesaw(end, 28)
}

test "a tumbler waits until the seesaw's next rider will have landed" {
  expect chosen([], on_ladder, opening: Opening { end: :left, ready_in: 40 }) is none
}

test "a tumbler with nothing safe in reach stays put, however long they've waited" {
  corner = platform(74, 2)
  expect chosen([corner], Stance { perch: corner.cell, cues_waited: each(0, patience) }) is none
}

test "a tumbler waits for a hoop to open, but only so long" {
  props = [hoop(27, 15)]
  tired = Stance { ..on_ladder, cues_waited: patience }
  expect chosen(props, on_ladder, phase: 0)?.hoops == 1
  expect chosen(props, on_ladder, phase: 12) is none
  expect chosen(props, tired, phase: 12)?.hoops == 0
}

test "a tumbler shows off once, and then goes back to the seesaw" {
  props = [platform(56, 6), hoop(65, 11), platform(74, 6)]
  stance = Stance { perch: props[0].cell, cues_waited: patience }
  expect chosen(props, stance)?.ending == :platform(props[2].cell)
  expect chosen(props, Stance { ..stance, came_by_leap: true })?.ending is some(:seesaw(:left, _))
}

// A plain model of the choice, from NOTES.md. It shares only `fly` with the code.
data Attempt {
  takeoff: Body,
  ending: Ending? = none,
  ticks: Int = 0,
  hoops: Int = 0,
  has_bounced: Bool = false,
}

fn attempt(rig: Rig, phase: Int, takeoff: Body) -> Attempt {
  var tried = Attempt { takeoff }, body = takeoff
  while tried.ending is none and tried.ticks < 12 * 25 {
    move = flight.fly(rig, (phase + tried.ticks) % 48, body)
    body = move.body
    tried.ending = move.ending
    tried.ticks += 1
    tried.hoops += move.hoops
    if move.is_bounce { tried.has_bounced = true }
  }

  tried
}

fn worthwhile_attempts(rig: Rig, phase: Int, perch: Perch) -> List<Attempt> {
  at = Point { x: perch.column * 16 + 8, y: (perch.row + 1) * 32 }
  attempts =
    List.filled_by(84, i => attempt(rig, phase, Body { at, vx: i / 4 - 10, vy: 4 + i % 4 * 4 }))
  attempts.filter(tried => match tried.ending {
    some(:platform(cell)) => cell != perch or tried.hoops > 0 or tried.has_bounced
    some(:seesaw(_, _)) => true
    some(:miss) | none => false
  })
}

fn Attempt.rank(self, came_by_leap: Bool) -> (Bool, Int, Bool, Bool) {
  throws = @ending is some(:seesaw(_, _))
  (came_by_leap and throws, @hoops, @has_bounced, throws)
}

test "a tumbler takes the best safe leap, and waits only while a better one is coming" (seed: u64) {
  rig = random_rig(seed)
  var rng = random.new(seed)
  for prop in [rigging.ladder_perch] + rig.props.filter(prop => prop.kind is :platform) {
    (phase, came_by_leap) = (rng.below(48), rng.below(2) == 0)
    opening = Opening { end: End.all[rng.below(2)], ready_in: rng.below(2) * rng.below(40) }
    stance = Stance { perch: prop.cell, came_by_leap, cues_waited: 8 }
    allowed = worthwhile_attempts(rig, phase, stance.perch).filter(tried => {
      some(:seesaw(end, _)) = tried.ending else return true
      end == opening.end and tried.ticks >= opening.ready_in + 10
    })

    takeoff = choose(rig, phase, stance, opening)
    expect (takeoff is none) == allowed.is_empty()
    taken = attempt(rig, phase, takeoff else continue)
    expect allowed.has(taken)
    expect allowed.all(other => other.rank(came_by_leap) <= taken.rank(came_by_leap))

    is_better_coming = [0, 12, 24, 36].any(delay => {
      worthwhile_attempts(rig, phase + delay, stance.perch)
        .any(other => other.rank(came_by_leap) > taken.rank(came_by_leap))
    })

    patient = Stance { ..stance, cues_waited: rng.below(8) }
    expect choose(rig, phase, patient, opening) == if is_better_coming { none } else { takeoff }
  }
}
