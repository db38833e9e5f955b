// Whether a tumbler on a platform jumps, and along which arc.
import ./flight { Arc }
import ./motion { Body }
import ./rigging { Phase, Rig, hoop_period }
import ./ring { Perch, Point }
import ./seesaw { End }

// A tumbler jumps only on a cue, which comes this many ticks after the last. Cues soak up small
// differences in timing, which lets an act settle into a loop.
pub const cue_period = 12

// How many cues a tumbler lets pass in the hope of a better arc.
pub const patience = 8

// How many ticks a rider gets to stand on the seesaw before anyone means to throw them.
const settling_time = 10

const strongest_run = 10
const springs = [4, 8, 12, 16]

pub type Cues = Int where 0 <= it <= patience

pub data Stance { perch: Perch, came_by_leap: Bool = false, cues_waited: Cues = 0 }

// The end of the seesaw where a landing will throw someone, from `ready_in` ticks on.
pub data Opening { end: End, ready_in: Int }

// The spot in the middle of a platform that tumblers jump from.
pub fn mark(perch: Perch) -> Point { Point { x: perch.middle_x(), y: perch.top() } }

// Returns the takeoff, or none to wait for another cue.
pub fn choose(rig: Rig, phase: Phase, stance: Stance, opening: Opening) -> Body? {
  claim if result is some(takeoff) {
    takeoff.at == mark(stance.perch) and flight.ends_safely(rig, phase, takeoff, flight.foresight)
  }

  // A leap for the seesaw is aimed at the end that's open.
  claim if result is some(takeoff) {
    flight.predict(rig, phase, takeoff) is some(arc)
      and if arc.ending is :seesaw(end, _) { end == opening.end and arc.ticks > opening.ready_in }
  }

  useful = safe_leaps(rig, phase, stance.perch).filter(leap => suits(opening, leap.arc))
  best = try useful.max_by(leap => (appeal(stance, leap.arc), neatness(leap.arc)))
  is_worth_waiting = stance.cues_waited < patience and can_beat(rig, phase, stance, best.arc)
  if is_worth_waiting { none } else { best.takeoff }
}

data Leap { takeoff: Body, arc: Arc }

fn safe_leaps(rig: Rig, phase: Phase, perch: Perch) -> List<Leap> {
  claim every leap in result {
    leap.takeoff.at == mark(perch)
      and flight.ends_safely(rig, phase, leap.takeoff, flight.foresight)
      and flight.predict(rig, phase, leap.takeoff) == leap.arc
  }

  var leaps = List<Leap>()
  for vy in springs {
    for vx in -strongest_run..=strongest_run {
      takeoff = Body { at: mark(perch), vx, vy }
      arc = flight.predict(rig, phase, takeoff) else continue
      if arc.ending is not :miss and not is_hop_on_the_spot(perch, arc) {
        leaps.push(Leap { takeoff, arc })
      }
    }
  }

  leaps
}

fn is_hop_on_the_spot(perch: Perch, arc: Arc) -> Bool {
  arc.ending == :platform(perch) and arc.hoops == 0 and arc.bounces == 0
}

// Nobody means to land on a rider, or on a board that has nobody to throw.
fn suits(opening: Opening, arc: Arc) -> Bool {
  :seesaw(end, _) = arc.ending else return true
  end == opening.end and arc.ticks - settling_time >= opening.ready_in
}

// Whether some cue has a more appealing arc, given the seesaw at its best.
fn can_beat(rig: Rig, phase: Phase, stance: Stance, arc: Arc) -> Bool {
  for delay in 0..hoop_period by cue_period {
    later = safe_leaps(rig, (phase + delay) % hoop_period, stance.perch)
    if later.any(leap => appeal(stance, leap.arc) > appeal(stance, arc)) { return true }
  }

  false
}

// Tricks come first. But a tumbler who has just had a leap of their own puts the seesaw first, or
// two platforms with a hoop between them would leave its rider standing forever.
fn appeal(stance: Stance, arc: Arc) -> (Int, Int) {
  tricks = 2 * arc.hoops + min(arc.bounces, 1)
  throws = if arc.ending is :seesaw(_, _) { 1 } else { 0 }
  if stance.came_by_leap { (throws, tricks) } else { (tricks, throws) }
}

// Settles a tie: the hardest landing on the seesaw, or else the platform that's nearest to it, and
// then the longest time in the air.
fn neatness(arc: Arc) -> (Int, Int) {
  landing = match arc.ending {
    :seesaw(_, speed) => Int(speed)
    :platform(cell) => -(cell.column - ring.seesaw_pivot.column).abs()
    :miss => -ring.columns
  }

  (landing, arc.ticks)
}
