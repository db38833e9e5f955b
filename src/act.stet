// The state of the whole act, and how it moves on by one tick.
import bytes { Bytes }
import ./flight
import ./hoops
import ./leap { Opening, Stance }
import ./motion { Body }
import ./rigging { Phase, Rig }
import ./ring { Perch, Point, X }
import ./rules
import ./seesaw { End, Energy }
import ./troupe { Activity, Launch, Tumbler }

// In units a tick.
const walking_speed = 7
const climbing_speed = 6
const sliding_speed = 10

// The room that a tumbler leaves for the one ahead in a queue.
const queue_gap = 64

// Everything that moves. The next scene follows from this and the rig alone, so it mustn't hold a
// score or a count of ticks, or it would never repeat. The seesaw's tilt follows from its riders.
pub data Scene { phase: Phase, activities: [Activity; troupe.size] }

pub fn Scene.opening() -> Scene {
  on_ladder = Activity.waiting(Stance { perch: ring.ladder_top })
  foot = ring.ladder_top.middle_x()
  Scene {
    phase: 0,
    activities: [:riding(:right), off_to_ladder(foot + 160), off_to_ladder(foot), on_ladder],
  }
}

pub fn Scene.activity(self, tumbler: Tumbler) -> Activity { @activities[Int(tumbler)] }

pub spec fn Scene.has_footing(self, rig: Rig) -> Bool {
  every tumbler: Tumbler { rules.has_footing(rig, @activity(tumbler)) }
}

// All that it takes to bring an act back, since its whole future follows from these.
pub type Act { pub readonly rig: Rig, pub readonly scene: Scene }
  // This is `Scene.has_footing`, in a form that can be tested when an act is read from a file.
  claim every activity in @scene.activities { rules.has_footing(@rig, activity) }

pub Act is Bytes

pub fn Act.new(take rig: Rig, scene: Scene) -> Act {
  proved require scene.has_footing(rig)

  Act { rig, scene }
}

// The scene after the rig has been edited. Anyone whose platform has gone drops into the net.
pub fn Scene.on_new_rig(self, rig: Rig) -> Scene {
  claim rules.is_after_edit(rig, self, result)

  var activities = @activities
  for edit activity in activities {
    if activity is :heading(_, stance) | :waiting(stance) and not rig.has_platform(stance.perch) {
      activity = :falling(Body { at: activity.position(), vx: 0, vy: 0 })
    }
  }

  Scene { phase: @phase, activities }
}

// Everyone acts on the same old scene, so their order doesn't matter.
pub fn Scene.next(self, rig: Rig) -> Scene {
  claim never panics
  claim terminates
  claim result.phase == hoops.turned(@phase)
  claim if @has_footing(rig) { result.has_footing(rig) }

  claim every tumbler: Tumbler {
    rules.jumps_only_safely(rig, result.phase, @activity(tumbler), result.activity(tumbler))
  }

  claim every tumbler: Tumbler {
    rules.misses_into_net(rig, @phase, @activity(tumbler), result.activity(tumbler))
  }

  claim every tumbler: Tumbler {
    rules.falls_only_by_missing(rig, @phase, @activity(tumbler), result.activity(tumbler))
  }

  claim every tumbler: Tumbler {
    rules.counts_each_fall_once(@activity(tumbler), result.activity(tumbler))
  }

  claim every tumbler: Tumbler {
    rules.reaches_floor_gently(@activity(tumbler), result.activity(tumbler))
  }

  claim every tumbler: Tumbler {
    rules.follows_flight(rig, @phase, @activity(tumbler), result.activity(tumbler))
  }

  claim every tumbler: Tumbler {
    rules.rides_where_they_came_down(@activity(tumbler), result.activity(tumbler))
  }

  claim every tumbler: Tumbler { rules.is_thrown_by_landings(self, result, tumbler) }

  // The whole troupe never stays on the seesaw, where no edit could get them going again.
  claim any tumbler: Tumbler {
    @activity(tumbler) is not :riding(_) or result.activity(tumbler) is not :riding(_)
  }

  var activities = @activities
  for index, tumbler in Tumbler.all { activities[index] = @next_activity(rig, tumbler) }
  prove every lander: Tumbler {
    every end: End {
      @is_landing(rig, lander, end)
        == (@activity(lander) is :flying(_, _) and activities[Int(lander)] == :riding(end))
    }
  }

  Scene { phase: hoops.turned(@phase), activities }
}

fn Scene.next_activity(self, rig: Rig, tumbler: Tumbler) -> Activity {
  match @activity(tumbler) {
    :heading(at, stance) => if @is_held_up(tumbler, at, stance.perch) {
      :heading(at, stance)
    } else {
      approach(at, stance)
    }
    :waiting(stance) => @consider_leap(rig, tumbler, stance)
    :flying(body, launch) => fly_on(rig, @phase, body, launch)
    :riding(end) if @has_to_climb_down(tumbler) => :sliding(end.seat())
    :riding(end) => @ride(rig, tumbler, end)
    :falling(body) => fall(body)
    :in_net(x, ticks) => if ticks > 0 { :in_net(x, ticks - 1) } else { off_to_ladder(x) }
    :sliding(at) => slide(at)
  }
}

fn off_to_ladder(x: X) -> Activity {
  :heading(Point { x, y: 0 }, Stance { perch: ring.ladder_top })
}

fn slide(at: Point) -> Activity {
  if at.y == 0 { return off_to_ladder(at.x) }
  :sliding(Point { ..at, y: toward(at.y, 0, sliding_speed) })
}

// Only the ladder's mark can be above a tumbler who's heading for it.
fn approach(at: Point, stance: Stance) -> Activity {
  mark = leap.mark(stance.perch)
  if at.x != mark.x {
    :heading(Point { ..at, x: toward(at.x, mark.x, walking_speed) }, stance)
  } else if at.y != mark.y {
    :heading(Point { ..at, y: toward(at.y, mark.y, climbing_speed) }, stance)
  } else {
    :waiting(stance)
  }
}

fn toward(from: Int, to: Int, speed: Int) -> Int { to.clamp(from - speed, from + speed) }

fn distance_to_mark(at: Point, perch: Perch) -> Int {
  mark = leap.mark(perch)
  (at.x - mark.x).abs() + (at.y - mark.y).abs()
}

// Ties go by the order of the troupe, so the head of a queue is never held up.
fn Scene.is_held_up(self, tumbler: Tumbler, at: Point, perch: Perch) -> Bool {
  own = distance_to_mark(at, perch)
  Tumbler.all.any(other => {
    theirs = match @activity(other) {
      :heading(there, stance) if stance.perch == perch => distance_to_mark(there, perch)
      :waiting(stance) if stance.perch == perch => 0
      else => return false
    }

    (theirs, Int(other)) < (own, Int(tumbler)) and own - theirs <= queue_gap
  })
}

// Each tumbler's cue is on a tick of their own, so two never go for the same end at once.
fn Scene.consider_leap(self, rig: Rig, tumbler: Tumbler, stance: Stance) -> Activity {
  if @phase % leap.cue_period != Int(tumbler) { return :waiting(stance) }
  if leap.choose(rig, hoops.turned(@phase), stance, @seesaw_opening(rig)) is some(takeoff) {
    :flying(takeoff, :leapt)
  } else if stance.cues_waited < leap.patience {
    :waiting(Stance { ..stance, cues_waited: stance.cues_waited + 1 })
  } else if stance.perch == ring.ladder_top {
    :waiting(stance)
  } else {
    :sliding(leap.mark(stance.perch))
  }
}

// The end opposite whoever will be the last to land on the seesaw, or else opposite its rider.
fn Scene.seesaw_opening(self, rig: Rig) -> Opening {
  var opening = Opening { end: @low_end().other(), ready_in: 0 }
  for activity in @activities {
    :flying(body, _) = activity else continue
    arc = flight.predict(rig, @phase, body) else continue
    if arc.ending is :seesaw(end, _) and arc.ticks > opening.ready_in {
      opening = Opening { end: end.other(), ready_in: arc.ticks }
    }
  }

  opening
}

pub fn Scene.low_end(self) -> End {
  if @load(:left) > @load(:right) { :left } else { :right }
}

fn Scene.load(self, end: End) -> Int {
  Tumbler.all.sum(tumbler => if @activity(tumbler) == :riding(end) {
    Int(tumbler.weight)
  } else {
    0
  })
}

fn fly_on(rig: Rig, phase: Phase, body: Body, launch: Launch) -> Activity {
  move = flight.fly(rig, phase, body)
  ending = move.ending else return :flying(move.body, launch)
  match ending {
    :platform(perch) => :heading(move.body.at, Stance { perch, came_by_leap: launch is :leapt })
    :seesaw(end, _) => :riding(end)
    :miss => :falling(move.body)
  }
}

// Someone who has missed drops straight down, behind the props.
fn fall(body: Body) -> Activity {
  if body.at.y <= ring.net_height { return :in_net(body.at.x, troupe.recovery_time) }
  :falling(Body { at: body.at, vx: 0, vy: min(body.vy, -1) }.moved())
}

// With everybody on the seesaw, nobody is left to land on it. The lightest is on top, so they go.
fn Scene.has_to_climb_down(self, tumbler: Tumbler) -> Bool {
  tumbler == troupe.lightest and @activities.all(activity => activity is :riding(_))
}

// Riders who share an end share the energy too.
fn Scene.ride(self, rig: Rig, tumbler: Tumbler, end: End) -> Activity {
  claim if any lander: Tumbler { @is_landing(rig, lander, end.other()) } {
    result is :flying(body, :thrown) and rules.is_throw_from(end, body)
  } else {
    result == :riding(end)
  }

  impacts = Tumbler.all.filter_map(lander => @impact(rig, lander, end.other()))
  if impacts.is_empty() { return :riding(end) }
  riders = @activities.count(activity => activity == :riding(end))
  :flying(seesaw.throw(end, tumbler.weight, impacts.sum() / riders), :thrown)
}

// Whether this tumbler lands on this end during the tick.
spec fn Scene.is_landing(self, rig: Rig, lander: Tumbler, end: End) -> Bool {
  @activity(lander) is :flying(body, _)
    and flight.fly(rig, @phase, body).ending is some(:seesaw(struck, _))
    and struck == end
}

fn Scene.impact(self, rig: Rig, lander: Tumbler, end: End) -> Energy? {
  claim (result is not none) == @is_landing(rig, lander, end)

  :flying(body, _) = @activity(lander) else return none
  some(:seesaw(struck, speed)) = flight.fly(rig, @phase, body).ending else return none
  if struck == end { seesaw.impact(lander.weight, speed) } else { none }
}
