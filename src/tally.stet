// What happened over a stretch of the act, and the verdict if that stretch is a lap.
import ./act { Scene }
import ./applause { Feat }
import ./future { later }
import ./rigging { Rig }
import ./troupe { Tumbler }

pub data Tally {
  ticks: Size = 0,
  applause: Size = 0,
  hoops: Size = 0,
  falls: Size = 0,
  ticks_on_floor: Size = 0,
}

// This is the act's only panic. It takes a count of 2^56, which is centuries of fast forward.
pub fn count_up(count: Size, amount: Size) -> Size {
  Size.of(count + amount) else panic("a count has run out of room")
}

pub fn Tally.after(self, scene: Scene, feat: Feat) -> Tally {
  Tally {
    ticks: count_up(@ticks, 1),
    applause: count_up(@applause, feat.points()),
    hoops: count_up(@hoops, feat.hoops),
    falls: count_up(@falls, falls_in(scene)),
    ticks_on_floor: count_up(@ticks_on_floor, on_floor_in(scene)),
  }
}

// Undoes `after`.
pub fn Tally.before(self, scene: Scene, feat: Feat) -> Tally { @since(Tally {}.after(scene, feat)) }

fn on_floor_in(scene: Scene) -> Size {
  claim (result > 0) == any tumbler: Tumbler { scene.activity(tumbler).position().y == 0 }

  scene.activities.count(activity => activity.position().y == 0)
}

// How many tumblers have just landed in the net.
pub fn falls_in(scene: Scene) -> Size {
  claim (result > 0) == any tumbler: Tumbler { scene.activity(tumbler).has_just_hit_net() }

  scene.activities.count(activity => activity.has_just_hit_net())
}

pub fn Tally.since(self, earlier: Tally) -> Tally {
  Tally {
    ticks: @ticks - earlier.ticks,
    applause: @applause - earlier.applause,
    hoops: @hoops - earlier.hoops,
    falls: @falls - earlier.falls,
    ticks_on_floor: @ticks_on_floor - earlier.ticks_on_floor,
  }
}

pub type Verdict = stalled | has_falls | endless

// The verdict on one lap of a loop. Anyone aloft earns applause, so silence means that nobody flew.
pub fn Tally.verdict(self) -> Verdict {
  if @falls > 0 { :has_falls } else if @applause == 0 { :stalled } else { :endless }
}

// The things that a tally adds up.
pub type Measure = applause | hoops | falls | ticks_on_floor

// What the tick that starts from this scene adds.
pub spec fn amount(rig: Rig, scene: Scene, measure: Measure) -> Int {
  claim result >= 0

  match measure {
    :applause => applause.feat(rig, scene).points()
    :hoops => applause.feat(rig, scene).hoops
    :falls => falls_in(scene)
    :ticks_on_floor => on_floor_in(scene)
  }
}

pub spec fn total(rig: Rig, start: Scene, ticks: Int, measure: Measure) -> Int {
  claim result >= 0

  if ticks <= 0 { return 0 }
  total(rig, start, ticks - 1, measure) + amount(rig, later(rig, start, ticks - 1), measure)
}

// Whether this tally tells the whole truth about the act's way from `start` to `end`.
pub spec fn Tally.records(self, rig: Rig, start: Scene, end: Scene) -> Bool {
  later(rig, start, @ticks) == end
    and @applause == total(rig, start, @ticks, :applause)
    and @hoops == total(rig, start, @ticks, :hoops)
    and @falls == total(rig, start, @ticks, :falls)
    and @ticks_on_floor == total(rig, start, @ticks, :ticks_on_floor)
}

pub proof fn totals_add_up(rig: Rig, start: Scene, first: Int, second: Int) {
  require first >= 0, second >= 0

  claim every measure: Measure {
    total(rig, start, first + second, measure)
      == total(rig, start, first, measure) + total(rig, later(rig, start, first), second, measure)
  }

  if second > 0 {
    totals_add_up(rig, start, first, second - 1)
    future.ticks_add_up(rig, start, first, second - 1)
  }
}

pub proof fn total_is_zero(rig: Rig, start: Scene, ticks: Int, measure: Measure) {
  claim (total(rig, start, ticks, measure) == 0)
    == every tick in 0..ticks { amount(rig, later(rig, start, tick), measure) == 0 }

  if ticks > 0 { total_is_zero(rig, start, ticks - 1, measure) }
}

// A loop adds up to the same, wherever in it the lap starts.
pub proof fn lap_can_start_later(lap: Tally, rig: Rig, scene: Scene, ticks: Int) {
  require lap.records(rig, scene, scene), ticks >= 0

  claim lap.records(rig, later(rig, scene, ticks), later(rig, scene, ticks))

  future.ticks_add_up(rig, scene, lap.ticks, ticks)
  totals_add_up(rig, scene, ticks, lap.ticks)
  totals_add_up(rig, scene, lap.ticks, ticks)
}
