// The act as it runs on one rig, and the judge that notices when it repeats.
import ./act { Scene }
import ./applause { Feat }
import ./future { later }
import ./rigging { Rig }
import ./troupe { Tumbler }

// What happened over a stretch of the act.
pub data Tally {
  ticks: Size = 0,
  applause: Size = 0,
  hoops: Size = 0,
  falls: Size = 0,
  ticks_on_floor: Size = 0,
}

// This is the act's only panic. It takes a count of 2^56, which is centuries of fast forward.
pub fn count_up(count: Size, amount: Size) -> Size {
  Size.of(count + amount) else panic("a count has run out of room")
}

fn Tally.after(self, scene: Scene, feat: Feat) -> Tally {
  Tally {
    ticks: count_up(@ticks, 1),
    applause: count_up(@applause, feat.points()),
    hoops: count_up(@hoops, feat.hoops),
    falls: count_up(@falls, falls_in(scene)),
    ticks_on_floor: count_up(@ticks_on_floor, on_floor_in(scene)),
  }
}

fn on_floor_in(scene: Scene) -> Size {
  scene.activities.count(activity => activity.position().y == 0)
}

// How many tumblers have just landed in the net.
fn falls_in(scene: Scene) -> Size {
  claim (result > 0) == any tumbler: Tumbler { scene.activity(tumbler).has_just_hit_net() }

  scene.activities.count(activity => activity.has_just_hit_net())
}

fn Tally.since(self, earlier: Tally) -> Tally {
  Tally {
    ticks: @ticks - earlier.ticks,
    applause: @applause - earlier.applause,
    hoops: @hoops - earlier.hoops,
    falls: @falls - earlier.falls,
    ticks_on_floor: @ticks_on_floor - earlier.ticks_on_floor,
  }
}

pub type Verdict = stalled | has_falls | endless

// The verdict on one lap of a loop. Anyone aloft earns applause, so silence means that nobody flew.
pub fn Tally.verdict(self) -> Verdict {
  if @falls > 0 { :has_falls } else if @applause == 0 { :stalled } else { :endless }
}

pub type Routine {
  pub readonly rig: Rig,
  pub readonly scene: Scene,
  // One lap of the loop, once the act has come back to an earlier scene.
  pub readonly lap: Tally? = none,
  pub readonly tally: Tally = Tally {},
  // The tally at each earlier scene. A loop has to bring the hoops back around, so it's enough to
  // keep the scenes whose phase is 0.
  seen: Map<Scene, Tally> = Map(),
}
  claim every earlier, then in @seen { leads_to(@rig, earlier, then, @scene, @tally) }
  // Once there's a lap, every scene from then on comes back exactly, a lap later.
  claim if @lap is some(lap) { lap.ticks > 0 and later(@rig, @scene, lap.ticks) == @scene }
  // If that lap had no falls, then the next has none either.
  claim if @lap is some(lap) and lap.falls == 0 { stays_out_of_net(@rig, @scene, lap.ticks) }

spec fn stays_out_of_net(rig: Rig, scene: Scene, ticks: Int) -> Bool {
  every tick in 0..ticks { falls_in(later(rig, scene, tick)) == 0 }
}

// Whether the tallies at two scenes tell the truth about the stretch between them.
spec fn leads_to(rig: Rig, earlier: Scene, then: Tally, scene: Scene, now: Tally) -> Bool {
  ticks = now.ticks - then.ticks
  ticks > 0
    and later(rig, earlier, ticks) == scene
    and then.applause <= now.applause
    and then.hoops <= now.hoops
    and then.ticks_on_floor <= now.ticks_on_floor
    and then.falls <= now.falls
    and (then.falls < now.falls or stays_out_of_net(rig, earlier, ticks))
}

// However long the player watches an endless routine, it keeps repeating, and nobody falls.
pub proof fn endless_is_forever(routine: Routine, lap: Tally, ticks: Int) {
  require routine.lap == lap, lap.verdict() == :endless, ticks >= 0

  claim later(routine.rig, routine.scene, ticks + lap.ticks)
    == later(routine.rig, routine.scene, ticks)
  claim falls_in(later(routine.rig, routine.scene, ticks)) == 0

  if ticks > 0 { endless_is_forever(routine, lap, ticks - 1) }
  if ticks >= lap.ticks { endless_is_forever(routine, lap, ticks - lap.ticks) }
}

// The harm itself, whatever the tally counts: nobody in an endless routine is ever falling or
// netted.
pub proof fn nobody_misses(routine: Routine, lap: Tally, tumbler: Tumbler, ticks: Int) {
  require routine.lap == lap, lap.verdict() == :endless, ticks >= 0

  claim later(routine.rig, routine.scene, ticks).activity(tumbler) is not :falling(_)
    | :in_net(_, _)

  scene = later(routine.rig, routine.scene, ticks)
  prove every more: Int {
    if more >= 0 {
      not later(routine.rig, scene, more).activity(tumbler).has_just_hit_net()
    }
  } by {
    future.ticks_add_up(routine.rig, routine.scene, ticks, more)
    endless_is_forever(routine, lap, ticks + more)
  }

  if scene.activity(tumbler) is :falling(_) {
    more = future.ticks_to_net(routine.rig, scene, tumbler)
    future.a_fall_ends_in_the_net(routine.rig, scene, tumbler)
    future.ticks_add_up(routine.rig, routine.scene, ticks, more)
    endless_is_forever(routine, lap, ticks + more)
  }

  future.time_in_the_net_runs_out(routine.rig, scene, tumbler, lap.ticks)
  future.ticks_add_up(routine.rig, routine.scene, ticks, lap.ticks)
  endless_is_forever(routine, lap, ticks)
}

pub fn Routine.new(take rig: Rig, scene: Scene) -> Routine { Routine { rig, scene } }

// The act goes on from where it is, but what it did on the old rig is no evidence of a loop.
pub fn Routine.change_rig(edit self, take rig: Rig) {
  scene = @scene.on_new_rig(rig)
  self = Routine.new(rig, scene)
}

pub fn Routine.tick(edit self) -> Feat {
  claim never panics except [count_up]

  feat = applause.feat(@rig, @scene)
  if @lap is none and @scene.phase == 0 { @seen[@scene] = @tally }
  @tally = @tally.after(@scene, feat)
  @scene = @scene.next(@rig)
  prove every ticks: Int {
    if ticks >= 0 {
      later(@rig, @scene, ticks) == later(@rig, old @scene, ticks + 1)
    }
  } by {
    future.ticks_add_up(@rig, old @scene, 1, ticks)
  }

  if @lap is none and @seen.get(@scene) is some(earlier) { @lap = @tally.since(earlier) }

  feat
}
