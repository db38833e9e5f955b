// The act as it runs on one rig, and the judge that notices when it repeats.
import ./act { Scene }
import ./applause { Feat }
import ./future { later }
import ./rigging { Rig }
import ./tally { Tally, count_up }

pub type Routine {
  pub readonly rig: Rig,
  pub readonly scene: Scene,
  // One lap of the loop, once the act has come back to an earlier scene.
  pub readonly lap: Tally? = none,
  pub readonly tally: Tally = Tally {},
  // The first scene on this rig.
  pub readonly start: ProofOnly<Scene>,
  // The tally at each earlier scene. A loop has to bring the hoops back around, so it's enough to
  // keep the scenes whose phase is 0.
  seen: Map<Scene, Tally> = Map(),
}
  claim @tally.records(@rig, @start, @scene)
  claim every earlier, then in @seen {
    then.ticks < @tally.ticks and then.records(@rig, @start, earlier)
  }
  // Once there's a lap, every scene from then on comes back exactly, a lap later.
  claim if @lap is some(lap) { lap.ticks > 0 and lap.records(@rig, @scene, @scene) }

pub fn Routine.new(take rig: Rig, scene: Scene) -> Routine {
  Routine { rig, scene, start: proof_only(scene) }
}

// The act goes on from where it is, but what it did on the old rig is no evidence of a loop.
pub fn Routine.change_rig(edit self, take rig: Rig) {
  scene = @scene.on_new_rig(rig)
  self = Routine.new(rig, scene)
}

pub fn Routine.tick(edit self) -> Feat {
  claim never panics except [count_up]
  claim @rig == old @rig and @scene == (old @scene).next(@rig) and @start == old @start
  claim result == applause.feat(@rig, old @scene)
  claim if old @lap is not none { @lap == old @lap }

  prove later(@rig, @scene, 1) == @scene.next(@rig)
  proof if @lap is some(lap) { tally.lap_can_start_later(lap, @rig, @scene, 1) }
  feat = applause.feat(@rig, @scene)
  if @lap is none and @scene.phase == 0 { @seen[@scene] = @tally }
  @tally = @tally.after(@scene, feat)
  @scene = @scene.next(@rig)
  prove @tally.records(@rig, @start, @scene)
  if @lap is none and @seen.get(@scene) is some(earlier) {
    prove earlier.ticks < @tally.ticks and earlier.records(@rig, @start, @scene)
    proof future.ticks_add_up(@rig, @start, earlier.ticks, @tally.ticks - earlier.ticks)
    proof tally.totals_add_up(@rig, @start, earlier.ticks, @tally.ticks - earlier.ticks)
    @lap = @tally.since(earlier)
  }

  feat
}
