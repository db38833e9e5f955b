// The act as it runs, its recent past, and the judge that notices when it repeats on one rig.
import ./act { Act, Scene }
import ./applause { Feat }
import ./future { later }
import ./pace { ticks_per_second }
import ./rigging { Rig, hoop_period }
import ./ring
import ./rules
import ./tally { Tally, count_up }
import ./troupe { Tumbler }

// Arcs and misses stay on the screen for this long, and the act can be stepped back as far.
const recent_ticks = 10 * ticks_per_second

// At the furthest step back, the screen still shows the recent ticks from before that.
const remembered_ticks = 2 * recent_ticks

// A tick that has been played: the scene that it started from, and what happened in it.
pub data Step { scene: Scene, feat: Feat }

pub type Routine {
  pub readonly rig: Rig,
  pub readonly scene: Scene,
  // One lap of the loop, once the act has come back to an earlier scene.
  pub readonly lap: Tally? = none,
  pub readonly tally: Tally = Tally {},
  // The first scene on this rig.
  pub readonly start: ProofOnly<Scene>,
  // The tally at each earlier scene. A loop has to bring the hoops back around, so it's enough to
  // keep the scenes whose phase is 0.
  seen: Map<Scene, Tally> = Map(),
  // How many ticks were played with no lap. `seen` has the scenes that they started from.
  ticks_searched: Size = 0,
  // The latest ticks, newest first, including those on earlier rigs.
  pub readonly past: Deque<Step> = Deque(),
  // How many of them can be stepped back.
  pub readonly steps_back: Size = 0,
}
  claim @scene.has_footing(@rig)
  claim @tally.records(@rig, @start, @scene)
  claim every earlier, then in @seen {
    then.ticks < @ticks_searched and earlier.phase == 0 and then.records(@rig, @start, earlier)
  }
  // Until there's a lap, every scene whose phase was 0 has been kept, and none has come back.
  claim every tick in 0..@ticks_searched {
    if later(@rig, @start, tick).phase == 0 { @seen.get(later(@rig, @start, tick))?.ticks == tick }
  }
  // A lap is the loop that closed on the tick when the search ended.
  claim if @lap is some(lap) {
    @ticks_searched <= @tally.ticks
      and @seen.get(later(@rig, @start, @ticks_searched))?.ticks == @ticks_searched - lap.ticks
      and lap.records(
        @rig,
        later(@rig, @start, @ticks_searched),
        later(@rig, @start, @ticks_searched),
      )
  } else {
    @ticks_searched == @tally.ticks and not @seen.has(@scene)
  }
  // The ticks that can be stepped back are the latest on this rig, as they really were.
  claim @steps_back <= @past.size <= remembered_ticks
  claim @steps_back <= recent_ticks and @steps_back <= @tally.ticks
  claim every ago in 0..@steps_back {
    @past[ago].scene == later(@rig, @start, @tally.ticks - 1 - ago)
      and @past[ago].scene.has_footing(@rig)
      and @past[ago].feat == applause.feat(@rig, @past[ago].scene)
  }
  // Once there's a lap, every scene from then on comes back exactly, a lap later.
  claim if @lap is some(lap) { lap.ticks > 0 and lap.records(@rig, @scene, @scene) }

pub fn Routine.new(take rig: Rig, scene: Scene) -> Routine {
  proved require scene.has_footing(rig)

  Routine { rig, scene, start: proof_only(scene) }
}

pub fn Routine.act(self) -> Act { Act.new(@rig, @scene) }

// The act goes on from where it is, but what it did on the old rig is no evidence of a loop.
pub fn Routine.change_rig(edit self, take rig: Rig) {
  claim @rig == old rig and @is_restart_of(old self)

  scene = @scene.on_new_rig(rig)
  past = replace(edit @past, Deque())
  self = Routine { rig, scene, start: proof_only(scene), past }
}

// Whether an edit of `before` has just led to this, which has no verdict and an empty tally.
pub spec fn Routine.is_restart_of(self, before: Routine) -> Bool {
  @lap is none and @tally == Tally {} and rules.is_after_edit(@rig, before.scene, @scene)
}

pub fn Routine.tick(edit self) -> Feat {
  claim never panics except [count_up]
  claim @rig == old @rig and @scene == (old @scene).next(@rig) and @start == old @start
  claim result == applause.feat(@rig, old @scene)
  claim if old @lap is not none { @lap == old @lap }
  claim @tally.ticks == old @tally.ticks + 1 and @remembers_one_more_than(old self)
  claim @tally.applause == old @tally.applause + result.points()

  // The 250 is spelled out, here and in `App.tick`, so a slip in `recent_ticks` fails the proof.
  claim @steps_back == min(old @steps_back + 1, 250)

  prove later(@rig, @scene, 1) == @scene.next(@rig)
  proof if @lap is some(lap) { tally.lap_can_start_later(lap, @rig, @scene, 1) }
  feat = applause.feat(@rig, @scene)
  @past.push_front(Step { scene: @scene, feat })
  if @past.size > remembered_ticks { @past.pop_back() }
  @steps_back = min(@steps_back + 1, recent_ticks)
  if @lap is none and @scene.phase == 0 { @seen[@scene] = @tally }
  @tally = @tally.after(@scene, feat)
  if @lap is none { @ticks_searched = @tally.ticks }
  @scene = @scene.next(@rig)
  prove @tally.records(@rig, @start, @scene)
  if @lap is none and @seen.get(@scene) is some(earlier) {
    prove earlier.ticks < @tally.ticks and earlier.records(@rig, @start, @scene)
    proof future.ticks_add_up(@rig, @start, earlier.ticks, @tally.ticks - earlier.ticks)
    proof tally.totals_add_up(@rig, @start, earlier.ticks, @tally.ticks - earlier.ticks)
    @lap = @tally.since(earlier)
  }

  feat
}

// Undoes the last tick, with all that the judge learned from it, and returns that tick's feat.
pub fn Routine.step_back(edit self) -> Feat? {
  claim never panics
  claim (result is none) == (old @steps_back == 0)
  claim @rig == old @rig and @start == old @start
  claim if result is some(feat) {
    @tally.ticks == old @tally.ticks - 1
      and @steps_back == old @steps_back - 1
      and (old self).remembers_one_more_than(self)
      and @scene.next(@rig) == old @scene
      and feat == applause.feat(@rig, @scene)
      and @tally.applause == old @tally.applause - feat.points()
      and (@lap is none or @lap == old @lap)
  } else {
    identical(self, old self)
  }

  if @steps_back == 0 { return none }
  Step { scene, feat } = @past.remove(0)
  @steps_back -= 1
  then = @tally.before(scene, feat)
  if @ticks_searched > then.ticks {
    @ticks_searched = then.ticks
    @seen.swap_remove(scene)
    @lap = none
  }

  proof if @lap is some(lap) {
    future.ticks_add_up(@rig, @start, @ticks_searched, then.ticks - @ticks_searched)
    tally.lap_can_start_later(
      lap,
      @rig,
      later(@rig, @start, @ticks_searched),
      then.ticks - @ticks_searched,
    )
  }

  (@scene, @tally) = (scene, then)
  feat
}

// How many of the latest ticks the screen shows the arcs and misses of.
pub fn Routine.ticks_in_view(self) -> Size { min(@past.size, recent_ticks) }

// The scene that a recent tick led to. If an edit came next, this has whoever lost their platform
// falling already, which makes no arc or mark.
pub fn Routine.scene_ago(self, ticks: Size) -> Scene {
  require ticks <= @past.size

  if ticks == 0 { @scene } else { @past[ticks - 1].scene }
}

// In points a second, over the last two seconds.
pub fn Routine.recent_applause(self) -> Int {
  var points = 0
  for ago in 0..min(@past.size, 2 * ticks_per_second) { points += @past[ago].feat.points() }

  points / 2
}

// The scene this many ticks ago.
pub spec fn Routine.scene_before(self, ticks: Int) -> Scene {
  later(@rig, @start, @tally.ticks - ticks)
}

// Whether this past is one tick and then the earlier one, as far as there's room.
pub spec fn Routine.remembers_one_more_than(self, earlier: Routine) -> Bool {
  @past.size == min(earlier.past.size + 1, remembered_ticks)
    and every ago in 1..@past.size { @past[ago] == earlier.past[ago - 1] }
}

pub spec fn Routine.is_at_same_tick(self, other: Routine) -> Bool {
  (@rig, @scene, @tally, @lap) == (other.rig, other.scene, other.tally, other.lap)
    and @start == other.start
    and @steps_back == other.steps_back
}

// However a tick was reached, by going forward or back, it has the same scene, tally and verdict.
pub proof fn the_way_to_a_tick_is_forgotten(one: Routine, other: Routine) {
  require one.rig == other.rig, one.start == other.start, one.tally.ticks == other.tally.ticks

  claim one.scene == other.scene and one.tally == other.tally and one.lap == other.lap
}

pub proof fn a_replayed_tick_has_the_same_past(one: Routine, other: Routine, earlier: Routine) {
  require one.is_at_same_tick(other), one.steps_back > 0
  require one.remembers_one_more_than(earlier), other.remembers_one_more_than(earlier)

  claim one.past == other.past
}

// Whoever loses their platform to an edit is above the net, and lands in it right below.
pub proof fn a_lost_platform_ends_in_the_net(before: Routine, after: Routine, tumbler: Tumbler) {
  require after.is_restart_of(before),
    rules.loses_platform(after.rig, before.scene.activity(tumbler))

  spec stood = before.scene.activity(tumbler).position()
  spec ticks = future.ticks_to_net(after.rig, after.scene, tumbler)
  claim stood.y > ring.net_height
  claim later(after.rig, after.scene, ticks).activity(tumbler) is :in_net(x, _) and x == stood.x

  future.a_fall_ends_in_the_net(after.rig, after.scene, tumbler)
}

// If the act has ever come back to an earlier scene, there's a verdict within one turn of the
// hoops.
pub proof fn every_loop_is_noticed(routine: Routine, first: Int, again: Int) {
  require 0 <= first < again, again + hoop_period <= routine.tally.ticks
  require later(routine.rig, routine.start, first) == later(routine.rig, routine.start, again)

  claim routine.lap is not none

  scene = later(routine.rig, routine.start, first)
  wait = (hoop_period - scene.phase) % hoop_period
  future.hoops_keep_turning(routine.rig, scene, wait)
  future.ticks_add_up(routine.rig, routine.start, first, wait)
  future.ticks_add_up(routine.rig, routine.start, again, wait)
}
