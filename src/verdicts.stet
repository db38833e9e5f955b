// What each verdict means for the tumblers, however long the player goes on watching.
import ./future { later }
import ./routine { Routine }
import ./tally { Measure, Tally, amount, total }
import ./troupe { Activity, Tumbler }

spec fn activity_at(routine: Routine, ticks: Int, tumbler: Tumbler) -> Activity {
  later(routine.rig, routine.scene, ticks).activity(tumbler)
}

// Every lap to come returns to its first scene, with the same applause, hoops and falls.
pub proof fn a_lap_repeats_forever(routine: Routine, lap: Tally, ticks: Int) {
  require routine.lap == lap, ticks >= 0

  spec scene = later(routine.rig, routine.scene, ticks)
  claim later(routine.rig, routine.scene, ticks + lap.ticks) == scene
  claim lap.records(routine.rig, scene, scene)

  tally.lap_can_start_later(lap, routine.rig, routine.scene, ticks)
}

// The harm itself, whatever the tally counts: nobody is ever falling, or in the net.
pub proof fn nobody_misses(routine: Routine, lap: Tally, tumbler: Tumbler, ticks: Int) {
  require routine.lap == lap, lap.verdict() is :endless | :stalled, ticks >= 0

  claim activity_at(routine, ticks, tumbler) is not :falling(_) | :in_net(_, _)

  scene = later(routine.rig, routine.scene, ticks)
  if scene.activity(tumbler) is :falling(_) {
    future.a_fall_ends_in_the_net(routine.rig, scene, tumbler)
    more = future.ticks_to_net(routine.rig, scene, tumbler)
    future.ticks_add_up(routine.rig, routine.scene, ticks, more)
    stays_at_zero(routine, lap, :falls, ticks + more)
  }

  prove every more in 1..=lap.ticks {
    not later(routine.rig, scene, more).activity(tumbler).has_just_hit_net()
  } by {
    stays_at_zero(routine, lap, :falls, ticks + more)
  }

  future.time_in_the_net_runs_out(routine.rig, scene, tumbler, lap.ticks)
  a_lap_repeats_forever(routine, lap, ticks)
}

pub proof fn endless_has_a_flier(routine: Routine, lap: Tally) {
  require routine.lap == lap, lap.verdict() == :endless

  claim any tick in 0..lap.ticks {
    any tumbler: Tumbler { activity_at(routine, tick, tumbler) is :flying(_, _) }
  }

  tally.total_is_zero(routine.rig, routine.scene, lap.ticks, :applause)
}

// This and the next say that a loop is never denied the title without cause.
pub proof fn stalled_has_no_flier(routine: Routine, lap: Tally, tumbler: Tumbler, ticks: Int) {
  require routine.lap == lap, lap.verdict() == :stalled, ticks >= 0

  claim activity_at(routine, ticks, tumbler) is not :flying(_, _)

  stays_at_zero(routine, lap, :applause, ticks)
}

pub proof fn reported_falls_are_real(routine: Routine, lap: Tally) {
  require routine.lap == lap, lap.verdict() == :has_falls

  claim any tick in 0..lap.ticks {
    any tumbler: Tumbler { activity_at(routine, tick, tumbler) is :in_net(_, _) }
  }

  tally.total_is_zero(routine.rig, routine.scene, lap.ticks, :falls)
}

proof fn stays_at_zero(routine: Routine, lap: Tally, measure: Measure, ticks: Int) {
  require routine.lap == lap, total(routine.rig, routine.scene, lap.ticks, measure) == 0, ticks >= 0

  claim amount(routine.rig, later(routine.rig, routine.scene, ticks), measure) == 0

  tally.total_is_zero(routine.rig, routine.scene, lap.ticks, measure)
  if ticks >= lap.ticks {
    stays_at_zero(routine, lap, measure, ticks - lap.ticks)
    a_lap_repeats_forever(routine, lap, ticks - lap.ticks)
  }
}
