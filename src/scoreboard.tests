import ./flight
import ./helpers {
  hoop, platform, random_rig, rig_of, rig_of_those_that_fit, run_to_verdict, trampoline,
}
import ./leap
import ./motion { Body }
import ./rigging { Prop }
import ./seesaw { End }

fn verdict_on(props: [Prop]) -> Text { verdict_text(run_to_verdict(rig_of(props))) }

test "each kind of loop has its own verdict" {
  expect verdict_on([]) == "It repeats every 155.5s, but with 48 falls. Catch every throw!"
  expect verdict_on([trampoline(38, 7)])
    == "The act has stalled. Clear a way from the ladder to the seesaw's high end."
  expect verdict_on([platform(23, 3), platform(57, 3)])
    == "★ ENDLESS ★  13.4s a lap, 0 hoops, 147 applause/s, never touches the floor"
}

test "an endless routine's line gives its hoops, and doesn't boast if somebody walks the floor" {
  props = [
    hoop(30, 12, 14),
    platform(47, 14),
    platform(37, 6),
    trampoline(23, 14),
    hoop(68, 10, 1),
    hoop(23, 3, 17),
  ]
  expect verdict_on(props) == "★ ENDLESS ★  13.4s a lap, 3 hoops, 34 applause/s"
}

test "only an endless routine gets the gold banner" {
  (prop, verdict) = each(
    (platform(34, 8), tally.Verdict.endless),
    (trampoline(38, 7), tally.Verdict.stalled),
    (hoop(70, 15), tally.Verdict.has_falls),
  )

  var state = App.new(), frame = Frame.new((columns, 1))
  state.obey(:move(i8(prop.cell.column - 57), i8(prop.cell.row - 3)))
  state.obey(:add(prop.kind))
  while state.routine.lap is none { state.single_step() }
  expect state.routine.lap?.verdict() == verdict
  draw_verdict(edit frame, 0, state)
  is_gold = frame.runs()[0].any(run => run.style.background == Ink.night.on(:gold).background)
  expect is_gold == (verdict == :endless)
}

test "a stall names the high end when there's a safe leap onto the rider's own end" {
  routine = run_to_verdict(rig_of([trampoline(38, 7)]))
  expect routine.lap?.verdict() == :stalled
  expect ends_in_reach(routine, :otto).has(routine.scene.low_end())
  expect verdict_text(routine).contains("Clear a way from the ladder to the seesaw's high end.")
}

test "in any stall, the line names the way that's really blocked" (seed: u64) {
  // Few rigs stall without this trampoline.
  rig = rig_of_those_that_fit([trampoline(38, 7)] + random_rig(seed).props)
  routine = run_to_verdict(rig, limit: 1000)
  if routine.lap?.verdict() != :stalled { return }

  waiting = Tumbler.all.filter(tumbler => routine.scene.activity(tumbler) is :waiting(_))
  expect not waiting.is_empty()
  for tumbler in waiting {
    expect routine.scene.activity(tumbler).position() == leap.mark(ring.ladder_top)
    expect not ends_in_reach(routine, tumbler).has(routine.scene.low_end().other())
  }

  expect verdict_text(routine).contains("from the ladder to the seesaw's high end")
}

// The ends of the seesaw that a waiting tumbler could land on, by any takeoff on any of their cues.
fn ends_in_reach(routine: Routine, tumbler: Tumbler) -> Set<End> {
  :waiting(stance) = routine.scene.activity(tumbler) else panic("they aren't waiting")
  var ends = Set<End>()
  for cue in Int(tumbler)..48 by 12 {
    for i in 0..84 {
      takeoff = Body { at: leap.mark(stance.perch), vx: i / 4 - 10, vy: 4 + i % 4 * 4 }
      arc = flight.predict(routine.rig, cue + 1, takeoff)
      if arc?.ending is some(:seesaw(end, _)) { ends.add(end) }
    }
  }

  ends
}
