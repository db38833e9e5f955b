import ./helpers { hoop, platform, rig_of }
import ./rigging { Prop }

const on_ladder = Stance { perch: ring.ladder_top }
const left_is_up = Opening { end: :left, ready_in: 0 }

fn chosen(props: [Prop], stance: Stance, phase: Phase = 0, opening: Opening = left_is_up) -> Arc? {
  rig = rig_of(props)
  flight.predict(rig, phase, try choose(rig, phase, stance, opening))
}

test "from the ladder, a tumbler goes for whichever end is up" {
  end = each(End.all)
  arc = chosen([], on_ladder, opening: Opening { end, ready_in: 0 })
  expect arc?.ending == :seesaw(end, 28)
}

test "a tumbler waits until the seesaw's next rider will have landed" {
  expect chosen([], on_ladder, opening: Opening { end: :left, ready_in: 40 }) is none
}

test "a tumbler with nothing safe in reach stays put, however long they've waited" {
  corner = platform(74, 2)
  expect chosen([corner], Stance { perch: corner.cell, cues_waited: each(0, patience) }) is none
}

test "a tumbler waits for a hoop to open, but only so long" {
  props = [hoop(27, 15)]
  tired = Stance { ..on_ladder, cues_waited: patience }
  expect chosen(props, on_ladder, phase: 0)?.hoops == 1
  expect chosen(props, on_ladder, phase: 12) is none
  expect chosen(props, tired, phase: 12)?.hoops == 0
}

test "a tumbler shows off once, and then goes back to the seesaw" {
  props = [platform(56, 6), hoop(65, 11), platform(74, 6)]
  stance = Stance { perch: props[0].cell, cues_waited: patience }
  expect chosen(props, stance)?.ending == :platform(props[2].cell)
  expect chosen(props, Stance { ..stance, came_by_leap: true })?.ending is some(:seesaw(:left, _))
}
