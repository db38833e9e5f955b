import ./act { Scene }
import ./helpers { hoop, platform, rig_of, trampoline }
import ./rigging { Prop }

fn verdict_on(props: [Prop]) -> Text {
  var routine = Routine.new(rig_of(props), Scene.opening())
  while routine.lap is none { _ = routine.tick() }
  verdict_text(routine)
}

test "each kind of loop has its own verdict" {
  expect verdict_on([]) == "It repeats every 155.5s, but with 48 falls. Catch every throw!"
  expect verdict_on([trampoline(38, 7)]) == "The act has stalled, since nobody has a safe leap."
  expect verdict_on([platform(23, 3), platform(57, 3)])
    == "★ ENDLESS ★  13.4s a lap, 0 hoops, 147 applause/s, never touches the floor"
}

test "an endless routine's line gives its hoops, and doesn't boast if somebody walks the floor" {
  props = [
    hoop(30, 12, 14),
    platform(47, 14),
    platform(37, 6),
    trampoline(23, 14),
    hoop(68, 10, 1),
    hoop(23, 3, 17),
  ]
  expect verdict_on(props) == "★ ENDLESS ★  13.4s a lap, 3 hoops, 34 applause/s"
}
