import ./act { Scene }
import ./helpers { platform, rig_of }
import ./rigging { Prop }

fn verdict_on(props: [Prop], scene: Scene = Scene.opening()) -> Text {
  var routine = Routine.new(rig_of(props), scene)
  while routine.lap is none { _ = routine.tick() }
  verdict_text(routine)
}

test "each kind of loop has its own verdict" {
  expect verdict_on([]) == "It repeats every 155.5s, but with 48 falls. Catch every throw!"
  expect verdict_on([], Scene { phase: 0, activities: [:riding(:left); 4] })
    == "The act has stalled, since nobody has a safe leap."
  expect verdict_on([platform(23, 3), platform(57, 3)])
    == "★ ENDLESS ★  13.4s a lap, 0 hoops, 147 applause/s, never touches the floor"
}
