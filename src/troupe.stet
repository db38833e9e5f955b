// The tumblers, and what each of them can be doing.
import ./leap { Stance }
import ./motion { Body }
import ./ring { Point, X }
import ./seesaw { End, Weight }

pub table Tumbler | title: Str | weight: Weight {
  pip             | "Pip"      | 45
  mina            | "Mina"     | 55
  otto            | "Otto"     | 70
  greta           | "Greta"    | 85
}

pub const size = Tumbler.all.size
pub const lightest = Tumbler.pip

// How many ticks it takes to get out of the net.
pub const recovery_time = 16

pub type Recovery = Int where 0 <= it <= recovery_time
pub type Launch = leapt | thrown

pub type Activity =
  | heading(Point, Stance)  // Walking, climbing or queuing, on the way to a platform's mark.
  | waiting(Stance)
  | flying(Body, Launch)
  | riding(End)
  | falling(Body)  // After a miss.
  | in_net(X, ticks_left: Recovery)
  | sliding(Point)  // Down a rope, from a platform that has no leap or a seesaw that has everybody.

pub fn Activity.position(self) -> Point {
  match self {
    :heading(at, _) | :sliding(at) => at
    :waiting(stance) => leap.mark(stance.perch)
    :flying(body, _) | :falling(body) => body.at
    :riding(end) => end.seat()
    :in_net(x, _) => Point { x, y: ring.net_height }
  }
}

pub fn Activity.has_just_hit_net(self) -> Bool {
  self is :in_net(_, left) and left == recovery_time
}
