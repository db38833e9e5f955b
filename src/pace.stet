// How fast the act runs. A frame is drawn as often as a tick goes by at the normal pace.

pub const ticks_per_second = 25

pub table Pace | ticks_per_frame: Int {
  paused       | 0
  normal       | 1
  fast         | 12
}
