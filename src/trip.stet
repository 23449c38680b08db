// One trip through the arcade. It knows nothing about the screen or the clock.
import ./child { Child, Stride }
import ./space { Side }

const start_column = 24

pub type Trip {
  pub readonly child: Child,
  pub readonly gravity: Side = :floor,
  pub readonly ticks: Size = 0,
}

pub fn Trip.new() -> Trip { Trip { child: Child.new(start_column) } }

pub fn Trip.flip(edit self) {
  @gravity = @gravity.opposite()
  @child.start_somersault()
}

pub fn Trip.steer(edit self, stride: Stride) { @child.steer(stride) }

pub fn Trip.tick(edit self) {
  @ticks += 1
  @child.tick(@gravity, area => area.row < 0 or area.bottom() > space.rows)
}
