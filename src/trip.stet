// One trip through the arcade. It knows nothing about the screen or the clock.
import ./arcade { Arcade }
import ./child { Child, Stride }
import ./space { Side }

const start_column = 30

// The shutter is a little slower than a walk, so time that's spent going back can be made up.
const shutter_speed = 28

// A child who gets further ahead than this pulls the shutter along, and so stays on the screen.
const longest_lead = 36 * space.cell

pub type Ending = at_counter | shut_in

pub type Trip {
  pub readonly arcade: Arcade,
  pub readonly child: Child,
  pub readonly gravity: Side = :floor,
  shutter_x: Int = 0,
  pub readonly ticks: Size = 0,
}

pub fn Trip.new(take arcade: Arcade) -> Trip { Trip { arcade, child: Child.new(start_column) } }

// The shutter has closed this column and everything to its left.
pub fn Trip.shutter_column(self) -> Int { @shutter_x.floor_div(space.cell) }

// Returns none while the trip goes on.
pub fn Trip.ending(self) -> Ending? {
  area = @child.body.area()
  if area.right() >= @arcade.counter_column() and @child.is_upright() { return :at_counter }
  if area.column <= @shutter_column() { :shut_in } else { none }
}

pub fn Trip.flip(edit self) {
  @gravity = @gravity.opposite()
  @child.start_somersault()
}

pub fn Trip.steer(edit self, stride: Stride) { @child.steer(stride) }

pub fn Trip.tick(edit self) {
  @ticks += 1
  @child.tick(@gravity, @arcade)
  @shutter_x = max(@shutter_x + shutter_speed, @child.body.x - longest_lead)
}
