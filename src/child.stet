// The child: walking, falling and turning upright.
import ./arcade { Arcade }
import ./space { Area, Body, Side }
import ./walls

pub const size = 3  // in cells, each way
const fall_acceleration = 6

// How long the child stays upside down after a flip.
pub const somersault_ticks = 15

// A terminal doesn't say when a key is released, so a press lasts about until the key repeats.
const stride_ticks = 10

pub table Stride | speed: Int | fall_speed: Int {
  back           | -60        | 60
  walk           | 35         | 60
  swoop          | 80         | 90
}

pub type Child {
  pub readonly body: Body,
  pub readonly stride: Stride = :walk,
  stride_left: Size = 0,
  pub readonly somersault_left: Size = 0,
}
  claim @body.width == size and @body.height == size
  claim @body.is_within_speed_limit()
  claim @somersault_left <= somersault_ticks

// Returns a child who stands on the floor.
pub fn Child.new(column: Int) -> Child {
  (x, y) = (space.middle_of(column), space.middle_of(space.rows - size))
  Child { body: Body { x, y, width: size, height: size, is_grounded: true } }
}

pub fn Child.is_upright(self) -> Bool {
  // A trip's claims call this, so a slip here would change them along with the code.
  claim result == (@somersault_left == 0)

  @somersault_left == 0
}

// The cells where the child can catch money by hand, which go one past the body on every side.
pub fn Child.reach(self) -> Area {
  claim result.column == @body.column() - 1 and result.width == @body.width + 2
  claim result.row == @body.row() - 1 and result.height == @body.height + 2

  @body.area().grown(1)
}

pub fn Child.start_somersault(edit self) { @somersault_left = somersault_ticks }

pub fn Child.steer(edit self, stride: Stride) { (@stride, @stride_left) = (stride, stride_ticks) }

pub fn Child.tick(edit self, gravity: Side, arcade: Arcade) {
  claim if walls.has_room(arcade, old @body) { walls.is_clear_step(arcade, old @body, @body) }

  @body.x_speed = @stride.speed
  @body.pull(gravity, fall_acceleration, @stride.fall_speed)
  @body.move(gravity, area => arcade.blocks(area))

  if @somersault_left > 0 { @somersault_left -= 1 }
  if @stride_left > 0 { @stride_left -= 1 }
  if @stride_left == 0 { @stride = :walk }
}
