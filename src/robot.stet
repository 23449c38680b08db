// The tin robot, while it's out. It keeps to its belt's row, whichever way gravity pulls.
import ./space { Area, Body, Side }
import ./switches { Switch }

pub const grams = 20

// `plate` is where it's going.
pub data Robot { x: Int, plate: Area }

// Returns the robot as it sets off, or none unless the child stands on a shut gate's belt.
pub fn set_off(child: Body, gravity: Side, all_switches: [Switch]) -> Robot? {
  column = child.column() + child.width / 2
  feet = Area {
    column,
    row: if gravity is :floor { child.area().bottom() - 1 } else { child.row() },
  }

  switch = try all_switches.first_where(switch => {
    child.is_grounded
      and not switch.is_open
      and switch.side == gravity
      and switch.belt().overlaps(feet)
  })

  Robot { x: space.middle_of(column), plate: switch.plate() }
}

pub fn Robot.area(self) -> Area { Area { column: @x.floor_div(space.cell), row: @plate.row } }

// Returns the robot after one more tick.
pub fn Robot.walked(self) -> Robot {
  if @area().overlaps(@plate) { self } else { Robot { ..self, x: @x + switches.belt_speed } }
}
