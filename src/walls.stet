// What it means to stay out of the walls, a cell at a time. Only claims use these, and they share
// nothing with the code that stops a body, so that a slip there can't change them too.
import ./arcade { Arcade }
import ./money { Loose }
import ./space { Area, Body, Side, cell }

pub spec fn is_solid(layout: Arcade, column: Int, row: Int) -> Bool {
  not (0 <= row < space.rows)
    or column >= layout.shop_column + arcade.shop_width - arcade.counter_width
    or (column >= layout.shop_column and row < space.rows - arcade.doorway_height)
    or layout.obstacles.any(obstacle => obstacle.area.has_cell(column, row))
    or layout.switches.any(switch => switch.bars(column, row))
}

pub spec fn is_clear(layout: Arcade, left: Int, top: Int, width: Int, height: Int) -> Bool {
  every column in left..left + width {
    every row in top..top + height { not is_solid(layout, column, row) }
  }
}

pub spec fn has_room(layout: Arcade, body: Body) -> Bool {
  is_clear(layout, body.x.floor_div(cell), body.y.floor_div(cell), body.width, body.height)
}

// Whether a body got from one place to the next without touching anything solid. It can't have
// jumped a cell, or squeezed between two corners.
pub spec fn is_clear_step(layout: Arcade, from: Body, to: Body) -> Bool {
  (left, top) = (from.x.floor_div(cell), from.y.floor_div(cell))
  (new_left, new_top) = (to.x.floor_div(cell), to.y.floor_div(cell))
  goes_around_corner = is_clear(layout, new_left, top, to.width, to.height)
    or is_clear(layout, left, new_top, to.width, to.height)
  to.width == from.width
    and to.height == from.height
    and -1 <= new_left - left <= 1
    and -1 <= new_top - top <= 1
    and goes_around_corner
    and has_room(layout, to)
}

pub spec fn has_stepped_from(layout: Arcade, before: [Loose], piece: Loose) -> Bool {
  any earlier in before {
    earlier.kind == piece.kind and is_clear_step(layout, earlier.body, piece.body)
  }
}

// Whether a piece in this cell could get into `goal` in this many steps, with no wall in its way.
pub spec fn can_get_to(layout: Arcade, column: Int, row: Int, goal: Area, steps: Int) -> Bool {
  if goal.has_cell(column, row) { return true }
  steps > 0 and any across in -1..=1 {
    any down in -1..=1 {
      not is_solid(layout, column + across, row + down)
        and not (is_solid(layout, column + across, row) and is_solid(layout, column, row + down))
        and can_get_to(layout, column + across, row + down, goal, steps - 1)
    }
  }
}

// Whether gravity holds a piece against something solid.
pub spec fn is_resting(layout: Arcade, piece: Body, gravity: Side) -> Bool {
  down = if gravity is :floor { 1 } else { -1 }
  piece.y_speed == 0 and is_solid(layout, piece.x.floor_div(cell), piece.y.floor_div(cell) + down)
}
