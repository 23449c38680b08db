// The tin robot's magnet, and which pieces it can draw to the child.
import ./arcade { Arcade }
import ./money { Loose }
import ./space { Area }
import ./switches
import ./walls

const range = 3  // in cells, on every side of the child

// The rule, for claims. The magnet takes any coin that has a way in, unless it could feed a gate.
pub spec fn is_attracted(piece: Loose, child: Area, layout: Arcade) -> Bool {
  opaque
  piece.kind is :dime | :nickel | :quarter | :half_dollar
    and not layout.switches.any(switch => switches.shut_with_piece_in_columns(switch, piece))
    and comes_in(
      piece.body.x.floor_div(space.cell),
      piece.body.y.floor_div(space.cell),
      child,
      layout,
      3,
    )
}

// What `has_way_in` should find, said a cell at a time.
spec fn comes_in(column: Int, row: Int, child: Area, layout: Arcade, steps: Int) -> Bool {
  // It's never from further away than that, or through a wall.
  claim if result {
    child.column - max(steps, 0) <= column < child.column + child.width + max(steps, 0)
      and child.row - max(steps, 0) <= row < child.row + child.height + max(steps, 0)
  }

  claim if result { walls.can_get_to(layout, column, row, child, steps) }

  if child.has_cell(column, row) { return true }
  if steps <= 0 { return false }
  next_column = nearer(column, child.column, child.width)
  next_row = nearer(row, child.row, child.height)
  can_go_across = not walls.is_solid(layout, next_column, row)
  can_go_down = not walls.is_solid(layout, column, next_row)
  can_go_both = (can_go_across or can_go_down) and not walls.is_solid(layout, next_column, next_row)
  (can_go_across and comes_in(next_column, row, child, layout, steps - 1))
    or (can_go_down and comes_in(column, next_row, child, layout, steps - 1))
    or (can_go_both and comes_in(next_column, next_row, child, layout, steps - 1))
}

spec fn nearer(at: Int, start: Int, length: Int) -> Int {
  if at < start { at + 1 } else if at >= start + length { at - 1 } else { at }
}

// With no wall nearby, three steps are just three cells on any side, corners included.
pub proof fn open_ground_is_no_hindrance(
  column: Int,
  row: Int,
  child: Area,
  layout: Arcade,
  steps: Size,
) {
  require child.width > 0, child.height > 0
  require child.column - steps <= column < child.column + child.width + steps
  require child.row - steps <= row < child.row + child.height + steps
  require every x in min(column, child.column)..max(column + 1, child.column + child.width) {
    every y in min(row, child.row)..max(row + 1, child.row + child.height) {
      not walls.is_solid(layout, x, y)
    }
  }

  claim comes_in(column, row, child, layout, steps)

  if steps > 0 {
    open_ground_is_no_hindrance(
      nearer(column, child.column, child.width),
      nearer(row, child.row, child.height),
      child,
      layout,
      steps - 1,
    )
  }
}

pub fn attracts(piece: Loose, child: Area, layout: Arcade) -> Bool {
  claim if piece.body.width == 1 and piece.body.height == 1 {
    result == is_attracted(piece, child, layout)
  }

  not piece.kind.is_paper()
    and not layout.switches.any(switch => switch.is_shut_with_piece_in_columns(piece))
    and has_way_in(piece.body.area(), child, layout, range)
}

// Whether a coin could get to the child in this many steps, each of them toward the child. Like any
// step, one can be diagonal, but can't slip between two corners.
fn has_way_in(coin: Area, child: Area, layout: Arcade, steps: Size) -> Bool {
  claim if coin.width == 1 and coin.height == 1 {
    result == comes_in(coin.column, coin.row, child, layout, steps)
  }

  if coin.overlaps(child) { return true }
  if not coin.overlaps(child.grown(steps)) { return false }

  across = toward(coin.column, child.column, child.right())
  down = toward(coin.row, child.row, child.bottom())
  if layout.blocks(coin.shifted(across, 0)) and layout.blocks(coin.shifted(0, down)) {
    return false
  }

  [coin.shifted(across, down), coin.shifted(across, 0), coin.shifted(0, down)].any(
    next => not layout.blocks(next) and has_way_in(next, child, layout, steps - 1)
  )
}

// Which way `start..end` lies from `at`.
fn toward(at: Int, start: Int, end: Int) -> Int {
  if at < start { 1 } else if at >= end { -1 } else { 0 }
}
