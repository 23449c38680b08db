// The tin robot's magnet, and which pieces it can draw to the child.
import ./arcade { Arcade }
import ./money { Loose }
import ./space { Area }

const range = 3  // in cells, on every side of the child

pub fn attracts(piece: Loose, child: Area, layout: Arcade) -> Bool {
  not piece.kind.is_paper()
    and not layout.switches.any(switch => switch.is_fed_by(piece))
    and has_way_in(piece.body.area(), child, layout, range)
}

// Whether a coin could get to the child in this many steps, each of them toward the child. Like any
// step, one can be diagonal, but can't slip between two corners.
fn has_way_in(coin: Area, child: Area, layout: Arcade, steps: Size) -> Bool {
  if coin.overlaps(child) { return true }
  if not coin.overlaps(child.grown(steps)) { return false }

  across = toward(coin.column, child.column, child.right())
  down = toward(coin.row, child.row, child.bottom())
  if layout.blocks(coin.shifted(across, 0)) and layout.blocks(coin.shifted(0, down)) {
    return false
  }

  [coin.shifted(across, down), coin.shifted(across, 0), coin.shifted(0, down)].any(
    next => not layout.blocks(next) and has_way_in(next, child, layout, steps - 1)
  )
}

// Which way `start..end` lies from `at`.
fn toward(at: Int, start: Int, end: Int) -> Int {
  if at < start { 1 } else if at >= end { -1 } else { 0 }
}
