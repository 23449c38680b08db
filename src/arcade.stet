// The layout of an arcade: what's in the way, and where the shop is.
import ./money { Loose }
import ./robot { Robot }
import ./space { Area, Side }
import ./switches { Switch }
import ./walls

pub const shop_width = 26
pub const doorway_height = 4
pub const counter_width = 10

pub type Look = cabinet | sign | shelf

pub data Obstacle { look: Look, area: Area }

// A game cabinet, which stands on the floor.
pub fn cabinet(column: Int, height: Int) -> Obstacle {
  Obstacle { look: :cabinet, area: Area { column, row: space.rows - height, width: 7, height } }
}

// A neon sign, which hangs from the ceiling.
pub fn sign(column: Int, height: Int) -> Obstacle {
  Obstacle { look: :sign, area: Area { column, row: 0, width: 9, height } }
}

// A shelf in mid-air, which can be walked on from either side.
pub fn shelf(column: Int, row: Int, width: Int) -> Obstacle {
  Obstacle { look: :shelf, area: Area { column, row, width } }
}

pub data Arcade { obstacles: List<Obstacle> = [], switches: List<Switch> = [], shop_column: Int }

// The wall above the shop's doorway.
pub fn Arcade.shop_front(self) -> Area {
  Area { column: @shop_column, row: 0, width: shop_width, height: space.rows - doorway_height }
}

pub fn Arcade.end_column(self) -> Int { @shop_column + shop_width }
pub fn Arcade.counter_column(self) -> Int { @end_column() - counter_width }

pub fn Arcade.blocks(self, area: Area) -> Bool {
  claim result or walls.is_clear(self, area.column, area.row, area.width, area.height)

  // Nothing is stopped by thin air.
  claim if area.width == 1 and area.height == 1 {
    result == walls.is_solid(self, area.column, area.row)
  }

  area.row < 0
    or area.bottom() > space.rows
    or area.right() > @counter_column()
    or area.overlaps(@shop_front())
    or @obstacles.any(obstacle => obstacle.area.overlaps(area))
    or @switches.any(switch => switch.blocks(area))
}

pub fn Arcade.weigh_switches(edit self, loose: [Loose], walker: Robot?, gravity: Side) {
  claim @switches.size == (old @switches).size
  claim every at in 0..@switches.size {
    switches.obeys_weight((old @switches)[at], @switches[at], loose, walker, gravity)
  }

  // No wall appears where something might be.
  claim every column: Int, row: Int {
    if walls.is_solid(self, column, row) { walls.is_solid(old self, column, row) }
  }

  for edit switch in @switches { switch.weigh(loose, walker, gravity) }
}
