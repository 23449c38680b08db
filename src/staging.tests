// Sets up trips for the tests of any module. bot.tests plays them, and player.tests shows them.
import ./arcade { Arcade, Obstacle, cabinet }
import ./child { Child }
import ./game { Game }
import ./money { Kind }
import ./shop { Item }
import ./space { Body, Side }
import ./switches { Switch }
import ./trip { Trip, lose_behind, set_child, set_gravity, set_shutter_x, spill_as }
import ./weeks { Week }

pub const empty = Arcade { shop_column: 200 }

// The leftmost column of a child who's `midway`. That's right against `one_cabinet`, or a `gate`.
pub const midway_column = 147

pub const one_cabinet = Arcade { obstacles: [cabinet(150, 5)], shop_column: 300 }

pub fn one_cabinet_and(other: Obstacle) -> Arcade {
  Arcade { ..one_cabinet, obstacles: one_cabinet.obstacles + [other] }
}

// The gate is in columns 150 and 151, its belt in 126 to 158, and its plate in 159 to 161.
pub fn gate(grams: Int, side: Side = :floor) -> Arcade {
  Arcade { switches: [Switch(150, side, grams)], shop_column: 300 }
}

// As far behind as the shutter ever is, in columns.
const far_behind = 36

// Returns a trip whose child stands on the floor at `midway_column`, with the shutter `lead`
// columns behind. The child owns everything, unless `owned` says otherwise.
pub fn midway(
  take layout: Arcade,
  take pockets: List<Kind> = [],
  lead: Int = far_behind,
  owned: [Item] = Item.all,
) -> Trip {
  var trip = Trip.new(layout, pockets, owned)
  stand_at(edit trip, midway_column, lead: lead)
  trip
}

// Returns a trip whose child stands against one of week 2's gates, which is shut. The first gate's
// belt is on the floor in columns 121 to 153, and its plate is in the next three.
pub fn against_gate(
  index: Int,
  take pockets: List<Kind>,
  side: Side = :floor,
  owned: [Item] = [],
) -> Trip {
  layout = Week.second.arcade()
  var trip = Trip.new(layout, pockets, owned)
  stand_at(edit trip, layout.switches[index].gate_column - child.size, side)
  trip
}

// Returns a trip that's a few steps from the counter, with all but `cents` of its money lost.
pub fn near_counter(starting_cents: Int, cents: Int) -> Trip {
  dropped = money.make_change(starting_cents - cents)
  var trip = Trip.new(Arcade { shop_column: 20 }, money.make_change(cents) + dropped)
  for _ in dropped { spill_as(edit trip, Body { x: 0, y: 0 }) }
  lose_behind(edit trip, 0)
  trip
}

// Returns a trip whose child is upright, and well clear of the floor and the ceiling.
pub fn in_mid_air(take pockets: List<Kind>, take owned: List<Item> = []) -> Trip {
  var trip = Trip.new(empty, pockets, owned), rising = trip.child
  while rising.body.row() > 6 { rising.tick(:ceiling, empty) }
  set_child(edit trip, rising)
  trip
}

// Puts the child on the floor or the ceiling, with their leftmost column here and the shutter
// `lead` columns behind.
pub fn stand_at(edit trip: Trip, column: Int, side: Side = :floor, lead: Int = far_behind) {
  var standing = Child.new(column)
  if side is :ceiling { child.set_row(edit standing, 0) }
  set_shutter_x(edit trip, standing.body.x - lead * space.cell)
  set_child(edit trip, standing)
  set_gravity(edit trip, side)
}

// Puts a child who's `in_mid_air` this many ticks into a somersault, without spilling anything.
pub fn turn_over(edit trip: Trip, ticks: Int = 0) {
  var turning = copy trip.child
  turning.start_somersault()
  for _ in 0..ticks { turning.tick(:ceiling, trip.arcade) }
  set_child(edit trip, turning)
}

// Lets go of the last piece that was pocketed in the middle of this cell.
pub fn let_go(edit trip: Trip, column: Int, row: Int) {
  spill_as(edit trip, Body { x: space.middle_of(column), y: space.middle_of(row) })
}

// Lays the last piece that was pocketed on the floor or the ceiling.
pub fn lay_down(edit trip: Trip, column: Int, side: Side = :floor) {
  (x, y) = (space.middle_of(column), space.middle_of(side.nearest_row))
  spill_as(edit trip, Body { x, y, is_grounded: side == trip.gravity })
}

// Lets go of a piece so that after the next tick it's this far from the middle of the child.
pub fn place(edit trip: Trip, across: Int, down: Int) {
  var later = copy trip.child
  later.tick(trip.gravity, trip.arcade)
  let_go(edit trip, later.body.column() + 1 + across, later.body.row() + 1 + down)
}

pub fn wait(edit trip: Trip, ticks: Int) {
  for _ in 0..ticks { trip.tick() }
}

// Moves a game's trip on by a tick, without the game noticing if it ends.
pub fn tick_trip(edit current: Game) {
  var later = current.trip
  later.tick()
  game.set_trip(edit current, later)
}
