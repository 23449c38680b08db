import ./arcade as layout
import ./child as child_rules
import ./space { Body }
import ./staging { empty, in_mid_air, place, turn_over, wait }
import ./switches { Switch }

// Only this file can reach a trip's fields. To set a trip up, use staging.tests, which is built on
// these.
pub fn shutter_x(trip: Trip) -> Int { trip.shutter_x }
pub fn set_child(edit trip: Trip, take staged: Child) { trip.child = staged }
pub fn set_gravity(edit trip: Trip, side: Side) { trip.gravity = side }
pub fn set_shutter_x(edit trip: Trip, x: Int) { trip.shutter_x = x }
pub fn spill_as(edit trip: Trip, body: Body) { trip.purse.spill(_ => body) }
pub fn lose_behind(edit trip: Trip, column: Int) { trip.purse.lose_behind(column) }

test "the child falls to the ceiling, and back to the floor" {
  var trip = Trip.new(empty, [])
  trip.flip()
  wait(edit trip, 30)
  expect trip.child.body.row() == 0 and trip.child.body.is_grounded
  trip.flip()
  wait(edit trip, 30)
  expect trip.child.body.area().bottom() == space.rows and trip.child.body.is_grounded
}

test "a flip leaves the child upside down for one somersault" {
  var trip = Trip.new(empty, [])
  trip.flip()
  wait(edit trip, child_rules.somersault_ticks - 1)
  expect not trip.child.is_upright()
  trip.tick()
  expect trip.child.is_upright()
}

test "a stride lasts half a second, and then the child walks on" {
  var trip = Trip.new(empty, [])
  (stride, distance) = each((Stride.back, -600), (Stride.swoop, 800))
  start = trip.child.body.x
  trip.steer(stride)
  wait(edit trip, 11)
  expect trip.child.body.x == start + distance + 35
}

fn Trip.finish(edit self) -> Ending {
  loop {
    if @ending() is some(ending) { return ending }
    @tick()
  }
}

test "a child who walks through an empty arcade reaches the counter" {
  var trip = Trip.new(empty, [])
  expect trip.finish() == :at_counter
}

test "a child who touches the counter upside down has to turn upright before the trip ends" {
  var trip = Trip.new(Arcade { shop_column: 18 }, [])
  trip.flip()
  trip.flip()
  wait(edit trip, 2)
  expect trip.child.body.area().right() == trip.arcade.counter_column()
  for _ in 2..15 {
    expect trip.ending() is none
    trip.tick()
  }

  expect trip.ending() == :at_counter
}

test "a child who never stops flipping at the counter is shut in" {
  var trip = Trip.new(Arcade { shop_column: 18 }, [])
  while trip.ending() is none {
    trip.flip()
    trip.flip()
    trip.tick()
  }

  expect trip.ending() == :shut_in
}

fn Trip.lead(self) -> Int { @child.body.column() - @shutter_column() }

test "the shutter falls 36 columns behind a child who walks or swoops, and no further" {
  var trip = Trip.new(Arcade { shop_column: 400 }, [])
  stride = each(Stride.walk, :swoop)
  expect trip.lead() == 30
  for tick in 0..200 {
    trip.steer(stride)
    trip.tick()
    expect if tick < 100 { trip.lead() <= 36 } else { trip.lead() == 36 }
  }
}

test "the shutter keeps coming at a child who doubles back, and catches on touching" {
  var trip = Trip.new(empty, [])
  while trip.lead() > 0 {
    expect trip.ending() is none
    trip.steer(:back)
    trip.tick()
    expect trip.shutter_column() == trip.ticks * 28 / 100
  }

  expect trip.lead() == 0 and trip.ending() == :shut_in
}

test "a cabinet stops the child until the shutter comes" {
  var trip = Trip.new(Arcade { ..empty, obstacles: [layout.cabinet(50, 5)] }, [])
  expect trip.finish() == :shut_in and trip.child.body.area().right() == 50
}

test "a flip clears a cabinet, and another gets in at the shop's door" {
  var trip = Trip.new(Arcade { ..empty, obstacles: [layout.cabinet(50, 5)] }, [])
  trip.flip()
  wait(edit trip, 100)
  trip.flip()
  expect trip.finish() == :at_counter
}

test "a flip spills three pieces, last in first out, and then the spilling stops" {
  var trip = Trip.new(empty, [:dime, :nickel, :one_dollar, :five_dollars, :one_dollar])
  trip.flip()
  wait(edit trip, 10)
  expect trip.purse.loose.map(piece => piece.kind) == [:one_dollar, :five_dollars, :one_dollar]
  wait(edit trip, 40)
  expect trip.purse.pockets == [:dime, :nickel]
}

test "loose money turns around with gravity" {
  var trip = Trip.new(empty, [:one_dollar])
  trip.flip()
  wait(edit trip, 20)
  expect trip.purse.loose[0].body.y_speed < 0
  trip.flip()
  wait(edit trip, 20)
  expect trip.purse.loose[0].body.y_speed > 0
}

test "a coin lands ahead and is picked up, but a bill is left to the shutter" {
  var trip = Trip.new(empty, [:one_dollar, :quarter])
  trip.flip()
  wait(edit trip, 200)
  expect trip.purse.pockets == [:quarter]
    and trip.purse.lost.map(piece => piece.kind) == [:one_dollar]
}

test "doubling back saves the bill" {
  var trip = Trip.new(empty, [:one_dollar])
  trip.flip()
  wait(edit trip, 25)
  for _ in 0..3 {
    trip.steer(:back)
    wait(edit trip, 10)
  }

  expect trip.purse.pockets == [:one_dollar]
}

test "an upright child catches what's within one cell on any side, and nothing further" {
  var trip = in_mid_air([:dime])
  (across, down) = (each(-4..=4), each(-4..=4))
  place(edit trip, across, down)
  trip.tick()
  expect (trip.purse.pockets == [:dime]) == (across.abs() <= 2 and down.abs() <= 2)
}

test "an upside-down child catches nothing, however near" {
  var trip = in_mid_air([:dime], copy Item.all[..each(0, 8)])
  turn_over(edit trip)
  place(edit trip, each(-2..=2), each(-2..=2))
  trip.tick()
  expect trip.purse.pockets.is_empty() and trip.purse.loose.size == 1
}

test "of the pieces that are caught in one tick, the last that spilled is the next to spill" {
  var trip = in_mid_air([:quarter, :nickel, :one_dollar, :dime])
  for across in [1, -2, 2] { place(edit trip, across, 0) }
  trip.tick()
  expect trip.purse.pockets == [:quarter, :dime, :one_dollar, :nickel]
  trip.flip()
  expect trip.purse.loose.map(piece => piece.kind) == [:nickel]
}

test "money is lost in the tick when the shutter reaches its column" {
  var trip = Trip.new(empty, [:dime])
  place(edit trip, -21, 1)
  expect trip.purse.loose[0].body.column() == 10
  while trip.shutter_column() < 10 {
    expect trip.purse.lost.is_empty()
    trip.tick()
  }

  expect trip.purse.lost.map(piece => piece.kind) == [:dime]
}

// Walks up to a gate whose switch is on the floor and needs 11 grams, and flips there twice.
fn pay_at_gate(take pockets: List<Kind>) -> Trip {
  var trip = Trip.new(Arcade { ..empty, switches: [Switch(50, :floor, 11)] }, pockets)
  wait(edit trip, 60)
  trip.flip()
  trip.flip()
  trip
}

test "coins ride the belt to the plate and open the gate, and are picked up beyond it" {
  var trip = pay_at_gate([:nickel, :quarter])
  expect trip.finish() == :at_counter and trip.purse.tally().in_pockets == 30
}

test "bills are too light to open a gate" {
  var trip = pay_at_gate([:five_dollars, :one_dollar, :one_dollar])
  expect trip.finish() == :shut_in and not trip.arcade.switches[0].is_open
}

test "a switch on the ceiling opens from afar, before the child gets to its gate" {
  var trip = Trip.new(Arcade { ..empty, switches: [Switch(60, :ceiling, 11)] }, [:half_dollar])
  trip.flip()
  wait(edit trip, 50)
  expect trip.arcade.switches[0].is_open and trip.child.body.area().right() < 55
}

test "a coin that's dropped over a plate opens the gate only in the tick when it lands" {
  side = each(Side.all)
  var trip = Trip.new(Arcade { ..empty, switches: [Switch(60, side, 11)] }, [:half_dollar])
  trip.gravity = side
  trip.purse.spill(_ => Body { x: space.middle_of(70), y: space.middle_of(7) })
  while trip.purse.loose[0].body.row() != side.nearest_row {
    expect not trip.arcade.switches[0].is_open
    trip.tick()
  }

  expect trip.arcade.switches[0].is_open
}

test "a coin on a shelf just over a plate doesn't press it" {
  obstacles: List<layout.Obstacle> = [layout.shelf(69, each(13, 14), 3)]
  var trip =
    Trip.new(Arcade { ..empty, obstacles, switches: [Switch(60, :floor, 11)] }, [:half_dollar])
  trip.purse.spill(_ => Body { x: space.middle_of(70), y: space.middle_of(7) })
  wait(edit trip, 30)
  expect trip.purse.tally().on_ground == 50 and not trip.arcade.switches[0].is_open
}

// Throws a piece over a plate in columns 69 to 71, and returns where it is two seconds later.
fn Trip.throw_over_plate(edit self) -> Body {
  @purse.spill(_ => Body { x: space.middle_of(69), y: space.middle_of(7), x_speed: space.cell })
  wait(edit self, 40)
  @purse.loose[0].body
}

test "what hits the backstop ends up on the plate, and a coin in its last column" {
  (side, kind) = (each(Side.all), each(Kind.all))
  var trip = Trip.new(Arcade { ..empty, switches: [Switch(60, side, 60)] }, [kind])
  trip.gravity = side

  // A bill flutters back as it falls, as it does from any wall.
  expect trip.throw_over_plate().column() == if kind.is_paper() { 69 } else { 71 }
  expect trip.arcade.switches[0].load(trip.purse.loose, none, side) == kind.grams
}

test "money flies past the plate of an open gate" {
  var trip = Trip.new(Arcade { ..empty, switches: [Switch(60, :floor, 0)] }, [each(Kind.all)])
  trip.tick()
  expect trip.arcade.switches[0].is_open and trip.throw_over_plate().column() > 72
}
