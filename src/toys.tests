import ./arcade { Arcade, cabinet, shelf }
import ./money { Kind }
import ./player { after_buying_yo_yo_and_gumball, playing }
import ./space { Side }
import ./staging {
  empty, gate, lay_down, midway, midway_column, one_cabinet, one_cabinet_and, wait,
}
import ./switches { Switch }
import ./trip { Trip, shutter_x }

test "the yo-yo brings in a bill from 15 columns back in 14 ticks" {
  var trip = midway(one_cabinet, [:five_dollars])
  lay_down(edit trip, midway_column - 15)
  trip.use_toy(:yo_yo)
  wait(edit trip, 13)
  expect trip.purse.pockets.is_empty()
  trip.tick()
  expect trip.purse.pockets == [:five_dollars] and trip.toys.yo_yo.uses_left == 2
}

test "a toy's key does nothing while that toy is at work" {
  var trip = midway(gate(25))
  toy = each(Toy.all)
  trip.use_toy(toy)
  wait(edit trip, each(0, 20, 39))
  before = trip
  trip.use_toy(toy)
  expect trip == before and trip.toys.yo_yo.uses_left == if toy is :yo_yo { 2 } else { 3 }
}

test "a toy's key does nothing in a somersault" {
  var trip = midway(gate(25))
  trip.flip()
  trip.flip()
  wait(edit trip, each(0, 14))
  before = trip
  trip.use_toy(each(Toy.all))
  expect trip == before
}

test "the yo-yo works three times a trip, even with nothing behind" {
  var trip = Trip.new(one_cabinet, [], [:yo_yo])
  for (uses_left, works) in [(2, true), (1, true), (0, true), (0, false)] {
    trip.use_toy(:yo_yo)
    expect trip.toys.yo_yo.uses_left == uses_left and trip.toys.yo_yo.is_running() == works
    wait(edit trip, 40)
  }
}

test "a cabinet stops a bill that the yo-yo pulls" {
  var trip = midway(one_cabinet_and(cabinet(137, 5)), [:five_dollars])
  lay_down(edit trip, midway_column - 15)
  trip.use_toy(:yo_yo)
  wait(edit trip, 50)
  expect trip.purse.loose.map(piece => piece.body.column()) == [136]
}

test "the yo-yo pulls from a belt or a plate, and leaves what's ahead of the child alone" {
  // The belt ends in column 128, and the plate in 131.
  layout = Arcade { ..one_cabinet, switches: [Switch(120, :floor, 0)] }
  var trip = midway(layout, [:dime, each(Kind.all)], owned: [:yo_yo])
  start = each(115, 129)
  lay_down(edit trip, start)
  lay_down(edit trip, 160)
  trip.use_toy(:yo_yo)
  for ticks in 1..=15 {
    trip.tick()
    expect trip.purse.loose.map(piece => piece.body.x)
      == [space.middle_of(start + ticks), space.middle_of(160)]
  }
}

test "a pulled piece falls as usual, and a flip doesn't stop the yo-yo" {
  var trip = midway(one_cabinet, [each(Kind.all)])
  lay_down(edit trip, 120, :ceiling)
  var unpulled = copy trip
  trip.use_toy(:yo_yo)
  for ticks in 1..=20 {
    if ticks == 8 {
      trip.flip()
      unpulled.flip()
    }

    trip.tick()
    unpulled.tick()
    body = trip.purse.loose[0].body
    expect body.column() == 120 + ticks and body.y == unpulled.purse.loose[0].body.y
  }
}

test "a piece that draws level with the child goes on from that speed by the usual rules" {
  // On the ground a coin slows down, and a bill stops dead.
  (kind, speed) = each((Kind.quarter, 95), (Kind.one_dollar, 0))
  var trip = midway(one_cabinet_and(shelf(140, 1, 20)), [kind])
  lay_down(edit trip, 142, :ceiling)
  trip.use_toy(:yo_yo)
  wait(edit trip, 5)
  expect trip.purse.loose[0].body.column() == midway_column
  trip.tick()
  expect trip.purse.loose[0].body.x_speed == speed
}

test "the yo-yo pulls for 40 ticks, and then a coin rolls on" {
  var trip = midway(Arcade { shop_column: 300 }, [:quarter])
  lay_down(edit trip, 115)
  trip.use_toy(:yo_yo)
  wait(edit trip, 40)
  expect trip.purse.loose[0].body.x == space.middle_of(155)
  trip.tick()
  expect trip.purse.loose[0].body.x == space.middle_of(155) + 95
}

test "the squirt gun stops the shutter for 80 ticks, twice a trip" {
  var trip = midway(one_cabinet, lead: 20)
  for still_ticks in [80, 80, 0] {
    start = shutter_x(trip)
    trip.use_toy(:squirt_gun)
    wait(edit trip, still_ticks)
    expect shutter_x(trip) == start
    trip.tick()
    expect shutter_x(trip) == start + 28
  }
}

test "a shutter that's shorted out keeps up with a child who walks on" {
  var trip = midway(empty)
  trip.use_toy(:squirt_gun)
  for _ in 0..80 {
    trip.tick()
    expect trip.child.body.column() - trip.shutter_column() == 36
  }
}

test "a shutter that's shorted out still takes the money and the child that touch it" {
  var trip = midway(empty, [:one_dollar], lead: 2)
  trip.use_toy(:squirt_gun)
  trip.steer(:back)
  trip.tick()
  trip.flip()
  wait(edit trip, 3)
  expect trip.toys.squirt_gun.is_running() and trip.shutter_column() == 145
  expect trip.purse.lost.map(piece => piece.kind) == [:one_dollar] and trip.ending() == :shut_in
}

fn load(trip: Trip) -> Int {
  trip.arcade.switches[0].load(trip.purse.loose, trip.toys.robot, trip.gravity)
}

test "the robot goes at the belt's speed on either surface, and weighs 20 g once it's on the plate" {
  side = each(Side.all)
  var trip = midway(gate(21, side))
  if side is :ceiling { trip.flip() }
  wait(edit trip, 30)
  trip.use_toy(:robot)
  for ticks in 0..30 {
    walker = trip.toys.robot else panic("the robot isn't out")
    expect walker.x == space.middle_of(148) + 90 * min(ticks, 12)
    expect walker.area().row == side.nearest_row and load(trip) == if ticks < 12 { 0 } else { 20 }
    trip.tick()
  }

  expect not trip.arcade.switches[0].is_open
}

test "the robot sets off only where the child's middle column is on a shut gate's belt" {
  (switch, works) = each(
    (Switch(172, :floor, 5), true),
    (Switch(173, :floor, 5), false),
    (Switch(160, :ceiling, 5), false),
    (Switch(160, :floor, 0), false),
  )

  var trip = midway(Arcade { switches: [switch], shop_column: 300 })
  trip.tick()
  trip.use_toy(:robot)
  expect trip.child.body.column() == midway_column and (trip.toys.robot is not none) == works
}

test "the robot doesn't set off from the air, or from a shelf over the belt" {
  var trip = midway(Arcade { ..gate(25, :ceiling), obstacles: [shelf(140, 2, 10)] })
  trip.flip()
  for _ in 0..40 {
    trip.tick()
    trip.use_toy(:robot)
    expect trip.toys.robot is none
  }

  expect trip.child.body.is_grounded and trip.child.body.row() == 3
}

test "the robot comes back if money opens the gate first, and can go again at the next gate" {
  layout = Arcade { switches: [Switch(150, :floor, 5), Switch(190, :floor, 20)], shop_column: 300 }
  var trip = midway(layout, [:nickel])
  trip.use_toy(:robot)
  lay_down(edit trip, 159)
  expect trip.toys.robot is not none
  trip.tick()
  expect trip.arcade.switches[0].is_open and trip.toys.robot is none

  while trip.toys.robot is none {
    trip.tick()
    trip.use_toy(:robot)
  }

  expect trip.child.body.column() + 1 == 190 - 24
  wait(edit trip, 37)
  expect trip.arcade.switches[1].is_open and trip.toys.robot is none
}

test "the robot and a nickel open a gate that needs 25 g, and the robot comes back" {
  var player = playing(midway(gate(25), [:nickel]))
  player.press("3")
  for ticks in 0..20 {
    expect player.screen().contains(if ticks < 12 { " 0/25g" } else { " 20/25g" })
    player.wait(1)
  }

  player.press("  ")
  plate = player.game.trip.arcade.switches[0].plate()
  while not player.game.trip.purse.loose[0].body.rests_in(plate) {
    expect player.screen().contains(" 20/25g") and player.screen().contains("=  $0.05")
    player.wait(1)
  }

  expect player.screen().contains("OPEN") and player.game.trip.toys.robot is none
  expect player.screen().contains("ground $0.05  +  lost $0.00  =  $0.05")
}

test "the robot walks on through a flip, and weighs nothing until gravity presses it down" {
  var player = playing(midway(gate(20)))
  player.press("3 ")
  player.wait(40)
  switch = player.game.trip.arcade.switches[0]
  expect player.game.trip.toys.robot is some(walker) and walker.area().overlaps(switch.plate())
  expect player.screen().contains(" 0/20g") and not switch.is_open
  player.press(" ")
  expect not player.game.trip.arcade.switches[0].is_open
  player.wait(1)
  expect player.game.trip.arcade.switches[0].is_open
}

test "a pause stops a toy's clock" {
  var player = playing(midway(one_cabinet, lead: 20))
  player.press("2")
  player.wait(30)
  player.press("p")
  player.wait(100)
  player.press("p")
  player.wait(49)
  expect player.game.trip.toys.squirt_gun.is_running() and player.game.trip.shutter_column() == 127
  player.wait(1)
  expect not player.game.trip.toys.squirt_gun.is_running()
}

test "a toy's key does nothing in a pause, behind a question or before setting off" {
  var player = playing(midway(gate(20)))
  if each(false, true) {
    player.press(each("p", "q", "r"))
  } else {
    player = after_buying_yo_yo_and_gumball()
  }

  before = player.game
  player.press("123")
  expect player.game == before
}
