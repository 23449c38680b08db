import ./money { Kind }
import ./player { playing }
import ./space { Body }
import ./staging { gate, midway_column, tick_trip }
import ./trip { Trip }

fn lying(kind: Kind, column: Int = 109, row: Int = 14, is_grounded: Bool = true) -> Loose {
  Loose { kind, body: Body { x: space.middle_of(column), y: space.middle_of(row), is_grounded } }
}

// The plate is on the floor, in columns 109 to 111, and needs 11 grams.
fn opens(loose: [Loose], gravity: Side = :floor) -> Bool {
  var switch = Switch.new(100, :floor, 11)
  switch.weigh(loose, none, gravity)
  switch.is_open
}

test "exactly enough weight opens it, and a gram less doesn't" {
  expect opens([lying(:quarter), lying(:nickel, 111)])
  expect not opens([lying(:nickel), lying(:nickel)])
}

test "what the money is worth doesn't count" {
  expect not opens([lying(:five_dollars), lying(:one_dollar), lying(:quarter)])
}

test "money beside the plate, above it or being lifted off it weighs nothing" {
  expect not opens([lying(:half_dollar, each(108, 112))])
  expect not opens([lying(:half_dollar, row: each(0, 13))])
  expect not opens([lying(:half_dollar, is_grounded: false)])
  expect not opens([lying(:half_dollar)], gravity: :ceiling)
}

test "two double taps at a shut gate put all eight quarters on its plate" {
  layout = gate(60, each(Side.all))
  switch = layout.switches[0]
  var player = playing(Trip.new(layout, List.filled(8, Kind.quarter)))
  if switch.side is :ceiling { player.press(" ") }
  while player.game.trip.child.body.area().right() < 150 { tick_trip(edit player.game) }
  expect player.game.trip.purse.pockets.size == 8
    and player.game.trip.shutter_column() == midway_column - 36

  for ticks in [3, 15, 3, 60] {
    player.press(" ")
    player.wait(ticks)
  }

  expect player.game.trip.purse.loose.count(piece => piece.body.rests_in(switch.plate())) == 8
  expect player.screen().contains("48/60g") and not player.game.trip.arcade.switches[0].is_open
}
