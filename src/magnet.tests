import ./arcade { cabinet, shelf }
import ./bot
import ./hints
import ./money { Kind }
import ./player { Player, after_buying_everything, playing, setting_off }
import ./shop { Item }
import ./space
import ./staging {
  against_gate, in_mid_air, lay_down, let_go, midway, midway_column, one_cabinet, one_cabinet_and,
  place, stand_at, turn_over, wait,
}
import ./switches { Switch }
import ./trip { Trip }
import ./weeks { Week }

test "the robot's magnet catches coins from three cells on any side, and bills still from one" {
  (kind, cells) = each(
    (Kind.dime, 3),
    (Kind.nickel, 3),
    (Kind.quarter, 3),
    (Kind.half_dollar, 3),
    (Kind.one_dollar, 1),
    (Kind.five_dollars, 1),
  )

  for across in -5..=5 {
    for down in -5..=5 {
      var trip = in_mid_air([kind], [:robot])
      place(edit trip, across, down)
      trip.tick()
      expect (trip.purse.pockets == [kind]) == (max(across.abs(), down.abs()) <= 1 + cells)
    }
  }
}

test "no other item has a magnet" {
  var trip = in_mid_air([:dime], Item.all.filter(item => item != :robot))
  place(edit trip, 3, 0)
  trip.tick()
  expect trip.purse.pockets.is_empty()
}

test "the magnet does nothing in a somersault, and works in the tick when that ends" {
  var trip = in_mid_air([:dime, :quarter], [:robot])
  turn_over(edit trip, ticks: 13)
  place(edit trip, -3, 0)
  trip.tick()
  expect not trip.child.is_upright() and trip.purse.pockets == [:dime]
  expect trip.purse.loose[0].body.column() == trip.child.body.column() - 2

  place(edit trip, 4, 0)
  trip.tick()
  expect trip.child.is_upright() and trip.purse.pockets == [:quarter, :dime]
}

test "a dime 12 columns ahead is caught in the 19th tick, or the 25th without the robot" {
  has_robot = each(true, false)
  var trip = Trip.new(each(Week.all).arcade(), [:dime], if has_robot { [:robot] } else { [] })
  lay_down(edit trip, trip.child.body.column() + 12)
  wait(edit trip, if has_robot { 18 } else { 24 })
  expect trip.purse.pockets.is_empty()
  trip.tick()
  expect trip.purse.pockets == [:dime]
}

test "a falling coin is caught three rows above the child, and one four columns left lands" {
  var trip = midway(one_cabinet, [:dime, :nickel])
  let_go(edit trip, midway_column - 3, 0)
  let_go(edit trip, midway_column - 4, 0)

  // This child is too far away to disturb the fall.
  var unhindered = copy trip
  stand_at(edit unhindered, 110)
  while unhindered.purse.loose[0].body.row() < 12 - 3 {
    expect trip.purse.pockets.is_empty()
    trip.tick()
    unhindered.tick()
  }

  expect trip.purse.pockets == [:nickel]
  wait(edit trip, 40)
  expect trip.purse.pockets == [:nickel] and trip.purse.tally().on_ground == 10
}

test "the magnet leaves a coin on a shut gate's belt, which is caught from one cell" {
  var trip = against_gate(0, [:quarter], owned: [:robot])
  lay_down(edit trip, trip.child.body.column() - 6)
  wait(edit trip, 4)
  expect trip.purse.loose.map(piece => piece.body.column()) == [trip.child.body.column() - 2]
  trip.tick()
  expect trip.purse.pockets == [:quarter]
}

test "two taps at a gate still feed it, and the coins are picked up beyond it" {
  var trip = against_gate(0, [:dime, :quarter, :half_dollar], owned: [:robot])
  trip.flip()
  trip.flip()
  while not trip.arcade.switches[0].is_open {
    expect trip.ending() is none and (trip.ticks < 10 or trip.purse.pockets.is_empty())
    trip.tick()
  }

  wait(edit trip, 30)
  expect trip.purse.tally().in_pockets == 85
}

test "a dime that falls by a shut gate lands on its belt, and is caught from one cell" {
  var trip = against_gate(2, [:dime], owned: [:robot])
  if each(false, true) { trip.use_toy(:robot) }
  let_go(edit trip, trip.child.body.column() - 2, 0)
  var last = trip.purse.loose[0].body
  while trip.purse.pockets.is_empty() {
    last = trip.purse.loose[0].body
    trip.tick()
  }

  expect last.column() == trip.child.body.column() - 2
  expect last.row() == 14 and last.is_grounded
}

test "a flip onto a gate's belt puts as much on its plate with the robot as without" {
  start = bot.start(:second, if each(false, true) { [:robot] } else { [] }, change: each(0, 250))
  route = "................F............................F.........F............"
  ready = bot.follow(start, route)
  expect ready.child.body.row() == 0 and ready.child.body.area().right() == 145
  expect ready.purse.pockets.last_items(3) == [:quarter, :half_dollar, :nickel]
  expect hints.hint(ready) == :change_side

  fed = bot.follow(ready, "F.........")
  expect fed.arcade.switches[0].load(fed.purse.loose, none, fed.gravity) == 11
}

test "the magnet takes a coin from the air just before a shut gate's belt, and none over it" {
  var trip = against_gate(0, [:dime], owned: [:robot])
  stand_at(edit trip, 118)
  column = each(119..=123)
  let_go(edit trip, column, 9)
  trip.tick()
  expect trip.arcade.switches[0].belt().column == 121
  expect trip.purse.pockets.is_empty() == (column >= 121)
}

test "once a gate has opened, a quarter on its plate is caught from three columns" {
  var trip = against_gate(2, [:quarter], owned: [:robot])
  trip.use_toy(:robot)
  lay_down(edit trip, 409)
  while trip.child.body.column() + 2 < 409 - 3 {
    expect trip.purse.pockets.is_empty() and trip.ending() is none
    trip.tick()
  }

  expect trip.arcade.switches[2].is_open and trip.purse.pockets == [:quarter]
}

test "the magnet works again in the tick after the robot comes back" {
  // The belt begins under the child, so the dime lies on the open floor.
  layout = Arcade { switches: [Switch(150, :floor, 20, belt_lead: 3)], shop_column: 300 }
  var trip = midway(layout, [:dime])
  trip.use_toy(:robot)
  lay_down(edit trip, midway_column - 2)
  while trip.toys.robot is not none { trip.tick() }
  expect trip.purse.pockets.is_empty()
  trip.tick()
  expect trip.purse.pockets == [:dime]
}

test "the magnet takes no coin through a shelf" {
  var trip = midway(one_cabinet_and(shelf(140, each(10, 11), 10)), [:quarter])
  let_go(edit trip, each(144..150), 0)
  wait(edit trip, 40)
  expect trip.purse.pockets.is_empty() and trip.purse.tally().on_ground == 25
}

test "the magnet takes no coin through a shut gate, so one that falls behind it feeds it" {
  var trip = against_gate(0, [:quarter], owned: [:robot])
  let_go(edit trip, trip.child.body.column() + 2 + 3, 0)
  wait(edit trip, 40)
  expect trip.arcade.switches[0].load(trip.purse.loose, none, :floor) == 6
}

test "a coin comes around a cabinet's corner, but not through it" {
  (height, column, is_caught) =
    each((5, 150, true), (5, 151, false), (4, 151, true), (4, 152, false), (3, 152, true))

  var trip = midway(Arcade { ..one_cabinet, obstacles: [cabinet(150, height)] }, [:dime])
  let_go(edit trip, column, space.rows - height - 1)
  trip.tick()
  expect (trip.purse.pockets == [:dime]) == is_caught
}

test "the magnet takes no coin between two corners" {
  layout = Arcade { ..one_cabinet, obstacles: [cabinet(150, 4), shelf(140, 10, 10)] }
  var trip = midway(layout, [:dime])
  let_go(edit trip, 150, 10)
  trip.tick()
  expect trip.purse.pockets.is_empty()
}

// Returns a player who stands against a cabinet. The pieces have spilled in this order, and each
// lies that many columns to the left.
fn with_money_behind(pieces: [(Kind, Int)], owned: [Item]) -> Player {
  var trip = midway(one_cabinet, pieces.reversed().map(piece => piece.0), owned: owned)
  for (_, columns) in pieces { lay_down(edit trip, midway_column - columns) }
  playing(trip)
}

test "the magnet's catch shows in the green sum, and it leaves a bill and a coin that's too far" {
  has_robot = each(true, false)
  owned: List<Item> = if has_robot { [:robot] } else { [] }
  var player = with_money_behind([(:one_dollar, 2), (:quarter, 3), (:dime, 4)], owned)
  player.wait(1)
  expect player.screen().contains("+$0.25") == has_robot
  player.wait(20)
  expect player.game.trip.purse.loose.map(piece => piece.kind.cents)
    == if has_robot { [100, 10] } else { [100, 25, 10] }
}

test "what the magnet and the hand catch in one tick is pocketed in the order that it spilled" {
  var player = with_money_behind([(:quarter, 3), (:one_dollar, 1), (:dime, 2)], [:robot])
  player.wait(1)
  expect player.screen().contains("Next out • 10¢ 2g   $ $1 1g    © 25¢ 6g")
}

test "a player who flips when a gate says to sees 11 g on its plate, with the robot or without" {
  var player = setting_off()
  player.go_to_counter(1000)
  if each(false, true) { player.choose(:robot) }
  player.press("n\r")
  player.follow("................F............................F.........F............")
  expect player.screen().contains("Next out o 5¢ 5g    @ 50¢ 11g  © 25¢ 6g")
  expect player.screen().contains("Flip, and let the coins fall on it.")
  player.follow("F.........")
  expect player.screen().contains(" 11/15g ")
}

// Sets off, and returns from how many columns away a dime on the floor ahead is caught.
fn Player.catching_distance(edit self) -> Int {
  @press("\r")
  var trip = @game.trip
  while trip.purse.pockets.last() != :dime { lay_down(edit trip, 0) }
  lay_down(edit trip, 42)
  @replace_trip(trip)
  while @game.recent_catch is none { @wait(1) }
  42 - (@game.trip.child.body.column() + 2)
}

test "the magnet works from the week after the robot is paid for, and not if it's put back by R" {
  var player = setting_off()
  player.go_to_counter(1000)
  player.choose(:robot)
  expect player.screen().contains("[x] Tin robot")
  (keys, columns) = each(("n", 3), ("ry", 1))
  player.press(keys)
  expect player.catching_distance() == columns
}

test "a new game has no magnet, after one in which the robot was owned" {
  var player = after_buying_everything()
  player.press("\r{each(1..=4)}")
  expect player.catching_distance() == 1
}
