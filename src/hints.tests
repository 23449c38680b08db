import ./arcade { Arcade, cabinet }
import ./bot { Key }
import ./money { Kind }
import ./player { Player, at_first_gate_on_wrong_side, playing, setting_off }
import ./space { Side }
import ./staging { against_gate, empty, lay_down, let_go, midway, stand_at, wait }
import ./switches { Switch }
import ./weeks { Week }

fn hint_after(ticks: Int, take current: Trip) -> Hint? {
  wait(edit current, ticks)
  hint(current)
}

fn Player.hint_line(edit self) -> Text { @screen().lines()[21].trim() }

test "a shut gate says which side its belt is on, even when the shutter is near" {
  (side, coin, expected) = each(
    (Side.floor, Kind.dime, Hint.feed_gate),
    (Side.ceiling, Kind.half_dollar, Hint.change_side),
  )
  current = Trip.new(Arcade { switches: [Switch(50, side, 5)], shop_column: 200 }, [coin])
  expect hint_after(each(0, 150), current) == expected
}

test "a child who doubles back is told to swoop once the shutter is within ten columns" {
  var current = Trip.new(empty, [])
  while current.ending() is none {
    expect (hint(current) == :hurry)
      == (current.child.body.column() - current.shutter_column() < 10)
    current.steer(:back)
    current.tick()
  }
}

test "a bill that's fluttering behind is pointed out until it's lost" {
  var current = Trip.new(empty, [:one_dollar])
  expect hint(current) == :first_flip
  current.flip()
  expect hint_after(20, current) == :go_back and hint_after(200, current) is none
}

test "a child who's stopped by a cabinet is told to flip for as long as the shutter is coming" {
  var current = bot.start(each(Week.all))
  while current.ending() is none {
    advice = hint(current) else panic("there's no hint")
    expect advice.text.contains("Press Space")
    current.tick()
  }
}

test "a walk through an empty arcade has a hint to flip, then none, and then the shop's door" {
  var player = playing(Trip.new(empty, []))
  while player.game.phase is :playing {
    (column, line) = (player.game.trip.child.body.column(), player.hint_line())
    expect match column {
      0..=69 => line.starts_with("Press Space to fall up")
      70..=175 => line.is_empty()
      else => line.starts_with("The shop's door")
    }

    player.wait(1)
  }

  expect player.game.phase is :shopping(_)
}

test "a child with empty pockets isn't told to spill coins" {
  current = Trip.new(Arcade { switches: [Switch(50, :floor, 5)], shop_column: 200 }, [])
  expect hint(current) != :feed_gate
}

test "a child isn't told to double back for a bill on a cabinet, or behind a sign" {
  (week, route) = each(
    (Week.first, "...............F.........F..........."),
    (Week.fourth, "............F........F.........F..........."),
  )

  current = bot.follow(bot.start(week), route)
  expect current.purse.loose.any(piece => piece.kind is :five_dollars)
  expect hint(current) != :go_back
}

// Returns what's caught by holding ←, before the shutter takes the child.
fn caught_by_holding_back(take current: Trip) -> List<Kind> {
  var caught = List<Kind>()
  while current.ending() is none {
    had = current.purse.pockets.size
    current.steer(:back)
    current.tick()
    if current.child.is_upright() and current.ending() != :shut_in {
      caught.extend(current.purse.pockets[had..])
    }
  }

  caught
}

test "a child is told to double back for a bill while there's time, and no longer" {
  var current = bot.start(:first)
  current.flip()
  while current.ending() is none {
    if 20 <= current.ticks <= 60 {
      expect hint(current) == :go_back
      expect caught_by_holding_back(current).has(:one_dollar)
    }

    if current.ticks >= 73 { expect hint(current) != :go_back }
    current.tick()
  }
}

test "the hint's line is blank once it's too late to double back" {
  var player = setting_off()
  player.follow("F...........")
  expect player.hint_line().contains("Double back with ←")
  player.follow("...")
  expect player.hint_line().is_empty()
  expect player.game.trip.purse.tally().on_ground == 100
}

test "catching its like from ahead is no reason to double back for a coin on a cabinet" {
  layout = Arcade { obstacles: [cabinet(130, 5)], shop_column: 300 }
  var current = midway(layout, [:quarter, :quarter], owned: [])
  let_go(edit current, 133, 9)
  lay_down(edit current, 149)
  expect caught_by_holding_back(current) == [:quarter] and hint(current) is none
}

test "a bill that the shutter is about to take is worth going back for while it's shorted out" {
  var current = midway(Arcade { shop_column: 300 }, [:one_dollar], lead: 20)
  lay_down(edit current, current.shutter_column() + 1)
  expect hint(current) is none
  current.use_toy(:squirt_gun)
  expect hint(current) == :go_back and caught_by_holding_back(current) == [:one_dollar]
}

fn has_gate_hint(current: Trip) -> Bool { hint(current) is some(:feed_gate | :change_side) }

// Returns a child in week 4 who's on the ceiling, 27 columns short of the first belt.
fn far_from_belt() -> Trip {
  bot.follow(bot.start(:fourth), "............F...............F.................F....")
}

test "a child is told to spill at the belt and not before, and there it opens the gate" {
  far = far_from_belt()
  near = bot.follow(far, ".".repeat(15))
  expect near.child.body.column() + 1 == near.arcade.switches[0].belt().column - 2
  expect not has_gate_hint(far) and not has_gate_hint(near)

  over = bot.follow(far, ".".repeat(18))
  expect hint(over) == :feed_gate
  later = bot.follow(over, "FF..........")
  expect later.arcade.switches[0].is_open and later.purse.lost == over.purse.lost
}

test "a child who spills a bill short of the belt is told to double back for it" {
  current = bot.follow(far_from_belt(), "FF...")
  expect hint(current) == :go_back and not current.purse.pockets.has(:five_dollars)
  expect bot.follow(current, "aaa").purse.pockets.has(:five_dollars)
}

test "a gate doesn't ask for coins from a child who has only a bill" {
  route = "................F............................F...................FFFFFFFFaa.."
  current = bot.follow(bot.start(:second), route)
  expect current.purse.pockets == [:five_dollars] and not has_gate_hint(current)
}

test "a gate doesn't ask for coins from a child who has lost everything" {
  route = ".............F........................F................FFFFFFFF....................."
  current = bot.follow(bot.start(:third), route)
  expect current.purse.tally().lost == 1000 and not has_gate_hint(current)
}

test "a child with empty pockets is told to flip for a coin over the belt or plate, but no bill" {
  (kind, column) = (each(Kind.quarter, :one_dollar), each(120, 121, 154, 156))
  var current = against_gate(0, [kind], :ceiling)
  lay_down(edit current, column, :ceiling)
  is_worth_a_flip = kind is :quarter and column >= 121
  expect if is_worth_a_flip { hint(current) == :change_side } else { not has_gate_hint(current) }
}

test "a coin counts for a gate's hints even if bills would spill before it" {
  (side, expected) = each((Side.floor, Hint.feed_gate), (Side.ceiling, Hint.change_side))
  expect hint(against_gate(0, [:dime] + List.filled(5, Kind.one_dollar), side)) == expected
}

// Whether a coin comes to the next shut gate's belt or plate, for a child who does as its hint
// says. That's one flip from the other side, and otherwise two that are `gap` ticks apart, which
// get no credit for coins that were out already.
fn obeying_brings_coin(take current: Trip, gap: Int = bot.ticks_per_key) -> Bool {
  switch = current.arcade.switches.first_where(next => not next.is_open) else return false
  taps_twice = switch.side == current.gravity
  earlier = if taps_twice { current.purse.loose.map(piece => piece.serial) } else { [] }
  start = current.ticks
  current.flip()
  while current.ending() is none {
    if taps_twice and current.ticks == start + gap { current.flip() }
    current.tick()
    for piece in current.purse.loose {
      has_come = piece.body.rests_in(switch.belt()) or piece.body.rests_in(switch.plate())
      if has_come and piece.kind.cents < 100 and not earlier.has(piece.serial) { return true }
    }
  }

  false
}

test "a child isn't told to flip for light coins that would fall back into their hands" {
  current = against_gate(0, [:dime, :nickel, :dime], :ceiling)
  expect not obeying_brings_coin(current) and not has_gate_hint(current)
}

test "a flip that would bring no coin isn't asked for, and once it's made the gate asks for coins" {
  var player = at_first_gate_on_wrong_side()
  trip = player.game.trip
  expect trip.gravity is :ceiling and trip.child.body.row() == 0
  expect trip.child.body.area().right() == trip.arcade.switches[0].gate_column
  expect player.wording().any(line => line.starts_with("Next out o 5¢ 5g © 25¢ 6g @ 50¢ 11g"))
  expect player.hint_line().is_empty()

  player.follow("F......")
  expect player.screen().contains(" 0/15g ") and player.screen().contains("Pockets $9.00")
  expect player.hint_line().starts_with("Spill coins")
}

test "a child isn't told to flip for a lone dime that they'd catch again" {
  var current = Trip.new(Arcade { switches: [Switch(50, :ceiling, 5)], shop_column: 200 }, [:dime])
  wait(edit current, each(0, 150))
  expect not obeying_brings_coin(current) and not has_gate_hint(current)
}

test "a child who's backing off the belt isn't told to spill a coin that would miss it" {
  var current = against_gate(0, [:dime], :floor)
  stand_at(edit current, 121)
  expect hint(current) == :feed_gate
  current.steer(:back)
  current.tick()
  expect current.child.body.column() + 1 == 121
  expect not obeying_brings_coin(current) and not has_gate_hint(current)
}

// Whether a child who presses this key and then swoops gains any ground in two seconds.
fn gains_ground(take current: Trip, key: Key) -> Bool {
  start = current.child.body.column()
  bot.press(edit current, key)
  for _ in 0..40 {
    current.steer(:swoop)
    current.tick()
    if current.child.body.column() > start { return true }
  }

  false
}

// The pieces that are more than this many columns to the left of the child.
fn money_behind(current: Trip, columns: Int = 0) -> List<Kind> {
  current.purse.loose
    .filter(piece => current.child.body.column() - piece.body.column() > columns)
    .map(piece => piece.kind)
}

// Whether holding ← catches more of some kind than could come from anywhere but behind the child.
fn surely_catches_from_behind(current: Trip) -> Bool {
  yet_to_spill = current.purse.pockets.last_items(if current.child.is_upright() { 0 } else { 2 })
  elsewhere = current.purse.loose
      .filter(piece => piece.body.column() >= current.child.body.column())
      .map(piece => piece.kind)
    + yet_to_spill
  caught = caught_by_holding_back(current)
  caught.any(kind => caught.count(got => got == kind) > elsewhere.count(other => other == kind))
}

// Whether a gate's hint works, with taps at any pace. It promises that only with a coin next out.
fn can_feed_gate(current: Trip) -> Bool {
  current.purse.pockets.last() is none | some(:one_dollar | :five_dollars)
    or [0, 1, 2, 3, 4, 5].all(gap => obeying_brings_coin(current, gap))
}

// Whether doing what a hint says has the effect that it promises.
fn is_good_advice(advice: Hint, current: Trip) -> Bool {
  next_gate = current.arcade.switches.first_where(switch => not switch.is_open)
  var flipped = current
  flipped.flip()
  match advice {
    :hurry => gains_ground(current, :wait)
    :flip_past => gains_ground(current, :flip)
    :feed_gate => next_gate?.side == current.gravity
      and flipped.purse.loose.size > current.purse.loose.size
      and can_feed_gate(current)
    :change_side => next_gate?.side == flipped.gravity and can_feed_gate(current)
    :go_back => caught_by_holding_back(current).any(kind => money_behind(current).has(kind))
    :enter_shop => next_gate is none
    :first_flip => flipped.gravity is :ceiling
  }
}

fn expect_good_advice(week: Week, seed: u64, is_rich: Bool = false) {
  for current in bot.wild_and_abandoned_trip(week, seed, is_rich) {
    shown = hint(current)
    if shown is some(advice) { expect is_good_advice(advice, current) }

    // A gate that can be fed from here asks for it, unless the shutter is more pressing.
    middle = current.child.body.column() + 1
    is_at_belt = current.arcade.switches.any(
      switch => not switch.is_open and switch.belt().column <= middle < switch.plate().column
    )
    has_coin = current.purse.pockets.any(kind => kind.cents < 100)
    if is_at_belt and has_coin and shown?.is_urgent != true and not has_gate_hint(current) {
      expect not can_feed_gate(current)
    }

    // Money that can be saved is pointed out, unless there's something more pressing.
    is_free = shown is none | some(:enter_shop | :first_flip)
    if is_free and not money_behind(current, columns: 3).is_empty() {
      expect not surely_catches_from_behind(current)
    }
  }
}

test "in wild play, and wherever the player gives up, every hint works" (week: Week, seed: u64) {
  set_time_limit(120s)
  expect_good_advice(week, seed)
}

test "every hint works for a child with change and toys too" (week: Week, seed: u64) {
  set_time_limit(120s)
  expect_good_advice(week, seed, is_rich: true)
}

test "the hints work in a trip where the child drops past a cabinet's edge near the shutter" {
  expect_good_advice(:fourth, 13558605922153020467)
}
