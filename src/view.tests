import ./arcade { Arcade, cabinet }
import ./game { replace_trip, tick_trip }
import ./money
import ./player {
  Interruption, Player, Press, after_buying_everything, after_buying_yo_yo_and_gumball, ready_for,
  setting_off,
}
import ./shop { Item }
import ./space { Side }
import ./switches { Switch }
import ./trip { Trip, lay_down, midway }

test "a flip puts the child on the ceiling, head down" {
  var player = setting_off()
  player.press(each(" ", "w", "W", "\x1b[A"))
  player.wait(30)
  expect player.game.trip.gravity is :ceiling and player.screen().contains(`\█/`)
}

test "holding Up flips only once" {
  var player = setting_off()
  player.press("ww")
  expect player.game.trip.gravity is :ceiling
}

test "Down brings the child back from the ceiling, and does nothing on the floor" {
  var player = setting_off()
  down = each("s", "S", "\x1b[B")
  player.press(down)
  expect player.game.trip == Game.new().trip
  player.press(" {down}{down}")
  expect player.game.trip.gravity is :floor and player.game.trip.purse.loose.size == 2
}

test "Left and A double back, and Right and D swoop" {
  var player = setting_off()
  (key, columns) = each(("\x1b[D", -6), ("a", -6), ("A", -6), ("\x1b[C", 8), ("d", 8), ("D", 8))
  start = player.game.trip.child.body.column()
  player.press(key)
  player.wait(10)
  expect player.game.trip.child.body.column() == start + columns
  expect player.game.trip.purse == Game.new().trip.purse
}

test "a somersault takes three quarters of a second by the clock" {
  var player = setting_off(), elapsed = 0ms
  player.press(" ")
  while not player.game.trip.child.is_upright() and elapsed < 1s {
    player.session.advance(10ms)
    _ = player.screen()
    elapsed += 10ms
  }

  expect elapsed == 750ms
}

test "two double taps at a shut gate put all eight quarters on its plate" {
  switch = Switch(150, each(Side.all), 60)
  var player = setting_off()
  replace_trip(
    edit player.game,
    Trip.new(Arcade { switches: [switch], shop_column: 300 }, List.filled(8, money.Kind.quarter)),
  )
  if switch.side is :ceiling { player.press(" ") }
  while player.game.trip.child.body.area().right() < 150 { tick_trip(edit player.game) }
  expect player.game.trip.purse.pockets.size == 8 and player.game.trip.shutter_column() == 147 - 36

  for ticks in [3, 15, 3, 60] {
    player.press(" ")
    player.wait(ticks)
  }

  expect player.game.trip.purse.loose.count(piece => piece.body.rests_in(switch.plate())) == 8
  expect player.screen().contains("48/60g") and not player.game.trip.arcade.switches[0].is_open
}

test "nothing moves or spills while the game is paused" {
  var player = setting_off()
  player.press("p ")
  player.wait(10)
  expect player.game.trip == Game.new().trip and player.screen().contains("Paused")
  player.press("p")
  player.wait(10)
  expect player.game.trip.ticks == 10
}

test "P or Esc pauses, and P, Esc or Enter carries on" {
  var player = setting_off()
  player.press(each("p", "P", "\x1b"))
  expect player.game.phase is :paused
  player.press(each("p", "P", "\x1b", "\r"))
  expect player.game.phase is :playing
}

test "after Ctrl-Z nothing has moved, Esc carries on, and Esc again pauses" {
  var player = ready_for(:first)
  player.play_until(:playing)
  trip = player.game.trip
  player.press("\x1a")
  player.wait(10)
  expect player.screen().contains("Paused") and player.game.trip == trip
  for _ in 0..2 {
    player.press("\x1b")
    player.wait(10)
    expect player.game.trip.ticks == trip.ticks + 10
  }
}

test "Esc doesn't set off" {
  var player = ready_for(:first)
  player.press("\x1b")
  expect player.game.phase is :ready
}

test "any key that only pauses also carries on" {
  var player = setting_off()
  playing = player.game
  key = each(player.session.active_events())
  player.send(key)
  is_plain_pause = player.screen().contains("Paused") and player.suspensions == 0
  player.send(key)
  if is_plain_pause { expect player.game == playing }
}

test "a terminal that's too small pauses the game, and Q still quits" {
  var player = setting_off()
  player.session.resize(each((79, 24), (80, 23)))
  player.wait(10)
  expect player.game.trip.ticks == 0 and player.screen().contains("at least 80 by 24")
  player.session.resize((120, 40))
  expect player.screen().contains("Paused")
  player.session.resize((1, 1))
  player.press("q")
  expect player.session.has_quit()
}

test "the child can't be moved once play has stopped" {
  var player = ready_for(:first)
  player.play_until(each(Interruption.paused, :shut_in, :shopping))
  stopped = player.game
  player.press(" wsad")
  player.wait(5)
  expect player.game == stopped
}

test "a pause stops a toy's clock" {
  var player = setting_off()
  layout = Arcade { obstacles: [cabinet(150, 5)], shop_column: 300 }
  replace_trip(edit player.game, midway(layout, lead: 20))
  player.press("2")
  player.wait(30)
  player.press("p")
  player.wait(100)
  player.press("p")
  player.wait(49)
  expect player.game.trip.toys.squirt_gun.is_running() and player.game.trip.shutter_column() == 127
  player.wait(1)
  expect not player.game.trip.toys.squirt_gun.is_running()
}

// Returns a player who owns everything, and stands against a shut gate on the floor.
fn at_gate(grams: Int, pockets: List<money.Kind>) -> Player {
  var player = setting_off()
  layout = Arcade { switches: [Switch(150, :floor, grams)], shop_column: 300 }
  replace_trip(edit player.game, midway(layout, pockets))
  player
}

test "the robot and a nickel open a gate that needs 25 g, and the robot comes back" {
  var player = at_gate(25, [:nickel])
  player.press("3")
  for ticks in 0..20 {
    expect player.screen().contains(if ticks < 12 { " 0/25g" } else { " 20/25g" })
    player.wait(1)
  }

  player.press("  ")
  plate = player.game.trip.arcade.switches[0].plate()
  while not player.game.trip.purse.loose[0].body.rests_in(plate) {
    expect player.screen().contains(" 20/25g") and player.screen().contains("=  $0.05")
    player.wait(1)
  }

  expect player.screen().contains("OPEN") and player.game.trip.toys.robot is none
  expect player.screen().contains("ground $0.05  +  lost $0.00  =  $0.05")
}

test "the robot walks on through a flip, and weighs nothing until gravity presses it down" {
  var player = at_gate(20, [])
  player.press("3 ")
  player.wait(40)
  switch = player.game.trip.arcade.switches[0]
  expect player.game.trip.toys.robot is some(walker) and walker.area().overlaps(switch.plate())
  expect player.screen().contains(" 0/20g") and not switch.is_open
  player.press(" ")
  expect not player.game.trip.arcade.switches[0].is_open
  player.wait(1)
  expect player.game.trip.arcade.switches[0].is_open
}

test "a toy's key does nothing in a pause, behind a question or before setting off" {
  var player = at_gate(20, [])
  if each(false, true) {
    player.press(each("p", "q", "r"))
  } else {
    player = after_buying_yo_yo_and_gumball()
  }

  before = player.game
  player.press("123")
  expect player.game == before
}

// Returns a player who stands against a cabinet. The pieces have spilled in this order, and each
// lies that many columns to the left.
fn with_money_behind(pieces: [(money.Kind, Int)], owned: [Item]) -> Player {
  layout = Arcade { obstacles: [cabinet(150, 5)], shop_column: 300 }
  var trip = midway(layout, pieces.reversed().map(piece => piece.0), owned: owned)
  for (_, columns) in pieces { lay_down(edit trip, 147 - columns) }
  var player = setting_off()
  replace_trip(edit player.game, trip)
  player
}

test "the magnet's catch shows in the green sum, and it leaves a bill and a coin that's too far" {
  has_robot = each(true, false)
  owned: List<Item> = if has_robot { [:robot] } else { [] }
  var player = with_money_behind([(:one_dollar, 2), (:quarter, 3), (:dime, 4)], owned)
  player.wait(1)
  expect player.screen().contains("+$0.25") == has_robot
  player.wait(20)
  expect player.game.trip.purse.loose.map(piece => piece.kind.cents)
    == if has_robot { [100, 10] } else { [100, 25, 10] }
}

test "what the magnet and the hand catch in one tick is pocketed in the order that it spilled" {
  var player = with_money_behind([(:quarter, 3), (:one_dollar, 1), (:dime, 2)], [:robot])
  player.wait(1)
  expect player.screen().contains("Next out • 10¢ 2g   $ $1 1g    © 25¢ 6g")
}

// Sets off, and returns from how many columns away a dime on the floor ahead is caught.
fn Player.catching_distance(edit self) -> Int {
  @press("\r")
  var trip = @game.trip
  while trip.purse.pockets.last() != :dime { lay_down(edit trip, 0) }
  lay_down(edit trip, 42)
  replace_trip(edit @game, trip)
  while @game.recent_catch is none { @wait(1) }
  42 - (@game.trip.child.body.column() + 2)
}

test "the magnet works from the week after the robot is paid for, and not if it's put back by R" {
  var player = setting_off()
  player.go_to_counter(1000)
  player.choose(:robot)
  expect player.screen().contains("[x] Tin robot")
  (keys, columns) = each(("n", 3), ("ry", 1))
  player.press(keys)
  expect player.catching_distance() == columns
}

test "a player who flips when a gate says to sees 11 g on its plate, with the robot or without" {
  var player = setting_off()
  player.go_to_counter(1000)
  if each(false, true) { player.choose(:robot) }
  player.press("n\r")
  player.follow("................F............................F.........F............")
  expect player.screen().contains("Next out o 5¢ 5g    @ 50¢ 11g  © 25¢ 6g")
  expect player.screen().contains("Flip, and let the coins fall on it.")
  player.follow("F.........")
  expect player.screen().contains(" 11/15g ")
}

test "the hint's line is blank once it's too late to double back" {
  var player = setting_off()
  player.follow("F...........")
  expect player.screen().lines()[21].contains("Double back with ←")
  player.follow("...")
  expect player.screen().lines()[21].is_blank()
  expect player.game.trip.purse.tally().on_ground == 100
}

test "a new game has no magnet, after one in which the robot was owned" {
  var player = after_buying_everything()
  player.press("\r{each(1..=4)}")
  expect player.catching_distance() == 1
}

test "no keys can break the screen" (presses: List<Press>) {
  set_time_limit(120s)
  var player = Player {}
  _ = player.screen()
  for press in presses.first_items(30) {
    events = player.session.active_events()
    player.session.send_event(events[press.choice % events.size])
    player.wait(press.pause)
    if player.session.has_quit() { return }
    expect player.screen().contains(if player.game.question is none { "Q quit" } else { "Y yes" })
  }
}

// The ways to lose sight of the game.
type Absence = suspended | shrunk

fn expect_game_waits(take player: Player, absence: Absence) {
  var expected = copy player
  expected.game.pause()
  match absence {
    :suspended => player.press("\x1a")
    :shrunk => player.session.resize((40, 10))
  }

  player.wait(2)
  player.session.resize((80, 24))
  player.wait(2)
  expect player.game == expected.game and player.screen() == expected.screen()
  expect (player.suspensions > expected.suspensions) == (absence is :suspended)
}

test "every screen waits for a player who's away" (from: Interruption, presses: List<Press>) {
  set_time_limit(120s)
  var player = ready_for(:fourth)
  player.play_until(from)
  var moments: List<Player> = [setting_off(), Player {}, player]
  for press in presses.first_items(12) {
    choices = player.keys_but_yes()
    player.send(choices[press.choice % choices.size])
    player.wait(press.pause)
    if player.session.has_quit() { break }
    moments.push(player)
  }

  for moment in moments {
    for absence in Absence.all { expect_game_waits(moment, absence) }
  }
}
