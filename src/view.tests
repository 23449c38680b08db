import ./arcade { Arcade, cabinet }
import ./game { replace_trip, tick_trip }
import ./money
import ./player {
  Interruption, Player, Press, after_buying_everything, after_buying_yo_yo_and_gumball, ready_for,
  setting_off,
}
import ./shop { Item }
import ./space { Side }
import ./switches { Switch }
import ./trip { Trip, lay_down, midway }

test "a flip puts the child on the ceiling, head down" {
  var player = setting_off()
  player.press(each(" ", "w", "W", "\x1b[A"))
  player.wait(30)
  expect player.game.trip.gravity is :ceiling and player.screen().contains(`\█/`)
}

test "holding Up flips only once" {
  var player = setting_off()
  player.press("ww")
  expect player.game.trip.gravity is :ceiling
}

test "Down brings the child back from the ceiling, and does nothing on the floor" {
  var player = setting_off()
  down = each("s", "S", "\x1b[B")
  player.press(down)
  expect player.game.trip == Game.new().trip
  player.press(" {down}{down}")
  expect player.game.trip.gravity is :floor and player.game.trip.purse.loose.size == 2
}

test "Left and A double back, and Right and D swoop" {
  var player = setting_off()
  (key, columns) = each(("\x1b[D", -6), ("a", -6), ("A", -6), ("\x1b[C", 8), ("d", 8), ("D", 8))
  start = player.game.trip.child.body.column()
  player.press(key)
  player.wait(10)
  expect player.game.trip.child.body.column() == start + columns
  expect player.game.trip.purse == Game.new().trip.purse
}

test "a somersault takes three quarters of a second by the clock" {
  var player = setting_off(), elapsed = 0ms
  player.press(" ")
  while not player.game.trip.child.is_upright() and elapsed < 1s {
    player.session.advance(10ms)
    _ = player.screen()
    elapsed += 10ms
  }

  expect elapsed == 750ms
}

test "the screen says where the money is, and what will spill next" {
  var player = setting_off()
  expect player.screen().contains("Next out © 25¢ 6g   @ 50¢ 11g  $ $1 1g")
  player.press(" ")
  expect player.screen().contains("Next out @ 50¢ 11g")
  expect player.screen().contains("$9.75  +  air $0.25  +  ground $0.00  +  lost $0.00  =  $10.00")
}

test "the whole screen shows a spilled coin in its place beside the child" {
  var player = setting_off()
  player.press(" ")
  player.wait(4)
  (child, coin) = (player.game.trip.child.body, player.game.trip.purse.loose[0].body)
  lines = player.screen().lines().map(line => line.char_list())

  // The heading and the ceiling are above row 0, and the shutter is at the left edge.
  left = player.game.trip.shutter_column()
  expect lines[coin.row() + 2].find('©') == coin.column() - left
  expect lines[child.row() + 3].find('█') == child.column() + 1 - left
}

test "the screen tells money in the air from money on the ground and money that's lost" {
  var player = setting_off()
  replace_trip(edit player.game, Trip.new(Arcade { shop_column: 200 }, [:one_dollar, :half_dollar]))
  player.press(" ")
  player.wait(20)
  expect player.screen().contains("$0.00  +  air $1.00  +  ground $0.50  +  lost $0.00  =  $1.50")
  player.wait(130)
  expect player.screen().contains("$0.50  +  air $0.00  +  ground $0.00  +  lost $1.00  =  $1.50")
}

test "two double taps at a shut gate put all eight quarters on its plate" {
  switch = Switch(150, each(Side.all), 60)
  var player = setting_off()
  replace_trip(
    edit player.game,
    Trip.new(Arcade { switches: [switch], shop_column: 300 }, List.filled(8, money.Kind.quarter)),
  )
  if switch.side is :ceiling { player.press(" ") }
  while player.game.trip.child.body.area().right() < 150 { tick_trip(edit player.game) }
  expect player.game.trip.purse.pockets.size == 8 and player.game.trip.shutter_column() == 147 - 36

  for ticks in [3, 15, 3, 60] {
    player.press(" ")
    player.wait(ticks)
  }

  expect player.game.trip.purse.loose.count(piece => piece.body.rests_in(switch.plate())) == 8
  expect player.screen().contains("48/60g") and not player.game.trip.arcade.switches[0].is_open
}

test "the title screen gives each piece's weight" {
  var player = Player {}
  expect player.screen().contains("• 10¢     o 5¢      © 25¢     @ 50¢     $ $1      $ $5")
  expect player.screen().contains("  2g        5g        6g        11g       1g        1g")
}

test "nothing moves or spills while the game is paused" {
  var player = setting_off()
  player.press("p ")
  player.wait(10)
  expect player.game.trip == Game.new().trip and player.screen().contains("Paused")
  player.press("p")
  player.wait(10)
  expect player.game.trip.ticks == 10
}

test "P or Esc pauses, and P, Esc or Enter carries on" {
  var player = setting_off()
  player.press(each("p", "P", "\x1b"))
  expect player.game.phase is :paused
  player.press(each("p", "P", "\x1b", "\r"))
  expect player.game.phase is :playing
}

test "after Ctrl-Z nothing has moved, Esc carries on, and Esc again pauses" {
  var player = ready_for(:first)
  player.play_until(:playing)
  trip = player.game.trip
  player.press("\x1a")
  player.wait(10)
  expect player.screen().contains("Paused") and player.game.trip == trip
  for _ in 0..2 {
    player.press("\x1b")
    player.wait(10)
    expect player.game.trip.ticks == trip.ticks + 10
  }
}

test "Esc doesn't set off" {
  var player = ready_for(:first)
  player.press("\x1b")
  expect player.game.phase is :ready
}

test "any key that only pauses also carries on" {
  var player = setting_off()
  playing = player.game
  key = each(player.session.active_events())
  player.send(key)
  is_plain_pause = player.screen().contains("Paused") and player.suspensions == 0
  player.send(key)
  if is_plain_pause { expect player.game == playing }
}

test "a terminal that's too small pauses the game, and Q still quits" {
  var player = setting_off()
  player.session.resize(each((79, 24), (80, 23)))
  player.wait(10)
  expect player.game.trip.ticks == 0 and player.screen().contains("at least 80 by 24")
  player.session.resize((120, 40))
  expect player.screen().contains("Paused")
  player.session.resize((1, 1))
  player.press("q")
  expect player.session.has_quit()
}

test "a child whom the shutter catches starts the week again" {
  var player = setting_off()
  player.wait(260)
  expect player.screen().contains("The shutter caught you")
  player.press("\r")
  expect player.game.trip == Game.new().trip and player.game.phase is :ready
}

test "a digit on the title screen starts at that week" {
  var player = Player {}
  (digit, title) =
    each((1, "Loose Change"), (2, "Heavy Metal"), (3, "Pinball Alley"), (4, "Closing Time"))
  player.press("{digit}")
  expect player.screen().contains("Week {digit}: {title}")
  expect player.game.trip.arcade == Week.all[digit - 1].arcade()
}

test "the child can't be moved once play has stopped" {
  var player = ready_for(:first)
  player.play_until(each(Interruption.paused, :shut_in, :shopping))
  stopped = player.game
  player.press(" wsad")
  player.wait(5)
  expect player.game == stopped
}

test "the weeks follow each other, and end at home with what was bought" {
  var player = setting_off()
  for week in Week.all {
    expect player.game.week == week
    expect player.game.trip.purse.tally().in_pockets == if week is :first { 1000 } else { 1225 }
    player.go_to_counter()
    player.press(if week is :fourth { "\rs\rn" } else { "n\r" })
  }

  expect player.screen().count("$2.25 reached") == 4 and player.screen().count("Just looking") == 3
  expect player.screen().contains("Gumball, Jawbreaker")
  player.press("\r")
  expect player.game == Game.new()
}

test "change goes under the usual $10, and counts in the week's starting sum" {
  var player = after_buying_yo_yo_and_gumball()
  expect player.screen().contains("Pockets $15.45") and player.screen().contains("=  $15.45")

  var spilling = copy player.game.trip
  for _ in 0..21 { spilling.flip() }
  expect spilling.purse.pockets.is_empty()
  expect spilling.purse.loose.map(piece => piece.kind)
    == weeks.pocket_money.reversed() + [:dime, :dime, :quarter, :five_dollars]

  player.press("\r")
  player.go_to_counter(1200)
  expect player.screen().contains("You put $12.00 of your $15.45 on the counter.")
}

test "a pause stops a toy's clock" {
  var player = setting_off()
  layout = Arcade { obstacles: [cabinet(150, 5)], shop_column: 300 }
  replace_trip(edit player.game, midway(layout, lead: 20))
  player.press("2")
  player.wait(30)
  player.press("p")
  player.wait(100)
  player.press("p")
  player.wait(49)
  expect player.game.trip.toys.squirt_gun.is_running() and player.game.trip.shutter_column() == 127
  player.wait(1)
  expect not player.game.trip.toys.squirt_gun.is_running()
}

// Returns a player who owns everything, and stands against a shut gate on the floor.
fn at_gate(grams: Int, pockets: List<money.Kind>) -> Player {
  var player = setting_off()
  layout = Arcade { switches: [Switch(150, :floor, grams)], shop_column: 300 }
  replace_trip(edit player.game, midway(layout, pockets))
  player
}

test "the robot and a nickel open a gate that needs 25 g, and the robot comes back" {
  var player = at_gate(25, [:nickel])
  player.press("3")
  for ticks in 0..20 {
    expect player.screen().contains(if ticks < 12 { " 0/25g" } else { " 20/25g" })
    player.wait(1)
  }

  player.press("  ")
  plate = player.game.trip.arcade.switches[0].plate()
  while not player.game.trip.purse.loose[0].body.rests_in(plate) {
    expect player.screen().contains(" 20/25g") and player.screen().contains("=  $0.05")
    player.wait(1)
  }

  expect player.screen().contains("OPEN") and player.game.trip.toys.robot is none
  expect player.screen().contains("ground $0.05  +  lost $0.00  =  $0.05")
}

test "the robot walks on through a flip, and weighs nothing until gravity presses it down" {
  var player = at_gate(20, [])
  player.press("3 ")
  player.wait(40)
  switch = player.game.trip.arcade.switches[0]
  expect player.game.trip.toys.robot is some(walker) and walker.area().overlaps(switch.plate())
  expect player.screen().contains(" 0/20g") and not switch.is_open
  player.press(" ")
  expect not player.game.trip.arcade.switches[0].is_open
  player.wait(1)
  expect player.game.trip.arcade.switches[0].is_open
}

test "a toy's key does nothing in a pause, behind a question or before setting off" {
  var player = at_gate(20, [])
  if each(false, true) {
    player.press(each("p", "q", "r"))
  } else {
    player = after_buying_yo_yo_and_gumball()
  }

  before = player.game
  player.press("123")
  expect player.game == before
}

// Returns a player who stands against a cabinet. The pieces have spilled in this order, and each
// lies that many columns to the left.
fn with_money_behind(pieces: [(money.Kind, Int)], owned: [Item]) -> Player {
  layout = Arcade { obstacles: [cabinet(150, 5)], shop_column: 300 }
  var trip = midway(layout, pieces.reversed().map(piece => piece.0), owned: owned)
  for (_, columns) in pieces { lay_down(edit trip, 147 - columns) }
  var player = setting_off()
  replace_trip(edit player.game, trip)
  player
}

test "the magnet's catch shows in the green sum, and it leaves a bill and a coin that's too far" {
  has_robot = each(true, false)
  owned: List<Item> = if has_robot { [:robot] } else { [] }
  var player = with_money_behind([(:one_dollar, 2), (:quarter, 3), (:dime, 4)], owned)
  player.wait(1)
  expect player.screen().contains("+$0.25") == has_robot
  player.wait(20)
  expect player.game.trip.purse.loose.map(piece => piece.kind.cents)
    == if has_robot { [100, 10] } else { [100, 25, 10] }
}

test "what the magnet and the hand catch in one tick is pocketed in the order that it spilled" {
  var player = with_money_behind([(:quarter, 3), (:one_dollar, 1), (:dime, 2)], [:robot])
  player.wait(1)
  expect player.screen().contains("Next out • 10¢ 2g   $ $1 1g    © 25¢ 6g")
}

// Sets off, and returns from how many columns away a dime on the floor ahead is caught.
fn Player.catching_distance(edit self) -> Int {
  @press("\r")
  var trip = @game.trip
  while trip.purse.pockets.last() != :dime { lay_down(edit trip, 0) }
  lay_down(edit trip, 42)
  replace_trip(edit @game, trip)
  while @game.recent_catch is none { @wait(1) }
  42 - (@game.trip.child.body.column() + 2)
}

test "the magnet works from the week after the robot is paid for, and not if it's put back by R" {
  var player = setting_off()
  player.go_to_counter(1000)
  player.choose(:robot)
  expect player.screen().contains("[x] Tin robot")
  (keys, columns) = each(("n", 3), ("ry", 1))
  player.press(keys)
  expect player.catching_distance() == columns
}

test "a player who flips when a gate says to sees 11 g on its plate, with the robot or without" {
  var player = setting_off()
  player.go_to_counter(1000)
  if each(false, true) { player.choose(:robot) }
  player.press("n\r")
  player.follow("................F............................F.........F............")
  expect player.screen().contains("Next out o 5¢ 5g    @ 50¢ 11g  © 25¢ 6g")
  expect player.screen().contains("Flip, and let the coins fall on it.")
  player.follow("F.........")
  expect player.screen().contains(" 11/15g ")
}

test "the hint's line is blank once it's too late to double back" {
  var player = setting_off()
  player.follow("F...........")
  expect player.screen().lines()[21].contains("Double back with ←")
  player.follow("...")
  expect player.screen().lines()[21].is_blank()
  expect player.game.trip.purse.tally().on_ground == 100
}

test "a new game has no magnet, after one in which the robot was owned" {
  var player = after_buying_everything()
  player.press("\r{each(1..=4)}")
  expect player.catching_distance() == 1
}

test "change of $29.90 makes 30 pieces, and Next out accounts for them all" {
  var player = Player {}
  player.press("\r")
  player.finish_week(1000, [])
  player.finish_week(2000, [])
  player.finish_week(2990, [])
  expect player.screen().contains("Week 4") and player.screen().contains("=  $39.90")
  expect player.game.trip.purse.pockets
    == List.filled(5, money.Kind.five_dollars)
      + List.filled(4, money.Kind.one_dollar)
      + [:half_dollar, :quarter, :dime, :nickel]
      + weeks.pocket_money

  // These are the usual 17.
  expect player.screen().lines()[18].trim()
    == "Next out © 25¢ 6g   @ 50¢ 11g  $ $1 1g    o $ © • $ o © • o @ © o • @ +13 more"
}

test "the title screen gives the aim" {
  var player = Player {}
  expect player.screen().contains("own all eight items.")
}

test "the last screen accounts for each week and the whole game, and celebrates all eight" {
  var player = after_buying_everything()
  expect player.wording() == [
    "Home, and the right way up",
    "Week 1: Loose Change Started with $10.00, and $9.00 reached the counter",
    "Yo-yo, Gumball $5.45 change",
    "Week 2: Heavy Metal Started with $15.45, and $12.00 reached the counter",
    "Tin robot, Comic $2.50 change",
    "Week 3: Pinball Alley Started with $12.50, and $12.50 reached the counter",
    "Dragon kite, Star stickers, Jawbreaker $1.15 change",
    "Week 4: Closing Time Started with $11.15, and $6.15 reached the counter",
    "Squirt gun $0.90 change",
    "Pocket money $40.00 = $29.65 spent + $9.45 lost + $0.90 left",
    "You own 8 of the 8 items.",
    `* \O/ * ALL EIGHT! You've bought the whole shop! * \O/ *`,
    "Enter play again Q quit",
  ]
}

test "a new game at week 3 has $10 and no toys, and accounts for just its own two weeks" {
  var player = after_buying_everything()
  player.press("\r3")
  expect player.screen().contains("Pockets $10.00") and not player.screen().contains("Toys")
  player.press("\r")
  before = player.game
  player.press("123")
  expect player.game == before and before.phase is :playing and before.week is :third

  player.finish_week(400, [])
  player.finish_week(1000, [])
  expect player.wording().has("Pocket money $20.00 = $0.00 spent + $10.00 lost + $10.00 left")
  expect player.screen().contains("You own 0 of") and not player.screen().contains("ALL EIGHT")
}

test "the last screen has room for a whole game's shopping in one week" {
  var player = Player {}
  player.press("\r")
  for cents in [1000, 2000, 3000] { player.finish_week(cents, []) }
  dearest = Item.all.reversed()[..each(7, 8)]
  player.finish_week(4000, dearest)
  screen = player.screen()
  expect dearest.all(item => screen.contains(item.title))
  expect screen.contains("Started with $40.00, and $40.00 reached the counter")
  expect screen.contains(if dearest.size == 8 { "$10.35 change" } else { "$10.40 change" })
  expect screen.contains("ALL EIGHT") == (dearest.size == 8)
}

test "a catch is shown beside the child for a moment" {
  var player = setting_off()
  replace_trip(edit player.game, Trip.new(Arcade { shop_column: 200 }, [:quarter]))
  player.press(" ")
  while player.game.trip.purse.pockets.is_empty() { player.wait(1) }
  expect player.screen().contains("+$0.25")
  player.wait(20)
  expect not player.screen().contains("+$0.25")
}

test "catches in quick succession are shown as one sum, and slower ones aren't" {
  // From a standing start the first coin falls short, so the catches are 29 ticks apart.
  (run_up, shown) = each((1, "+$0.50"), (0, "+$0.25"))
  var player = setting_off()
  replace_trip(edit player.game, Trip.new(Arcade { shop_column: 200 }, [:quarter, :quarter]))
  player.wait(run_up)
  player.press(" ")
  while player.game.trip.purse.pockets.size < 2 { player.wait(1) }
  expect player.screen().contains(shown)
}

test "no keys can break the screen" (presses: List<Press>) {
  set_time_limit(120s)
  var player = Player {}
  _ = player.screen()
  for press in presses.first_items(30) {
    events = player.session.active_events()
    player.session.send_event(events[press.choice % events.size])
    player.wait(press.pause)
    if player.session.has_quit() { return }
    expect player.screen().contains(if player.game.question is none { "Q quit" } else { "Y yes" })
  }
}

// The ways to lose sight of the game.
type Absence = suspended | shrunk

fn expect_game_waits(take player: Player, absence: Absence) {
  var expected = copy player
  expected.game.pause()
  match absence {
    :suspended => player.press("\x1a")
    :shrunk => player.session.resize((40, 10))
  }

  player.wait(2)
  player.session.resize((80, 24))
  player.wait(2)
  expect player.game == expected.game and player.screen() == expected.screen()
  expect (player.suspensions > expected.suspensions) == (absence is :suspended)
}

test "every screen waits for a player who's away" (from: Interruption, presses: List<Press>) {
  set_time_limit(120s)
  var player = ready_for(:fourth)
  player.play_until(from)
  var moments: List<Player> = [setting_off(), Player {}, player]
  for press in presses.first_items(12) {
    choices = player.keys_but_yes()
    player.send(choices[press.choice % choices.size])
    player.wait(press.pause)
    if player.session.has_quit() { break }
    moments.push(player)
  }

  for moment in moments {
    for absence in Absence.all { expect_game_waits(moment, absence) }
  }
}

test "every week can be drawn from its first column to its last" {
  var game = Game.new()
  week = each(Week.all)
  game.start_week(week)
  while game.trip.shutter_column() < week.arcade().end_column() {
    for _ in 0..20 { tick_trip(edit game) }
    expect screens.draw(game).text().contains("=  $10.00")
  }
}
