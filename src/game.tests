import ./player { Player, after_buying_yo_yo_and_gumball, playing, setting_off }
import ./staging { empty }

// Only this file can reach a game's fields. It's for staging.tests and player.tests.
pub fn set_trip(edit game: Game, take staged: Trip) { game.trip = staged }

test "the weeks follow each other, and end at home with what was bought" {
  var player = setting_off()
  for week in Week.all {
    expect player.game.week == week
    expect player.game.trip.purse.tally().in_pockets == if week is :first { 1000 } else { 1225 }
    player.go_to_counter()
    player.press(if week is :fourth { "\rs\rn" } else { "n\r" })
  }

  expect player.screen().count("$2.25 reached") == 4 and player.screen().count("Just looking") == 3
  expect player.screen().contains("Gumball, Jawbreaker")
  player.press("\r")
  expect player.game == Game.new()
}

test "a child whom the shutter catches starts the week again" {
  var player = setting_off()
  player.wait(260)
  expect player.screen().contains("The shutter caught you")
  player.press("\r")
  expect player.game.trip == Game.new().trip and player.game.phase is :ready
}

test "change goes under the usual $10, and counts in the week's starting sum" {
  var player = after_buying_yo_yo_and_gumball()
  expect player.screen().contains("Pockets $15.45") and player.screen().contains("=  $15.45")

  var spilling = copy player.game.trip
  for _ in 0..21 { spilling.flip() }
  expect spilling.purse.pockets.is_empty()
  expect spilling.purse.loose.map(piece => piece.kind)
    == weeks.pocket_money.reversed() + [:dime, :dime, :quarter, :five_dollars]

  player.press("\r")
  player.go_to_counter(1200)
  expect player.screen().contains("You put $12.00 of your $15.45 on the counter.")
}

test "change of $29.90 makes 30 pieces, and Next out accounts for them all" {
  var player = Player {}
  player.press("\r")
  player.finish_week(1000, [])
  player.finish_week(2000, [])
  player.finish_week(2990, [])
  expect player.screen().contains("Week 4") and player.screen().contains("=  $39.90")
  expect player.game.trip.purse.pockets
    == List.filled(5, money.Kind.five_dollars)
      + List.filled(4, money.Kind.one_dollar)
      + [:half_dollar, :quarter, :dime, :nickel]
      + weeks.pocket_money

  // These are the usual 17.
  expect player.screen().lines()[18].trim()
    == "Next out © 25¢ 6g   @ 50¢ 11g  $ $1 1g    o $ © • $ o © • o @ © o • @ +13 more"
}

test "a catch is shown beside the child for a moment" {
  var player = playing(Trip.new(empty, [:quarter]))
  player.press(" ")
  while player.game.trip.purse.pockets.is_empty() { player.wait(1) }
  expect player.screen().contains("+$0.25")
  player.wait(20)
  expect not player.screen().contains("+$0.25")
}

test "catches in quick succession are shown as one sum, and slower ones aren't" {
  // From a standing start the first coin falls short, so the catches are 29 ticks apart.
  (run_up, shown) = each((1, "+$0.50"), (0, "+$0.25"))
  var player = playing(Trip.new(empty, [:quarter, :quarter]))
  player.wait(run_up)
  player.press(" ")
  while player.game.trip.purse.pockets.size < 2 { player.wait(1) }
  expect player.screen().contains(shown)
}

test "the green sum counts a coin each time that it's caught" {
  var player = Player {}
  player.press("3\r")
  player.wait(5)
  for _ in 0..10 {
    player.press("  ")
    player.wait(15)
  }

  expect player.screen().contains("+$10.45")
  expect player.wording().has("Pockets $2.95 + air $0.00 + ground $0.05 + lost $7.00 = $10.00")
}
