import ./player { Player, after_buying_everything }

test "the last screen accounts for each week and the whole game, and celebrates all eight" {
  var player = after_buying_everything()
  expect player.wording() == [
    "Home, and the right way up",
    "Week 1: Loose Change Started with $10.00, and $9.00 reached the counter",
    "Yo-yo, Gumball $5.45 change",
    "Week 2: Heavy Metal Started with $15.45, and $12.00 reached the counter",
    "Tin robot, Comic $2.50 change",
    "Week 3: Pinball Alley Started with $12.50, and $12.50 reached the counter",
    "Dragon kite, Star stickers, Jawbreaker $1.15 change",
    "Week 4: Closing Time Started with $11.15, and $6.15 reached the counter",
    "Squirt gun $0.90 change",
    "Pocket money $40.00 = $29.65 spent + $9.45 lost + $0.90 left",
    "You own 8 of the 8 items.",
    `* \O/ * ALL EIGHT! You've bought the whole shop! * \O/ *`,
    "Enter play again Q quit",
  ]
}

test "the last screen has room for a whole game's shopping in one week" {
  var player = Player {}
  player.press("\r")
  for cents in [1000, 2000, 3000] { player.finish_week(cents, []) }
  dearest = Item.all.reversed()[..each(7, 8)]
  player.finish_week(4000, dearest)
  screen = player.screen()
  expect dearest.all(item => screen.contains(item.title))
  expect screen.contains("Started with $40.00, and $40.00 reached the counter")
  expect screen.contains(if dearest.size == 8 { "$10.35 change" } else { "$10.40 change" })
  expect screen.contains("ALL EIGHT") == (dearest.size == 8)
}

test "a new game at week 3 has $10 and no toys, and accounts for just its own two weeks" {
  var player = after_buying_everything()
  player.press("\r3")
  expect player.screen().contains("Pockets $10.00") and not player.screen().contains("Toys")
  player.press("\r")
  before = player.game
  player.press("123")
  expect player.game == before and before.phase is :playing and before.week is :third

  player.finish_week(400, [])
  player.finish_week(1000, [])
  expect player.wording().has("Pocket money $20.00 = $0.00 spent + $10.00 lost + $10.00 left")
  expect player.screen().contains("You own 0 of") and not player.screen().contains("ALL EIGHT")
}
