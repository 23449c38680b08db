import ./player { Player }
import ./weeks { Week }

test "the title screen gives the aim" {
  var player = Player {}
  expect player.screen().contains("own all eight items.")
}

test "the title screen gives each piece's weight" {
  var player = Player {}
  expect player.screen().contains("• 10¢     o 5¢      © 25¢     @ 50¢     $ $1      $ $5")
  expect player.screen().contains("  2g        5g        6g        11g       1g        1g")
}

test "a digit on the title screen starts at that week" {
  var player = Player {}
  (digit, title) =
    each((1, "Loose Change"), (2, "Heavy Metal"), (3, "Pinball Alley"), (4, "Closing Time"))
  player.press("{digit}")
  expect player.screen().contains("Week {digit}: {title}")
  expect player.game.trip.arcade == Week.all[digit - 1].arcade()
}
