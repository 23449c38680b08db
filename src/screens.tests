import ./player { at_first_gate_on_wrong_side, ready_for, setting_off }
import ./staging { tick_trip }
import ./weeks { Week }

test "the whole screen shows a spilled coin in its place beside the child" {
  var player = setting_off()
  player.press(" ")
  player.wait(4)
  (child, coin) = (player.game.trip.child.body, player.game.trip.purse.loose[0].body)
  lines = player.screen().lines().map(line => line.char_list())

  // The heading and the ceiling are above row 0, and the shutter is at the left edge.
  left = player.game.trip.shutter_column()
  expect lines[coin.row() + 2].find('©') == coin.column() - left
  expect lines[child.row() + 3].find('█') == child.column() + 1 - left
}

test "the bar beside SHOP fills as the child gets on" {
  (start, filled) = each((ready_for(:first), 2), (at_first_gate_on_wrong_side(), 9))
  var player = start
  expect player.screen().lines()[0].contains(" {"━".repeat(filled)}{"·".repeat(30 - filled)} SHOP")
}

test "every week can be drawn from its first column to its last" {
  var game = Game.new()
  week = each(Week.all)
  game.start_week(week)
  while game.trip.shutter_column() < week.arcade().end_column() {
    for _ in 0..20 { tick_trip(edit game) }
    expect draw(game).text().contains("=  $10.00")
  }
}
