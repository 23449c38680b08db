import ./arcade { Arcade }
import ./player { after_buying_yo_yo_and_gumball, playing, setting_off }
import ./trip { Trip }
import ./weeks

test "the shopkeeper's greeting goes by how much of the money was brought" {
  (cents, words) = each(
    (1000, "Every cent!"),
    (995, "A good jingle."),
    (500, "A good jingle."),
    (495, "Holes in your pockets"),
    (5, "Holes in your pockets"),
    (0, "Looking is free"),
  )

  var player = setting_off()
  player.go_to_counter(cents)
  expect player.screen().contains(words)
}

test "the shop sells only what the money at the counter covers" {
  var player = setting_off()
  player.go_to_counter()
  expect player.screen().contains("You put $2.25")
  player.press("sss\rw\rww\r")
  screen = player.screen()
  expect screen.contains("[x] Comic") and screen.contains("-  Star") and screen.contains("[x] Gum")
  expect screen.contains("$0.20 left to spend")
}

test "ten dollars buys any one item at the price that's shown, and the kite takes it all" {
  var player = playing(Trip.new(Arcade { shop_column: 20 }, weeks.pocket_money))
  player.wait(15)
  item = each(Item.all)
  player.press("s".repeat(Int(item)) + "\r")
  screen = player.screen()
  line = screen.lines().first_where(row => row.contains("[x]")) else panic("nothing was taken")
  expect line.contains(item.title) and line.contains(dollars(item.cents))
  expect screen.contains("{dollars(1000 - item.cents)} left to spend")
  expect screen.contains("$0.00 left to spend") == (item is :kite)
}

test "money that's still loose at the counter can't be spent" {
  var player = playing(Trip.new(Arcade { shop_column: 22 }, [:five_dollars]))
  player.press("  ")
  player.wait(20)
  expect player.game.trip.purse.loose.size == 1
  player.press("\r")
  expect player.screen().contains("You put $0.00 of your $5.00")
  expect not player.screen().contains("[x]")
}

test "the shop's list goes around its ends, and Enter puts an item back" {
  var player = setting_off()
  player.go_to_counter()
  player.press("\x1b[A")
  expect player.screen().contains(">   -  Dragon kite")
  player.press("\x1b[B\r")
  expect player.screen().contains(">  [x] Gumball") and player.screen().contains("$2.20 left")
  player.press("\r")
  expect player.screen().contains(">  [ ] Gumball") and player.screen().contains("$2.25 left")
}

test "a later shop shows what was bought as owned, and Enter does nothing to it" {
  var player = after_buying_yo_yo_and_gumball()
  if each(false, true) { player.finish_week(1545, []) }
  player.press("\r")
  player.go_to_counter(1200)
  for item in [Item.yo_yo, :gumball, :comic] { player.choose(item) }
  screen = player.screen()
  expect screen.contains("*  Yo-yo             owned")
    and screen.contains("*  Gumball           owned")
  expect screen.count("owned") == 2 and screen.contains("[x] Comic")
  expect screen.contains("$10.00 left to spend")
}

test "a toy's description gives its key, and it's listed from the week after it's paid for" {
  (item, key) = each((Item.yo_yo, 1), (Item.squirt_gun, 2), (Item.robot, 3))
  var player = setting_off()
  player.go_to_counter(1000)
  player.choose(item)
  expect player.screen().contains("Key {key}, ") and player.screen().contains(item.blurb)
  player.press("n")
  expect player.screen().lines()[20].contains("Toys  [{key}] {item.title}: ")
}

test "the robot's description mentions its magnet and its key, with a margin on each side" {
  var player = setting_off()
  player.go_to_counter(1000)
  player.choose(:robot)
  line = player.screen().lines()[17]
  expect line.contains("magnet") and line.contains("Key 3")
  expect line.trim() == Item.robot.blurb and line.trim().char_count() <= 80 - 2 * 3
}
