// Quitting and restarting: when Q and R ask first, and what each answer does.
import extra/tui { Event }
import ./game { Game }
import ./player {
  Interruption, Player, Press, after_buying_yo_yo_and_gumball, ready_for, setting_off,
}
import ./weeks { Week }

test "a stray Q or R doesn't throw away the play" {
  var player = ready_for(:second)
  player.play_until(each(Interruption.playing, :paused, :shopping))
  before = player.game
  player.press(each("q", "r"))
  expect not player.session.has_quit() and player.game.trip == before.trip
}

test "Q quits at once on the title screen and at home" {
  var player = Player {}
  if each(false, true) {
    player.press("4\r")
    player.go_to_counter()
    player.press("n")
  }

  player.press(each("q", "Q"))
  expect player.session.has_quit()
}

test "R does nothing on the title screen or at home" {
  var player = Player {}
  player.press("r")
  expect player.game == Game.new()
  player.press("4\r")
  player.go_to_counter()
  player.press("nr")
  expect player.game.phase is :home
}

test "R doesn't ask before the child has set off" {
  var player = ready_for(:second)
  at_start = player.game
  player.press("r")
  expect player.game == at_start
}

test "after the shutter, Enter or R tries the same week again without asking" {
  var player = ready_for(each(Week.all))
  at_start = player.game
  player.play_until(:shut_in)
  player.press(each("\r", "r"))
  expect player.game == at_start
}

test "a question says what would be lost, and names no keys but its own" {
  var player = ready_for(:second)
  from = each(Interruption.playing, :shopping)
  player.play_until(from)
  (key, purchases) = each(("q", "you've bought would go"), ("r", "keep what earlier weeks bought"))
  player.press(key)
  screen = player.screen()
  expect screen.contains("You'd lose this") and screen.contains(purchases)
  expect screen.contains("your basket") == (from is :shopping)
  expect screen.contains("Y yes   N or Esc no")
  expect not screen.contains("Enter") and not screen.contains("Q quit")
}

test "a question ignores the other keys, and nothing moves until it's answered" {
  (key, heading) = each(("q", "Quit the game?"), ("r", "Restart the week?"))
  var player = ready_for(:first)
  player.play_until(:playing)
  trip = player.game.trip
  expect trip.purse.tally().in_air > 0

  player.press("{key} w\rrqsadp")
  player.wait(100)
  expect player.screen().contains(heading) and not player.session.has_quit()
  player.press("n")
  player.wait(5)
  expect player.screen().contains("Paused") and player.game.trip == trip
  player.press(each("qy", "QY"))
  expect player.session.has_quit()
}

test "a question waits behind the notice that the terminal is too small, where Q quits at once" {
  var player = setting_off()
  player.press(each("q", "r"))
  asking = player.screen()
  player.session.resize((79, 24))
  player.press(each("y", "n"))
  player.session.resize((80, 24))
  expect player.screen() == asking and not player.session.has_quit()
  player.session.resize(each((79, 24), (0, 0)))
  player.press("q")
  expect player.session.has_quit()
}

test "saying no goes back to the screen that was left, or to a pause, and does nothing else" {
  var player = ready_for(:second)
  if each(false, true) { player.play_until(each(Interruption.all)) }
  var expected = copy player
  expected.game.pause()

  player.press(if player.game.phase is :ready | :shut_in { "Q" } else { each("Q", "R") })
  expect player.game.question is not none
  player.press(each("n", "N", "\x1b"))
  player.wait(2)
  expect player.game == expected.game and player.screen() == expected.screen()
}

test "R and Y restart the week that's being played, and keep what earlier weeks bought" {
  var player = ready_for(each(Week.all))
  at_start = player.game
  player.play_until(each(Interruption.playing, :paused, :shopping))
  player.press(each("ry", "RY"))
  expect player.game == at_start
}

test "in the shop, R and N keep the basket without paying, and R and Y restart the week" {
  var player = ready_for(:second)
  at_start = player.game
  player.press("\r")
  player.go_to_counter()
  player.press("sss\r")
  in_shop = player.game
  player.press(each("rn", "r\rs\rn"))
  expect player.game == in_shop and player.screen().contains(">  [x] Comic")
  player.press("ry")
  expect player.game == at_start and player.screen().contains("Pockets $12.20")
  expect player.game.hauls.map(haul => haul.basket.items) == [[:gumball]]
}

test "after saying no in the shop, a second N pays" {
  var player = setting_off()
  player.go_to_counter(900)
  player.choose(:gumball)
  player.press("rn")
  expect player.game.phase is :shopping(_) and player.screen().contains("[x] Gumball")
  player.press("n")
  expect player.screen().contains("Week 2") and player.screen().contains("Pockets $18.95")
}

test "R and Y in the shop bring back the week's pockets, toys and uses" {
  var player = after_buying_yo_yo_and_gumball()
  at_start = player.game
  player.press("\r1")
  expect player.game.trip.toys.yo_yo.uses_left == 2
  player.go_to_counter(1200)
  player.choose(:robot)
  expect player.screen().contains("[x] Tin robot")
  player.press("ry")
  expect player.game == at_start and player.game.trip.purse.pockets.size == 21
  expect player.game.trip.toys.yo_yo.uses_left == 3
  expect player.game.trip.toys.owned == [:yo_yo, :gumball]
}

fn expect_nothing_lost(take player: Player, key: Event) {
  before = player.game
  player.send(key)
  expect not player.session.has_quit()
  expect player.game.hauls.first_items(before.hauls.size) == before.hauls

  is_trip_over = before.phase is :shut_in or player.game.hauls.size > before.hauls.size
  expect is_trip_over or player.game.trip.ticks == before.trip.ticks
}

test "no key but Y quits, or loses a trip or a purchase" (from: Interruption, keys: List<Press>) {
  set_time_limit(120s)
  var player = ready_for(:second)
  player.play_until(from)
  for press in keys.first_items(12) {
    choices = player.keys_but_yes()
    for key in choices { expect_nothing_lost(player, key) }
    player.session.send_event(choices[press.choice % choices.size])
    player.wait(press.pause)
  }
}
