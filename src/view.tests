import ./player { Interruption, Player, Press, playing, ready_for, setting_off }

// The keys of play, the clock, pausing and the terminal's size. Q and R are in questions.tests.

test "a flip puts the child on the ceiling, head down" {
  var player = setting_off()
  player.press(each(" ", "w", "W", "\x1b[A"))
  player.wait(30)
  expect player.game.trip.gravity is :ceiling and player.screen().contains(`\█/`)
}

test "holding Up flips only once" {
  var player = setting_off()
  player.press("ww")
  expect player.game.trip.gravity is :ceiling
}

test "Down brings the child back from the ceiling, and does nothing on the floor" {
  var player = setting_off()
  down = each("s", "S", "\x1b[B")
  player.press(down)
  expect player.game.trip == Game.new().trip
  player.press(" {down}{down}")
  expect player.game.trip.gravity is :floor and player.game.trip.purse.loose.size == 2
}

test "Left and A double back, and Right and D swoop" {
  var player = setting_off()
  (key, columns) = each(("\x1b[D", -6), ("a", -6), ("A", -6), ("\x1b[C", 8), ("d", 8), ("D", 8))
  start = player.game.trip.child.body.column()
  player.press(key)
  player.wait(10)
  expect player.game.trip.child.body.column() == start + columns
  expect player.game.trip.purse == Game.new().trip.purse
}

test "a somersault takes three quarters of a second by the clock" {
  var player = setting_off(), elapsed = 0ms
  player.press(" ")
  while not player.game.trip.child.is_upright() and elapsed < 1s {
    player.session.advance(10ms)
    _ = player.screen()
    elapsed += 10ms
  }

  expect elapsed == 750ms
}

test "nothing moves or spills while the game is paused" {
  var player = setting_off()
  player.press("p ")
  player.wait(10)
  expect player.game.trip == Game.new().trip and player.screen().contains("Paused")
  player.press("p")
  player.wait(10)
  expect player.game.trip.ticks == 10
}

test "P or Esc pauses, and P, Esc or Enter carries on" {
  var player = setting_off()
  player.press(each("p", "P", "\x1b"))
  expect player.game.phase is :paused
  player.press(each("p", "P", "\x1b", "\r"))
  expect player.game.phase is :playing
}

test "after Ctrl-Z nothing has moved, Esc carries on, and Esc again pauses" {
  var player = ready_for(:first)
  player.play_until(:playing)
  trip = player.game.trip
  player.press("\x1a")
  player.wait(10)
  expect player.screen().contains("Paused") and player.game.trip == trip
  for _ in 0..2 {
    player.press("\x1b")
    player.wait(10)
    expect player.game.trip.ticks == trip.ticks + 10
  }
}

test "P sets off, as Enter does" {
  var player = ready_for(:first)
  expect player.screen().contains("Press Enter to set off")
  player.press("p")
  player.wait(1)
  expect player.game.phase is :playing and player.game.trip.ticks == 1
}

test "Esc doesn't set off" {
  var player = ready_for(:first)
  player.press("\x1b")
  expect player.game.phase is :ready
}

test "any key that only pauses also carries on" {
  var player = setting_off()
  playing = player.game
  key = each(player.session.active_events())
  player.send(key)
  is_plain_pause = player.screen().contains("Paused") and player.suspensions == 0
  player.send(key)
  if is_plain_pause { expect player.game == playing }
}

test "the game is in the middle of a larger terminal" {
  var player = ready_for(:first)
  player.session.resize((120, 40))
  expect player.screen().lines()[8].starts_with(" ".repeat(22) + "Week 1")
}

test "a terminal that's too small pauses the game, and Q still quits" {
  var player = setting_off()
  player.session.resize(each((79, 24), (80, 23)))
  player.wait(10)
  expect player.game.trip.ticks == 0 and player.screen().contains("at least 80 by 24")
  player.session.resize((120, 40))
  expect player.screen().contains("Paused")
  player.session.resize((1, 1))
  player.press("q")
  expect player.session.has_quit()
}

test "the child can't be moved once play has stopped" {
  var player = ready_for(:first)
  player.play_until(each(Interruption.paused, :shut_in, :shopping))
  stopped = player.game
  player.press(" wsad")
  player.wait(5)
  expect player.game == stopped
}

test "no keys can break the screen" (presses: List<Press>) {
  set_time_limit(120s)
  var player = Player {}
  _ = player.screen()
  for press in presses.first_items(30) {
    events = player.session.active_events()
    player.session.send_event(events[press.choice % events.size])
    player.wait(press.pause)
    if player.session.has_quit() { return }
    expect player.screen().contains(if player.game.question is none { "Q quit" } else { "Y yes" })
  }
}

// The ways to lose sight of the game.
type Absence = suspended | shrunk

fn expect_game_waits(take player: Player, absence: Absence) {
  var expected = copy player
  expected.game.pause()
  match absence {
    :suspended => player.press("\x1a")
    :shrunk => player.session.resize((40, 10))
  }

  player.wait(2)
  player.session.resize((80, 24))
  player.wait(2)
  expect player.game == expected.game and player.screen() == expected.screen()
  expect (player.suspensions > expected.suspensions) == (absence is :suspended)
}

test "every screen waits for a player who's away" (from: Interruption, presses: List<Press>) {
  set_time_limit(120s)
  var player = ready_for(:fourth)
  player.play_until(from)
  var moments: List<Player> = [setting_off(), Player {}, player]
  for press in presses.first_items(12) {
    choices = player.keys_but_yes()
    player.send(choices[press.choice % choices.size])
    player.wait(press.pause)
    if player.session.has_quit() { break }
    moments.push(player)
  }

  for moment in moments {
    for absence in Absence.all { expect_game_waits(moment, absence) }
  }
}
