import ./weeks { Week }

// A Session runs the view with no terminal.
type Player {
  trip: Trip = Trip.new(Week.first.arcade(), weeks.pocket_money),
  session: ui.Session = ui.Session.new((80, 24)),
}

fn Player.screen(edit self) -> Text {
  edit trip = @trip
  @session.render((edit provider) => with ui.View = edit provider { show(edit trip) }).text()
}

fn Player.press(edit self, keys: Str) {
  @session.send_keys(keys)
  _ = @screen()
}

fn Player.wait(edit self, ticks: Int) {
  _ = @screen()
  for _ in 0..ticks {
    @session.advance(tick_time)
    _ = @screen()
  }
}

test "a flip puts the child on the ceiling, head down" {
  var player = Player {}
  player.press(each(" ", "w", "W", "\x1b[A"))
  player.wait(30)
  expect player.trip.gravity is :ceiling and player.screen().contains(`\█/`)
}

test "holding Up flips only once" {
  var player = Player {}
  player.press("ww")
  expect player.trip.gravity is :ceiling
}

test "the screen says where the money is, and what will spill next" {
  var player = Player {}
  expect player.screen().contains("Next out © 25¢ 6g   @ 50¢ 11g  o 5¢ 5g")
  player.press(" ")
  expect player.screen().contains("Next out @ 50¢ 11g")
  expect player.screen().contains("$9.75  +  air $0.25  +  ground $0.00  +  lost $0.00  =  $10.00")
}
