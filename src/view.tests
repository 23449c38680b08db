import ./weeks { Week }

// A Session runs the view with no terminal.
type Player {
  trip: Trip = Trip.new(Week.first.arcade()),
  session: ui.Session = ui.Session.new((80, 24)),
}

fn Player.screen(edit self) -> Text {
  edit trip = @trip
  @session.render((edit provider) => with ui.View = edit provider { show(edit trip) }).text()
}

fn Player.press(edit self, keys: Str) {
  @session.send_keys(keys)
  _ = @screen()
}

fn Player.wait(edit self, ticks: Int) {
  _ = @screen()
  for _ in 0..ticks {
    @session.advance(tick_time)
    _ = @screen()
  }
}

test "a flip puts the child on the ceiling, head down" {
  var player = Player {}
  player.press(each(" ", "w", "W", "\x1b[A"))
  player.wait(30)
  expect player.trip.gravity is :ceiling and player.screen().contains(`\█/`)
}

test "holding Up flips only once" {
  var player = Player {}
  player.press("ww")
  expect player.trip.gravity is :ceiling
}
