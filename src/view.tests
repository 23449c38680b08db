import ./arcade { Arcade }
import ./trip { Trip }

// A Session runs the view with no terminal.
type Player { game: Game = Game.new(), session: ui.Session = ui.Session.new((80, 24)) }

fn Player.screen(edit self) -> Text {
  edit game = @game
  @session.render((edit provider) => with ui.View = edit provider { show(edit game) }).text()
}

fn Player.press(edit self, keys: Str) {
  @session.send_keys(keys)
  _ = @screen()
}

fn Player.wait(edit self, ticks: Int) {
  _ = @screen()
  for _ in 0..ticks {
    @session.advance(tick_time)
    _ = @screen()
  }
}

fn setting_off() -> Player {
  var player = Player {}
  player.press("\r\r")
  player
}

test "a flip puts the child on the ceiling, head down" {
  var player = setting_off()
  player.press(each(" ", "w", "W", "\x1b[A"))
  player.wait(30)
  expect player.game.trip.gravity is :ceiling and player.screen().contains(`\█/`)
}

test "holding Up flips only once" {
  var player = setting_off()
  player.press("ww")
  expect player.game.trip.gravity is :ceiling
}

test "the screen says where the money is, and what will spill next" {
  var player = setting_off()
  expect player.screen().contains("Next out © 25¢ 6g   @ 50¢ 11g  $ $1 1g")
  player.press(" ")
  expect player.screen().contains("Next out @ 50¢ 11g")
  expect player.screen().contains("$9.75  +  air $0.25  +  ground $0.00  +  lost $0.00  =  $10.00")
}

test "nothing moves or spills while the game is paused" {
  var player = setting_off()
  player.press("p ")
  player.wait(10)
  expect player.game.trip == Game.new().trip and player.screen().contains("Paused")
  player.press("p")
  player.wait(10)
  expect player.game.trip.ticks == 10
}

test "a terminal that's too small pauses the game, and Q still quits" {
  var player = setting_off()
  player.session.resize(each((79, 24), (80, 23)))
  player.wait(10)
  expect player.game.trip.ticks == 0 and player.screen().contains("at least 80 by 24")
  player.session.resize((120, 40))
  expect player.screen().contains("Paused")
  player.session.resize((1, 1))
  player.press("q")
  expect player.session.has_quit()
}

test "a child whom the shutter catches starts the week again" {
  var player = setting_off()
  player.wait(260)
  expect player.screen().contains("The shutter caught you")
  player.press("\r")
  expect player.game.trip == Game.new().trip and player.game.phase is :ready
}

// Walks straight to the counter with $2.25.
fn Player.go_to_counter(edit self) {
  @game.trip = Trip.new(Arcade { shop_column: 20 }, [:one_dollar, :one_dollar, :quarter])
  @wait(15)
}

test "the shop sells only what the money at the counter covers" {
  var player = setting_off()
  player.go_to_counter()
  expect player.screen().contains("You put $2.25")
  player.press("sss\rw\rww\r")
  screen = player.screen()
  expect screen.contains("[x] Comic") and screen.contains("-  Star") and screen.contains("[x] Gum")
  expect screen.contains("$0.20 left to spend")
}

test "a digit on the title screen starts at that week" {
  var player = Player {}
  player.press("3")
  expect player.screen().contains("Week 3: Pinball Alley")
}

test "the weeks follow each other, and end at home with what was bought" {
  var player = setting_off()
  for week in Week.all {
    expect player.game.week == week and player.game.trip.purse.tally().in_pockets == 1000
    player.go_to_counter()
    player.press(if week is :fourth { "\rs\rn" } else { "n\r" })
  }

  expect player.screen().count("$2.25 reached") == 4 and player.screen().count("Just looking") == 3
  expect player.screen().contains("Gumball, Jawbreaker")
  player.press("\r")
  expect player.game == Game.new()
}

test "a catch is shown beside the child for a moment" {
  var player = setting_off()
  player.game.trip = Trip.new(Arcade { shop_column: 200 }, [:quarter])
  player.press(" ")
  while player.game.trip.purse.pockets.is_empty() { player.wait(1) }
  expect player.screen().contains("+$0.25")
  player.wait(20)
  expect not player.screen().contains("+$0.25")
}

// A key that the screen listens for, and how many ticks to wait after it.
type Press { choice: u8, pause: Int } where 0 <= pause <= 12

test "no keys can break the screen" (presses: List<Press>) {
  set_time_limit(120s)
  var player = Player {}
  _ = player.screen()
  for press in presses.first_items(30) {
    events = player.session.active_events()
    player.session.send_event(events[press.choice % events.size])
    player.wait(press.pause)
    if player.session.has_quit() { return }
    expect player.screen().contains("Q quit")
  }
}

test "every week can be drawn from its first column to its last" {
  var game = Game.new()
  week = each(Week.all)
  game.start_week(week)
  while game.trip.shutter_column() < week.arcade().end_column() {
    for _ in 0..20 { game.trip.tick() }
    expect screens.draw(game).text().contains("=  $10.00")
  }
}
