// A player who types keys and reads the screen, for the tests of any module.
import extra/term_ui as ui
import extra/tui { Event }
import ./bot
import ./game { Game, set_trip }
import ./shop { Item }
import ./staging { near_counter, tick_trip }
import ./trip { Trip }
import ./view
import ./weeks { Week }

// A Session runs the view with no terminal. A new player is at the title screen.
pub data Player {
  game: Game = Game.new(),
  session: ui.Session = ui.Session.new((80, 24)),
  suspensions: Int = 0,
}

pub fn Player.screen(edit self) -> Text {
  edit game = @game
  frame = @session.render((edit provider) => with ui.View = edit provider { view.show(edit game) })

  // This is where main would suspend the program. The view gets no keys until it has.
  if @session.take_hand_over() { @suspensions += 1 }
  frame.text()
}

// The lines that aren't blank, with their words one space apart.
pub fn Player.wording(edit self) -> List<Text> {
  @screen().lines().filter(line => not line.is_blank()).map(line => line.words().list().join(" "))
}

pub fn Player.press(edit self, keys: Str) {
  @session.send_keys(keys)
  _ = @screen()
}

pub fn Player.send(edit self, key: Event) {
  @session.send_event(key)
  _ = @screen()
}

pub fn Player.wait(edit self, ticks: Int) {
  _ = @screen()
  for _ in 0..ticks {
    @session.advance(view.tick_time)
    _ = @screen()
  }
}

// Types a route, as `bot.read_route` reads it.
pub fn Player.follow(edit self, route: Str) {
  for key in bot.read_route(route) {
    match key {
      :wait => {}
      :flip => @press(" ")
      :back => @press("a")
      :swoop => @press("d")
    }

    @wait(bot.ticks_per_key)
  }
}

// Puts a trip that a test has set up in place of the week's own.
pub fn Player.replace_trip(edit self, take staged: Trip) { set_trip(edit @game, staged) }

// Walks straight to the counter with this much of the week's money.
pub fn Player.go_to_counter(edit self, cents: Int = 225) {
  @replace_trip(near_counter(@game.trip.purse.starting_cents, cents))
  @wait(15)
}

// Goes to this item in the shop, and presses Enter.
pub fn Player.choose(edit self, item: Item) {
  while @game.selected != item { @press("s") }
  @press("\r")
}

// Sets off, brings this much to the counter, and pays for these items.
pub fn Player.finish_week(edit self, cents: Int, items: [Item]) {
  @press("\r")
  @go_to_counter(cents)
  for item in items { @choose(item) }
  @press("n")
}

pub type Interruption = playing | paused | shut_in | shopping

// Sets off, and plays on until the game is in that phase.
pub fn Player.play_until(edit self, interruption: Interruption) {
  @press("\r ")
  @wait(3)
  match interruption {
    :playing => expect @game.phase is :playing
    :paused => {
      @press("p")
      expect @game.phase is :paused
    }
    :shut_in => {
      while @game.trip.ending() is none { tick_trip(edit @game) }
      @wait(1)
      expect @game.phase is :shut_in
    }
    :shopping => {
      @go_to_counter()
      @press("s\r")
      expect @game.phase is :shopping(_)
    }
  }
}

// Returns a player whose first week has just started.
pub fn setting_off() -> Player {
  var player = Player {}
  player.press("\r\r")
  player
}

// Returns a player who's playing this trip in place of the first week's.
pub fn playing(take staged: Trip) -> Player {
  var player = setting_off()
  player.replace_trip(staged)
  player
}

// Plays from the title screen until `week` is ready to start, buying a gumball in the first shop.
pub fn ready_for(week: Week) -> Player {
  var player = Player {}
  player.press("\r")
  for _ in 0..Int(week) {
    player.press("\r")
    player.go_to_counter()
    player.press("\rn")
  }

  expect player.game.week == week and player.game.hauls.size == Int(week)
  player
}

// Returns a player in week 2 who's on the ceiling against the first gate, whose belt is on the
// floor.
pub fn at_first_gate_on_wrong_side() -> Player {
  var player = Player {}
  player.press("2\r")
  player.follow("............F.......................F.................F...........")
  player
}

// Returns a player who's ready for week 2, with $5.45 of change.
pub fn after_buying_yo_yo_and_gumball() -> Player {
  var player = Player {}
  player.press("\r")
  player.finish_week(900, [:yo_yo, :gumball])
  player
}

// Returns a player who's at the last screen.
pub fn after_buying_everything() -> Player {
  var player = after_buying_yo_yo_and_gumball()
  player.finish_week(1200, [:robot, :comic])
  expect player.screen().contains("Pockets $12.50")
  player.finish_week(1250, [:kite, :stickers, :jawbreaker])
  expect player.screen().contains("Pockets $11.15")
  player.finish_week(615, [:squirt_gun])
  player
}

// A key that the screen listens for, and how many ticks to wait after it.
pub data Press { choice: u8, pause: Int } where 0 <= pause <= 12

pub fn Player.keys_but_yes(self) -> List<Event> {
  @session.active_events().filter(event => event is not :key(:char('y' | 'Y'), _))
}
