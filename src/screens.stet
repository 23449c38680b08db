// Puts together the screen for each phase of the game.
import extra/tui { Frame }
import ./counter
import ./game { Game, Phase }
import ./paint { bold, ink }
import ./scene
import ./status
import ./title
import ./trip { Trip }

const progress_width = 30

pub fn draw(game: Game) -> Frame {
  var frame = paint.blank(paint.columns, paint.rows)
  match game.phase {
    :title => title.draw(edit frame)
    :home => title.draw_home(edit frame, game.hauls)
    :ready => draw_trip(edit frame, game, [game.week.heading(), "Press Enter to set off."])
    :playing => draw_trip(edit frame, game, [])
    :paused => draw_trip(edit frame, game, ["Paused", "Press Enter to carry on."])
    :shut_in =>
      draw_trip(edit frame, game, ["The shutter caught you!", "Press Enter to try again."])
    :shopping(basket) =>
      counter.draw(edit frame, basket, game.selected, game.trip.purse.starting_cents)
  }

  paint.centered(edit frame, paint.rows - 1, keys(game.phase), ink(paint.gray))
  frame
}

table keys(phase: Phase) -> Str {
  :title                        => "Enter start   1-4 start at that week   Q quit"
  :home                         => "Enter play again   Q quit"
  :ready or :playing or :paused => "Space flip   ← double back   → swoop   P pause   R restart   Q quit"
  :shut_in                      => "Enter try again   Q quit"
  :shopping(_)                  => "↑↓ choose   Enter take or put back   N pay and go   R redo the week   Q quit"
}

fn draw_trip(edit frame: Frame, game: Game, banner: [Text]) {
  frame.put(2, 0, game.week.heading(), bold(paint.pink))
  draw_progress(edit frame, game.trip)
  frame.put_frame(0, 1, scene.draw(game.trip, game.recent_catch?.cents))
  status.draw(edit frame, 18, game.trip)
  if not banner.is_empty() { draw_banner(edit frame, banner) }
}

fn draw_progress(edit frame: Frame, trip: Trip) {
  done = trip.child.body.area().right() * progress_width / trip.arcade.counter_column()
  frame.put(42, 0, "·".repeat(progress_width), ink(paint.gray))
  frame.put(42, 0, "━".repeat(done), ink(paint.cyan))
  frame.put(43 + progress_width, 0, "SHOP", bold(paint.gold))
}

fn draw_banner(edit frame: Frame, lines: [Text]) {
  background: u8 = 24
  for row in 5..7 + lines.size {
    paint.centered(edit frame, row, " ".repeat(40), ink(paint.white, on: background))
  }

  for down, line in lines {
    color = if down == 0 { paint.gold } else { paint.white }
    paint.centered(edit frame, 6 + down, line, bold(color, on: background))
  }
}
