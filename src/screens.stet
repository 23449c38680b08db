// Puts together the screen for each phase of the game.
import extra/tui { Frame }
import ./counter
import ./game { Game, Phase, Question }
import ./home
import ./paint { bold, ink }
import ./scene
import ./status
import ./title
import ./trip { Trip }

const progress_width = 30
const answer_keys = "Y yes   N or Esc no"

pub fn draw(game: Game) -> Frame {
  var frame = paint.blank(paint.columns, paint.rows)
  match game.phase {
    :title => title.draw(edit frame)
    :home => home.draw(edit frame, game.hauls)
    :ready => draw_trip(edit frame, game, [game.week.heading(), "Press Enter to set off."])
    :playing => draw_trip(edit frame, game, [])
    :paused => draw_trip(edit frame, game, ["Paused", "Press Enter to carry on."])
    :shut_in =>
      draw_trip(edit frame, game, ["The shutter caught you!", "Press Enter to try again."])
    :shopping(basket) =>
      counter.draw(edit frame, basket, game.selected, game.trip.purse.starting_cents)
  }

  if game.question is some(question) { draw_question(edit frame, question, game.phase) }
  footer = if game.question is none { keys(game.phase) } else { answer_keys }
  paint.centered(edit frame, paint.rows - 1, footer, ink(paint.gray))
  frame
}

table keys(phase: Phase) -> Str {
  :title                        => "Enter start   1-4 start at that week   Q quit"
  :home                         => "Enter play again   Q quit"
  :ready or :playing or :paused => "Space flip   ← double back   → swoop   P pause   R restart   Q quit"
  :shut_in                      => "Enter try again   Q quit"
  :shopping(_)                  => "↑↓ choose   Enter take or put back   N pay and go   R redo the week   Q quit"
}

fn draw_trip(edit frame: Frame, game: Game, banner: [Text]) {
  frame.put(2, 0, game.week.heading(), bold(paint.pink))
  draw_progress(edit frame, game.trip)
  frame.put_frame(0, 1, scene.draw(game.trip, game.recent_catch?.cents))
  status.draw(edit frame, 18, game.trip)
  if not banner.is_empty() { draw_banner(edit frame, banner) }
}

fn draw_progress(edit frame: Frame, trip: Trip) {
  done = trip.child.body.area().right() * progress_width / trip.arcade.counter_column()
  frame.put(42, 0, "·".repeat(progress_width), ink(paint.gray))
  frame.put(42, 0, "━".repeat(done), ink(paint.cyan))
  frame.put(43 + progress_width, 0, "SHOP", bold(paint.gold))
}

// A question is taller than any phase's banner, and so hides it.
fn draw_question(edit frame: Frame, question: Question, phase: Phase) {
  (heading, purchases) = match question {
    :quit => ("Quit the game?", "All that you've bought would go too.")
    :restart => ("Restart the week?", "You'd keep what earlier weeks bought.")
  }

  loss = if phase is :shopping(_) { "this trip and your basket" } else { "this week's trip" }
  draw_banner(edit frame, [heading, "You'd lose {loss}.", purchases, "", answer_keys])
}

fn draw_banner(edit frame: Frame, lines: [Text]) {
  background: u8 = 24
  for row in 5..7 + lines.size {
    paint.centered(edit frame, row, " ".repeat(40), ink(paint.white, on: background))
  }

  for down, line in lines {
    color = if down == 0 { paint.gold } else { paint.white }
    paint.centered(edit frame, 6 + down, line, bold(color, on: background))
  }
}
