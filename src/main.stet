// Pockets Full of Gravity: takes over the terminal, and runs the game until the player quits.
import cli
import io
import screen_io { ScreenIo }
import terminal
import extra/term_ui as ui
import ./game { Game }
import ./view

// Flip gravity to carry your pocket money through the arcade to the shop.
data Options is cli.Cli {}

// How long the program has to finish after a signal such as SIGTERM.
const time_to_stop = 5s

// Takes over the terminal, runs the view until it ends, and then puts the terminal back.
fn run_on_screen(edit game: Game) -> ui.Ending {
  (ending, received) = terminal.full_screen(time_to_stop, screen => with ScreenIo = screen.io() {
    options = ui.Options { uses_mouse: false, uses_alt: false }
    ui.run_with_hand_over(
      edit game,
      options,
      (edit draft, edit provider) => with ui.View = edit provider { view.show(edit draft) },
      // The view hands over at Ctrl-Z. If the program can't be suspended, it's just left paused.
      on_hand_over: (edit _game) => { _ = ScreenIo.suspend() },
    )
  })

  // If a signal stopped the program, it exits by that signal once main has returned.
  if received is some(signal) { Signals.exit_with_signal(signal) }
  ending
}

fn main() -> u8 {
  _ = cli.read<Options>("pockets") catch e { return cli.report(e) }
  var game = Game.new()
  ending = run_on_screen(edit game) catch e {
    return io.report(1, "pockets: can't use the terminal: {e}")
  }

  match ending {
    :quit => 0
    :interrupted => 130  // as a shell reports Ctrl-C
  }
}
