// What each key does, and which screen is shown.
import extra/term_ui as ui
import extra/tui { Frame }
import ./paint { ink }
import ./scene
import ./status
import ./trip { Trip }

const tick_time = 50ms

// This runs again after every key or timer, so it changes the state only inside a handler.
pub fn show(edit trip: Trip) {
  if pressed('q') { ui.quit() }
  if trip.ending() is none { play(edit trip) }
  ui.canvas((edit frame) => {
    frame.put_frame(0, 0, scene.draw(trip))
    status.draw(edit frame, 18, trip)
    draw_keys(edit frame)
  })
}

// Caps Lock makes no difference.
fn pressed(letter: Char) -> Bool {
  ui.is_pressed(:char(letter))
    or (letter is 'a'..='z' and ui.is_pressed(:char(letter.upper_ascii())))
}

fn pressed_up() -> Bool { ui.is_pressed(:up) or pressed('w') }
fn pressed_down() -> Bool { ui.is_pressed(:down) or pressed('s') }

fn play(edit trip: Trip) {
  if pressed(' ') { trip.flip() }
  if pressed_up() and trip.gravity is :floor { trip.flip() }
  if pressed_down() and trip.gravity is :ceiling { trip.flip() }
  if ui.is_pressed(:left) or pressed('a') { trip.steer(:back) }
  if ui.is_pressed(:right) or pressed('d') { trip.steer(:swoop) }
  if ui.every("tick", tick_time) { trip.tick() }
}

fn draw_keys(edit frame: Frame) {
  keys = "Space flip   ← double back   → swoop   Q quit"
  paint.centered(edit frame, paint.rows - 1, keys, ink(paint.gray))
}
