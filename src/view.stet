// What each key does, and where the screen goes on the terminal.
import extra/term_ui as ui
import ./game { Game, Question }
import ./paint
import ./screens
import ./toys { Toy }
import ./weeks { Week }

pub const tick_time = 50ms

// This runs again after every key or timer, so it changes the state only inside a handler.
pub fn show(edit game: Game) {
  // Asking a question, leaving it open and saying no all leave the game as it was.
  claim if game.question is not none { game.is_held_at(old game) }
  claim if (old game.question) is not none {
    game.is_held_at(old game) or pressed('y') returned true
  }

  // Left to itself, term_ui would suspend the program without telling the game.
  if ui.is_pressed(:char('z'), mods: :ctrl) {
    game.pause()
    ui.hand_over()
  }

  ui.with_size((columns, rows) => {
    if columns < paint.columns or rows < paint.rows {
      // Pausing twice is the same as pausing once, so this needs no handler.
      game.pause()
      ui.text("Make the terminal at least {paint.columns} by {paint.rows}, or press Q to quit.")
      if pressed('q') { ui.quit() }
      return
    }

    handle_events(edit game)
    ui.canvas((edit frame) => {
      frame.put_frame(0, 0, paint.blank(columns, rows))
      frame.put_frame((columns - paint.columns) / 2, (rows - paint.rows) / 2, screens.draw(game))
    })
  })
}

fn handle_events(edit game: Game) {
  claim if game.question is not none { game.is_held_at(old game) }

  if game.question is some(question) {
    answer(edit game, question)
  } else if pressed('q') {
    if game.phase is :title | :home { ui.quit() } else { game.ask(:quit) }
  } else if game.phase is not :title | :home and pressed('r') {
    if game.phase is :ready | :shut_in { game.start_week(game.week) } else { game.ask(:restart) }
  } else {
    handle_phase(edit game)
  }
}

fn answer(edit game: Game, question: Question) {
  if pressed('y') {
    match question {
      :quit => ui.quit()
      :restart => game.start_week(game.week)
    }
  }

  if pressed('n') or ui.is_pressed(:escape) { game.dismiss_question() }
}

fn handle_phase(edit game: Game) {
  proved require game.question is none
  claim game.question is none

  match game.phase {
    :title => choose_week(edit game)
    :home => if ui.is_pressed(:enter) { game = Game.new() }
    :ready => if ui.is_pressed(:enter) or pressed('p') { game.resume() }
    :paused => if ui.is_pressed(:enter) or pressed_pause() { game.resume() }
    :playing => play(edit game)
    :shut_in => if ui.is_pressed(:enter) { game.start_week(game.week) }
    :shopping(_) => go_shopping(edit game)
  }
}

fn choose_week(edit game: Game) {
  if ui.is_pressed(:enter) { game.start_week(:first) }
  for index, week in Week.all {
    if pressed(Char(u8('1' + index))) { game.start_week(week) }
  }
}

fn play(edit game: Game) {
  proved require game.phase is :playing
  claim game.question is none

  if pressed(' ') { game.flip() }
  if pressed_up() and game.trip.gravity is :floor { game.flip() }
  if pressed_down() and game.trip.gravity is :ceiling { game.flip() }
  if ui.is_pressed(:left) or pressed('a') { game.steer(:back) }
  if ui.is_pressed(:right) or pressed('d') { game.steer(:swoop) }
  for toy in Toy.all {
    if pressed(toy.key) { game.use_toy(toy) }
  }

  if ui.every("tick", tick_time) { game.tick() }
  if pressed_pause() { game.pause() }
}

// Space does nothing here, since a player may still be flipping as the shop comes up.
fn go_shopping(edit game: Game) {
  if pressed_up() { game.browse(-1) }
  if pressed_down() { game.browse(1) }
  if ui.is_pressed(:enter) { game.toggle_selected() }
  if pressed('n') { game.leave_shop() }
}

// Caps Lock makes no difference.
fn pressed(letter: Char) -> Bool {
  ui.is_pressed(:char(letter))
    or (letter is 'a'..='z' and ui.is_pressed(:char(letter.upper_ascii())))
}

fn pressed_up() -> Bool { ui.is_pressed(:up) or pressed('w') }
fn pressed_down() -> Bool { ui.is_pressed(:down) or pressed('s') }
fn pressed_pause() -> Bool { ui.is_pressed(:escape) or pressed('p') }
