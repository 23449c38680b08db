// Draws a trip: the scenery, and everything that moves through it.
import extra/tui { Frame }
import ./child
import ./money { Loose }
import ./paint { bold, ink }
import ./robot { Robot }
import ./scenery { Stage }
import ./space { Area }
import ./switches { Switch }
import ./trip { Trip }

const yo_yo_string = 8  // in columns

// Returns the visible part of the arcade, with a row each for the ceiling and the floor.
pub fn draw(trip: Trip, cents_caught: Int?) -> Frame {
  // The scrolling stops once the shop is in view, and the shutter carries on across the screen.
  left = min(trip.shutter_column(), trip.arcade.end_column() - paint.columns)
  var stage = Stage { frame: paint.blank(paint.columns, space.rows + 2), left, ticks: trip.ticks }
  scenery.draw(edit stage, trip.arcade, trip.gravity)
  if trip.toys.robot is some(walker) { draw_robot(edit stage, walker) }
  for switch in trip.arcade.switches {
    draw_switch(edit stage, switch, switch.load(trip.purse.loose, trip.toys.robot, trip.gravity))
  }

  if cents_caught is some(cents) { draw_catch(edit stage, trip.child.body.area(), cents) }
  draw_child(edit stage, trip)
  if trip.toys.is_at_work(:yo_yo) { draw_yo_yo(edit stage, trip) }
  if trip.toys.is_at_work(:squirt_gun) { draw_water(edit stage, trip) }
  for piece in trip.purse.loose { draw_money(edit stage, piece) }
  draw_shutter(edit stage, trip.shutter_column(), trip.toys.is_at_work(:squirt_gun))
  stage.frame
}

fn draw_switch(edit stage: Stage, switch: Switch, load: Int) {
  (belt, plate, gate) = (switch.belt(), switch.plate(), switch.gate())
  surface_row = belt.row + switch.side.sign
  for column in belt.column..belt.right() {
    glyph = if (column - stage.ticks / 2).floor_mod(3) == 0 { ">" } else { " " }
    stage.put(column, surface_row, glyph, bold(paint.gold, on: paint.shadow))
  }

  color = if switch.is_open { paint.green } else { paint.red }
  stage.fill(Area { ..plate, row: surface_row }, "█", ink(color))
  reading = if switch.is_open { " OPEN " } else { " {load}/{switch.grams_needed}g " }
  stage.put(plate.right(), surface_row, reading, bold(color))

  if switch.is_open {
    stage.fill(Area { ..gate, width: 1 }, ":", ink(22))
  } else {
    stage.fill(switch.backstop(), "│", ink(paint.gray))
    stage.fill(gate, "╬", ink(color))
    stage.put(
      gate.column - 1,
      space.rows / 2,
      " {switch.grams_needed}g ",
      bold(paint.night, on: color),
    )
  }
}

// The sum goes on whichever side of the child has room.
fn draw_catch(edit stage: Stage, body: Area, cents: Int) {
  row = if body.row < space.rows / 2 { body.bottom() } else { body.row - 1 }
  stage.put(body.column - 1, row, "+{money.dollars(cents)}", bold(paint.green))
}

fn draw_money(edit stage: Stage, piece: Loose) {
  is_edge_on = piece.kind.is_paper() and not piece.body.is_grounded and stage.ticks / 3 % 3 == 0
  glyph = if is_edge_on { "~" } else { paint.money_glyph(piece.kind) }
  stage.put(piece.body.column(), piece.body.row(), glyph, paint.money_style(piece.kind))
}

fn draw_shutter(edit stage: Stage, column: Int, is_shorted: Bool) {
  closed = Area { column: stage.left, row: 0, width: column - stage.left, height: space.rows }
  stage.fill(closed, "≡", ink(paint.shadow))
  stage.fill(
    Area { ..closed, column, width: 1 },
    "▓",
    ink(if is_shorted { paint.cyan } else { paint.red }),
  )
  if is_shorted {
    for row in 1 + stage.ticks / 2 % 3..space.rows by 3 {
      stage.put(column, row, "*", bold(paint.gold))
    }
  }
}

// The robot has a head, so that it still shows when money lies at its feet. A gate is drawn over
// that, as it ducks through the slot.
fn draw_robot(edit stage: Stage, walker: Robot) {
  feet = walker.area()
  stage.put(feet.column, feet.row, "Π", bold(paint.white))
  stage.put(feet.column, if feet.row == 0 { 1 } else { feet.row - 1 }, "Ö", bold(paint.white))
}

// The yo-yo is thrown out behind the child and reeled in, again and again.
fn draw_yo_yo(edit stage: Stage, trip: Trip) {
  area = trip.child.body.area()
  length = trip.toys.yo_yo.ticks_left % yo_yo_string
  stage.put(area.column - length - 1, area.row + 1, "Ø{"─".repeat(length)}", bold(paint.pink))
}

// Drops of water fly from the child to the shutter, and pass behind the walls.
fn draw_water(edit stage: Stage, trip: Trip) {
  area = trip.child.body.area()
  for column in trip.shutter_column() + 1..area.column {
    is_drop = (column + stage.ticks).floor_mod(3) == 0
    if is_drop and not trip.arcade.blocks(Area { column, row: area.row }) {
      stage.put(column, area.row, "°", bold(paint.cyan))
    }
  }
}

// Returns the child's three rows, from the top.
fn pose(trip: Trip) -> [Str; 3] {
  turn_left = trip.child.somersault_left
  if 0 < turn_left <= child.somersault_ticks / 3 { return [`\ /`, `>-O`, `/ \`] }

  // In the first part of a somersault, the feet still point away from gravity.
  feet = if turn_left > 0 { trip.gravity.opposite() } else { trip.gravity }
  is_flying = not trip.child.body.is_grounded
  is_mid_step = trip.child.body.column().floor_mod(2) == 0
  match feet {
    :floor if is_flying => [`\O/`, ` █ `, `/ \`]
    :floor => [` O `, `/█\`, if is_mid_step { `/ \` } else { ` |\` }]
    :ceiling if is_flying => [`\ /`, ` █ `, `/O\`]
    :ceiling => [if is_mid_step { `\ /` } else { ` |/` }, `\█/`, ` O `]
  }
}

fn draw_child(edit stage: Stage, trip: Trip) {
  area = trip.child.body.area()
  shirt = if trip.child.is_upright() { paint.cyan } else { paint.pink }
  for down, line in pose(trip) {
    style = bold(if down == 1 { shirt } else { paint.white })
    for across, glyph in line.char_list() {
      if glyph != ' ' {
        stage.put(area.column + across, area.row + down, "{glyph}", style)
      }
    }
  }

  if trip.child.stride is :swoop { stage.put(area.column - 2, area.row + 1, "≡", ink(shirt)) }
}
