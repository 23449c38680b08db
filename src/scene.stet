// Draws the arcade and everything in it.
import extra/tui { Frame, Style }
import ./child
import ./paint { bold, ink }
import ./space
import ./trip { Trip }

// A frame that's addressed in the arcade's own columns and rows.
type Stage { frame: Frame, left: Int }

fn Stage.put(edit self, column: Int, row: Int, text: Str, style: Style) {
  @frame.put(column - @left, row + 1, text, style)
}

// Returns the visible part of the arcade, with a row each for the ceiling and the floor.
pub fn draw(trip: Trip) -> Frame {
  left = trip.child.body.column() - 24
  var stage = Stage { frame: paint.blank(paint.columns, space.rows + 2), left }
  draw_surfaces(edit stage, trip)
  draw_child(edit stage, trip)
  stage.frame
}

// The surface that gravity pulls toward is lit.
fn draw_surfaces(edit stage: Stage, trip: Trip) {
  for side in space.Side.all {
    style = ink(if side == trip.gravity { paint.cyan } else { paint.shadow })
    arrow = if trip.gravity is :floor { "v" } else { "^" }
    for column in stage.left..stage.left + paint.columns {
      glyph = if column.floor_mod(8) == 0 { arrow } else { "═" }
      stage.put(column, side.nearest_row + side.sign, glyph, style)
    }
  }
}

// Returns the child's three rows, from the top.
fn pose(trip: Trip) -> [Str; 3] {
  turn_left = trip.child.somersault_left
  if 0 < turn_left <= child.somersault_ticks / 3 { return [`\ /`, `>-O`, `/ \`] }

  // In the first part of a somersault, the feet still point away from gravity.
  feet = if turn_left > 0 { trip.gravity.opposite() } else { trip.gravity }
  is_flying = not trip.child.body.is_grounded
  is_mid_step = trip.child.body.column().floor_mod(2) == 0
  match feet {
    :floor if is_flying => [`\O/`, ` █ `, `/ \`]
    :floor => [` O `, `/█\`, if is_mid_step { `/ \` } else { ` |\` }]
    :ceiling if is_flying => [`\ /`, ` █ `, `/O\`]
    :ceiling => [if is_mid_step { `\ /` } else { ` |/` }, `\█/`, ` O `]
  }
}

fn draw_child(edit stage: Stage, trip: Trip) {
  area = trip.child.body.area()
  shirt = if trip.child.is_upright() { paint.cyan } else { paint.pink }
  for down, line in pose(trip) {
    style = bold(if down == 1 { shirt } else { paint.white })
    for across, glyph in line.char_list() {
      if glyph != ' ' {
        stage.put(area.column + across, area.row + down, "{glyph}", style)
      }
    }
  }

  if trip.child.stride is :swoop { stage.put(area.column - 2, area.row + 1, "≡", ink(shirt)) }
}
