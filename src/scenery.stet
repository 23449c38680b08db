// Draws the parts of the arcade that stand still.
import extra/tui { Frame, Style }
import ./arcade { Arcade, Obstacle }
import ./paint { bold, ink }
import ./space { Area, Side }

const neon: [u8; 5] = [201, 45, 208, 135, 197]
const sign_words: List<Text> = ["PLAY", "WIN", "ZAP", "BONUS", "1 UP", "PRIZE", "WOW"]
const attract_loop: List<Text> = ["<· ··", " < ··", "  <··", "   <·", "    <", "· · ·"]

// A frame that's addressed in the arcade's own columns and rows. `ticks` drives its animations.
pub data Stage { frame: Frame, left: Int, ticks: Size }

pub fn Stage.put(edit self, column: Int, row: Int, text: Str, style: Style) {
  @frame.put(column - @left, row + 1, text, style)
}

pub fn Stage.fill(edit self, area: Area, glyph: Str, style: Style) {
  for row in area.row..area.bottom() { @put(area.column, row, glyph.repeat(area.width), style) }
}

fn Stage.caption(edit self, area: Area, row: Int, text: Str, style: Style) {
  @put(area.column + (area.width - text.char_count()) / 2, row, text, style)
}

pub fn draw(edit stage: Stage, layout: Arcade, gravity: Side) {
  draw_far_lights(edit stage)
  draw_surfaces(edit stage, gravity)
  for index, obstacle in layout.obstacles { draw_obstacle(edit stage, obstacle, index) }
  draw_shop(edit stage, layout)
}

// These scroll at a third of the speed, which makes them look distant.
fn draw_far_lights(edit stage: Stage) {
  for across in 0..paint.columns {
    far = across + stage.left / 3
    row = (far * far * 7 + far * 3).floor_mod(79)
    if row < space.rows { stage.put(stage.left + across, row, ".", ink(paint.shadow)) }
  }
}

// The surface that gravity pulls toward is lit.
fn draw_surfaces(edit stage: Stage, gravity: Side) {
  arrow = if gravity is :floor { "v" } else { "^" }
  for side in Side.all {
    style = ink(if side == gravity { paint.cyan } else { paint.shadow })
    for column in stage.left..stage.left + paint.columns {
      glyph = if column.floor_mod(8) == 0 { arrow } else { "═" }
      stage.put(column, side.nearest_row + side.sign, glyph, style)
    }
  }
}

fn draw_obstacle(edit stage: Stage, obstacle: Obstacle, index: Size) {
  area = obstacle.area
  color = neon[index % neon.size]
  match obstacle.look {
    :cabinet => {
      draw_box(edit stage, area, ink(color, on: 54))
      stage.put(area.column, area.row, "╔{"═".repeat(area.width - 2)}╗", ink(color, on: 54))
      game = attract_loop[(stage.ticks / 5 + index) % attract_loop.size]
      stage.caption(area, area.row + 1, game, bold(paint.white, on: 16))
      stage.caption(area, area.row + 2, "┴ ::", ink(color, on: 54))
    }
    :sign => {
      draw_box(edit stage, area, ink(color, on: 17))
      stage.put(
        area.column,
        area.bottom() - 1,
        "╚{"═".repeat(area.width - 2)}╝",
        ink(color, on: 17),
      )
      glow = if (stage.ticks / 10 + index) % 2 == 0 { color } else { paint.white }
      word = sign_words[index % sign_words.size]
      stage.caption(area, area.bottom() - 3, word, bold(glow, on: 17))
    }
    :shelf => stage.fill(area, "▓", ink(color))
  }
}

// The sides are lines, so that an obstacle still shows on a terminal with no colors.
fn draw_box(edit stage: Stage, area: Area, style: Style) {
  stage.fill(area, "║", style)
  stage.fill(Area { ..area, column: area.column + 1, width: area.width - 2 }, " ", style)
}

fn draw_shop(edit stage: Stage, layout: Arcade) {
  front = layout.shop_front()
  stage.fill(front, "▒", ink(94, on: 52))
  stage.caption(front, 4, "  THE CORNER SHOP  ", bold(paint.night, on: paint.gold))
  for across in 0..front.width {
    stripe: u8 = if across / 2 % 2 == 0 { 196 } else { paint.white }
    stage.put(front.column + across, front.bottom() - 1, "█", ink(stripe))
  }

  counter = Area {
    column: layout.counter_column(),
    row: space.rows - 2,
    width: arcade.counter_width,
    height: 2,
  }

  stage.fill(counter, "█", ink(130))
  stage.caption(counter, counter.row - 2, "(^_^)", bold(paint.white))
  stage.caption(counter, counter.row - 1, `/ █ \`, ink(paint.pink))
}
