// Draws the title screen.
import extra/tui { Frame }
import ./money { Kind }
import ./paint { bold, ink }

const logo: [Str; 3] = [
  "╔═╗ ╦═╗ ╔═╗ ╦  ╦ ╦ ╔╦╗ ╦ ╦",
  "║ ╦ ╠╦╝ ╠═╣ ╚╗╔╝ ║  ║  ╚╦╝",
  "╚═╝ ╩╚═ ╩ ╩  ╚╝  ╩  ╩   ╩ ",
]

const story: List<Text> = [
  "You can fall upward. Your pocket money, sadly, can too.",
  "",
  "Flip gravity to get through the arcade before its shutter comes down.",
  "Every flip spills your pockets, so chase the money and catch it again.",
  "Gates open for heavy coins. The shop takes whatever you bring it.",
  "Keep your change and your toys from week to week, and own all eight items.",
]

pub fn draw(edit frame: Frame) {
  paint.centered(edit frame, 2, "P O C K E T S   F U L L   O F", bold(paint.gold))
  for down, line in logo { paint.centered(edit frame, 3 + down, line, bold(paint.pink)) }
  for down, line in [`\ /`, ` █ `, `/O\`] { frame.put(16, 2 + down, line, bold(paint.cyan)) }
  for (column, row, kind) in [(20, 3, Kind.dime), (21, 5, :quarter), (12, 4, :one_dollar)] {
    frame.put(column, row, paint.money_glyph(kind), paint.money_style(kind))
  }

  for down, line in story { paint.centered(edit frame, 8 + down, line, ink(paint.white)) }
  for index, kind in Kind.all {
    column = 12 + index * 10
    frame.put(column, 15, paint.money_glyph(kind), paint.money_style(kind))
    frame.put(column + 2, 15, kind.label, ink(paint.white))
    frame.put(column + 2, 16, "{kind.grams}g", ink(paint.gray))
  }

  paint.centered(edit frame, 19, "  Press Enter  ", bold(paint.night, on: paint.gold))
}
