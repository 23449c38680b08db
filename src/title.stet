// Draws the screens before the first week and after the last.
import extra/tui { Frame }
import ./accounts { Haul }
import ./money { Kind, dollars }
import ./paint { bold, ink }
import ./shop { Item }
import ./weeks

const logo: [Str; 3] = [
  "╔═╗ ╦═╗ ╔═╗ ╦  ╦ ╦ ╔╦╗ ╦ ╦",
  "║ ╦ ╠╦╝ ╠═╣ ╚╗╔╝ ║  ║  ╚╦╝",
  "╚═╝ ╩╚═ ╩ ╩  ╚╝  ╩  ╩   ╩ ",
]

const story: List<Text> = [
  "You can fall upward. Your pocket money, sadly, can too.",
  "",
  "Flip gravity to get through the arcade before its shutter comes down.",
  "Every flip spills your pockets, so chase the money and catch it again.",
  "Gates open for heavy coins. The shop takes whatever you bring it.",
  "Keep your change and your toys from week to week, and own all eight items.",
]

const celebration = `  * \O/ *  ALL EIGHT! You've bought the whole shop!  * \O/ *  `

pub fn draw(edit frame: Frame) {
  paint.centered(edit frame, 2, "P O C K E T S   F U L L   O F", bold(paint.gold))
  for down, line in logo { paint.centered(edit frame, 3 + down, line, bold(paint.pink)) }
  for down, line in [`\ /`, ` █ `, `/O\`] { frame.put(16, 2 + down, line, bold(paint.cyan)) }
  for (column, row, kind) in [(20, 3, Kind.dime), (21, 5, :quarter), (12, 4, :one_dollar)] {
    frame.put(column, row, paint.money_glyph(kind), paint.money_style(kind))
  }

  for down, line in story { paint.centered(edit frame, 8 + down, line, ink(paint.white)) }
  for index, kind in Kind.all {
    column = 12 + index * 10
    frame.put(column, 15, paint.money_glyph(kind), paint.money_style(kind))
    frame.put(column + 2, 15, kind.label, ink(paint.white))
    frame.put(column + 2, 16, "{kind.grams}g", ink(paint.gray))
  }

  paint.centered(edit frame, 19, "  Press Enter  ", bold(paint.night, on: paint.gold))
}

pub fn draw_home(edit frame: Frame, hauls: [Haul]) {
  paint.centered(edit frame, 1, "Home, and the right way up", bold(paint.gold))
  for index, haul in hauls { draw_haul(edit frame, 3 + index * 4, haul) }

  given = hauls.size * weeks.pocket_money.sum(kind => kind.cents)
  (spent, lost, left) = (accounts.spent(hauls), accounts.lost(hauls), accounts.left(hauls))
  parts = "{dollars(spent)} spent  +  {dollars(lost)} lost  +  {dollars(left)} left"
  paint.centered(edit frame, 19, "Pocket money {dollars(given)}  =  {parts}", bold(paint.white))

  owned = accounts.owned(hauls).size
  paint.centered(edit frame, 20, "You own {owned} of the {Item.all.size} items.", bold(paint.gold))
  if owned == Item.all.size {
    paint.centered(edit frame, 21, celebration, bold(paint.night, on: paint.gold))
  }
}

fn draw_haul(edit frame: Frame, row: Int, haul: Haul) {
  (start, brought) = (dollars(haul.starting_cents), dollars(haul.basket.budget))
  frame.put(2, row, haul.week.heading(), bold(paint.pink))
  frame.put(27, row, "Started with {start}, and {brought} reached the counter", ink(paint.cyan))

  // All eight could be bought in one week, and they don't fit on one line.
  titles = haul.basket.items.map(item => "{item.title}")
  bought = if titles.is_empty() {
    "Just looking"
  } else {
    titles.chunks(4).map(line => line.join(", ")).join(",\n")
  }

  for down, line in bought.lines() { frame.put(4, row + 1 + down, line, ink(paint.white)) }
  frame.put(65, row + 1, "{dollars(haul.basket.change())} change".pad_start(13), ink(paint.cyan))
}
