// Draws the last screen, where the child is home and the weeks are added up.
import extra/tui { Frame }
import ./accounts { Haul }
import ./money { dollars }
import ./paint { bold, ink }
import ./shop { Item }
import ./weeks

const celebration = `  * \O/ *  ALL EIGHT! You've bought the whole shop!  * \O/ *  `

pub fn draw(edit frame: Frame, hauls: [Haul]) {
  paint.centered(edit frame, 1, "Home, and the right way up", bold(paint.gold))
  for index, haul in hauls { draw_haul(edit frame, 3 + index * 4, haul) }

  given = hauls.size * weeks.pocket_money.sum(kind => kind.cents)
  (spent, lost, left) = (accounts.spent(hauls), accounts.lost(hauls), accounts.left(hauls))
  parts = "{dollars(spent)} spent  +  {dollars(lost)} lost  +  {dollars(left)} left"
  paint.centered(edit frame, 19, "Pocket money {dollars(given)}  =  {parts}", bold(paint.white))

  owned = accounts.owned(hauls).size
  paint.centered(edit frame, 20, "You own {owned} of the {Item.all.size} items.", bold(paint.gold))
  if owned == Item.all.size {
    paint.centered(edit frame, 21, celebration, bold(paint.night, on: paint.gold))
  }
}

fn draw_haul(edit frame: Frame, row: Int, haul: Haul) {
  (start, brought) = (dollars(haul.starting_cents), dollars(haul.basket.budget))
  frame.put(2, row, haul.week.heading(), bold(paint.pink))
  frame.put(27, row, "Started with {start}, and {brought} reached the counter", ink(paint.cyan))

  // All eight could be bought in one week, and they don't fit on one line.
  titles = haul.basket.items.map(item => "{item.title}")
  bought = if titles.is_empty() {
    "Just looking"
  } else {
    titles.chunks(4).map(line => line.join(", ")).join(",\n")
  }

  for down, line in bought.lines() { frame.put(4, row + 1 + down, line, ink(paint.white)) }
  frame.put(65, row + 1, "{dollars(haul.basket.change())} change".pad_start(13), ink(paint.cyan))
}
