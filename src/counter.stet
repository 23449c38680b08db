// Draws the shop's counter.
import extra/tui { Frame }
import ./money { dollars }
import ./paint { bold, ink }
import ./shop { Basket, Item }

pub fn draw(edit frame: Frame, basket: Basket, selected: Item, starting_cents: Int) {
  for column in 0..paint.columns {
    stripe = if column / 4 % 2 == 0 { paint.red } else { paint.white }
    frame.put(column, 0, "█", ink(stripe))
    frame.put(column, 1, "▀", ink(stripe))
  }

  paint.centered(edit frame, 2, "  THE CORNER SHOP  ", bold(paint.night, on: paint.gold))
  brought = "You put {dollars(basket.budget)} of your {dollars(starting_cents)} on the counter."
  paint.centered(edit frame, 4, brought, bold(paint.white))
  paint.centered(edit frame, 5, greeting(basket.budget, starting_cents), ink(paint.pink))

  for index, item in Item.all {
    draw_item(edit frame, 8 + index, basket, item, item == selected)
  }

  for down, line in picture(selected) { frame.put(52, 9 + down, line, bold(paint.cyan)) }
  paint.centered(edit frame, 17, selected.blurb, ink(paint.white))
  paint.centered(edit frame, 19, "{dollars(basket.change())} left to spend", bold(paint.gold))
}

fn draw_item(edit frame: Frame, row: Int, basket: Basket, item: Item, is_selected: Bool) {
  is_owned = basket.owned.has(item)
  (mark, color) = if is_owned {
    (" * ", paint.cyan)
  } else if basket.items.has(item) {
    ("[x]", paint.green)
  } else if basket.can_afford(item) {
    ("[ ]", paint.white)
  } else {
    (" - ", paint.gray)
  }

  if is_selected { frame.put(10, row, ">", bold(paint.gold)) }
  price: Text = if is_owned { "owned" } else { dollars(item.cents) }
  line = " {mark} {item.title.pad_end(16)}{price.pad_start(7)} "
  frame.put(12, row, line, if is_selected { bold(color, on: paint.shadow) } else { ink(color) })
}

fn greeting(cents: Int, starting_cents: Int) -> Str {
  if cents == starting_cents { return `(^o^)  "Every cent! I've never seen it done."` }
  if cents == 0 { return `(._.)  "Looking is free, dear."` }
  if cents * 2 >= starting_cents { return `(^_^)  "A good jingle. What'll it be?"` }
  `(o_o)  "Holes in your pockets, is it?"`
}

table picture(item: Item) -> [Str; 5] {
  :gumball    => ["", `    .-.`, `   ( ' )`, `    '-'`, ""]
  :jawbreaker => [`   .---.`, `  / .-. \`, ` | ( o ) |`, `  \ '-' /`, `   '---'`]
  :stickers   => [` .-------.`, ` | * + * |`, ` | + * + |`, ` | * + * /`, ` '------'`]
  :comic      => [` .-------.`, ` | POW!! |`, ` |  \O/  |`, ` |  / \  |`, ` '-------'`]
  :yo_yo      => [`    o`, `    |`, `   .|-.`, `  ( () )`, `   '--'`]
  :squirt_gun => [`   ___()___`, `  |  ______|= - -`, `  / /_)`, ` /_/`, ""]
  :robot      => [`    _|_`, `   [o o]`, ` o-|###|-o`, `   |###|`, `   _| |_`]
  :kite       => [`    /\`, `   <><>`, `    \/`, `     )`, `    (_~x~x~`]
}
