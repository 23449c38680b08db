// Draws the rows under the arcade, which say where the money is, what toys are owned and what to do
// next.
import extra/tui { Frame }
import ./hints
import ./money { dollars }
import ./paint { bold, ink }
import ./toys { Toy, Toybox }
import ./trip { Trip }

const piece_width = 2  // a glyph and a space

pub fn draw(edit frame: Frame, row: Int, current: Trip) {
  draw_pockets(edit frame, row, current)
  draw_tally(edit frame, row + 1, current)
  draw_toys(edit frame, row + 2, current.toys)
  if hints.hint(current) is some(hint) {
    color = if hint.is_urgent { paint.red } else { paint.cyan }
    paint.centered(edit frame, row + 3, hint.text, ink(color))
  }
}

// The next piece to spill comes first. Those that the next flip would spill are spelled out.
fn draw_pockets(edit frame: Frame, row: Int, current: Trip) {
  frame.put(2, row, "Next out ", ink(paint.gray))
  if current.purse.pockets.is_empty() {
    frame.append("nothing: your pockets are empty", ink(paint.red))
  }

  for index, kind in current.purse.pockets.reversed() {
    // If the rest won't fit, their number goes in the last place where there's room for it.
    (unlisted, room) =
      (current.purse.pockets.size - index, frame.columns - frame.write_position().0)
    more = "+{unlisted} more"
    if room < unlisted * piece_width and room < more.size + piece_width {
      frame.append(more, ink(paint.gray))
      return
    }

    frame.append(paint.money_glyph(kind), paint.money_style(kind))
    frame.append(" ", ink(paint.white))
    if index < trip.pieces_per_flip {
      frame.append("{kind.label} {kind.grams}g".pad_end(9), ink(paint.white))
    }
  }
}

fn draw_tally(edit frame: Frame, row: Int, current: Trip) {
  tally = current.purse.tally()
  frame.put(2, row, "Pockets {dollars(tally.in_pockets)}", bold(paint.gold))
  for (place, cents, color) in [
    ("air", tally.in_air, paint.cyan),
    ("ground", tally.on_ground, paint.white),
    ("lost", tally.lost, paint.red),
  ] {
    frame.append("  +  ", ink(paint.gray))
    frame.append("{place} {dollars(cents)}", ink(if cents > 0 { color } else { paint.gray }))
  }

  frame.append("  =  {dollars(current.purse.starting_cents)}", ink(paint.gray))
}

// A toy is lit while it's at work, and gray once it's used up.
fn draw_toys(edit frame: Frame, row: Int, toybox: Toybox) {
  owned = Toy.all.filter(toy => toybox.owned.has(toy.item))
  if owned.is_empty() { return }

  frame.put(2, row, "Toys", ink(paint.gray))
  for toy in owned {
    uses_left = toybox.timer(toy)?.uses_left
    uses = if uses_left is some(count) { "{count} left" } else { "no limit" }
    style = if toybox.is_at_work(toy) {
      bold(paint.night, on: paint.gold)
    } else {
      ink(if uses_left == 0 { paint.gray } else { paint.white })
    }

    frame.append("  ", ink(paint.gray))
    frame.append("[{toy.key}] {toy.item.title}: {uses}", style)
  }
}
