// Plays a copy of a trip ahead by its own rules, to see whether a hint would work.
import ./money { Loose }
import ./switches { Switch }
import ./trip { Trip }

// The most ticks between the two taps that spill where the child stands.
const longest_tap_gap = 5

// Whether holding ← would catch a piece that's behind the child now, before the shutter takes
// that piece or the child.
pub fn doubling_back_catches(take future: Trip) -> Bool {
  start = future.child.body.column()
  behind = future.purse.loose.filter(piece => piece.body.column() < start)
  while future.ending() is none {
    future.steer(:back)
    future.tick()
    if behind.any(piece => future.purse.has_caught(piece)) { return future.ending() != :shut_in }
  }

  false
}

// Whether a flip would let a coin fall on this switch's belt or plate.
pub fn flipping_feeds(switch: Switch, take future: Trip) -> Bool {
  future.flip()
  coin_arrives(switch, future, counts: _ => true)
}

// Whether two taps would spill a coin onto this switch's belt or plate, at any pace.
pub fn tapping_twice_feeds(switch: Switch, take between_taps: Trip) -> Bool {
  // The taps get no credit for coins that were out already.
  first_serial = between_taps.purse.next_serial
  between_taps.flip()
  for _ in 0..=longest_tap_gap {
    var future = between_taps
    future.flip()
    if not coin_arrives(switch, future, counts: coin => coin.serial >= first_serial) {
      return false
    }

    between_taps.tick()
  }

  true
}

// Whether a coin that `counts` comes to rest on the belt or plate, with no more keys.
fn coin_arrives(switch: Switch, take future: Trip, counts: fn(Loose) -> Bool) -> Bool {
  while future.ending() is none {
    future.tick()
    for piece in future.purse.loose {
      is_there = piece.body.rests_in(switch.belt()) or piece.body.rests_in(switch.plate())
      if is_there and not piece.kind.is_paper() and counts(piece) { return true }
    }
  }

  false
}
