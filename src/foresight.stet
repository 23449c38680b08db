// Plays a copy of a trip ahead by its own rules, to see whether a hint would work.
import ./trip { Trip }

// Whether holding ← would catch a piece that's behind the child now, before the shutter takes
// that piece or the child.
pub fn doubling_back_catches(take future: Trip) -> Bool {
  start = future.child.body.column()
  behind = future.purse.loose.filter(piece => piece.body.column() < start)
  while future.ending() is none {
    future.steer(:back)
    future.tick()
    if behind.any(piece => future.purse.has_caught(piece)) { return future.ending() != :shut_in }
  }

  false
}
