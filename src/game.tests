// Puts a trip that a test has set up in place of the week's own.
pub fn replace_trip(edit game: Game, take staged: Trip) { game.trip = staged }

// Moves the trip on by a tick, without the game noticing if it ends.
pub fn tick_trip(edit game: Game) { game.trip.tick() }
