// Plays trips for other tests.
import random
import ./money
import ./shop { Item }
import ./space { Area }
import ./toys { Toy }
import ./trip { Trip }
import ./weeks { Week }

pub const ticks_per_key = 5  // four keys a second

pub type Key = wait | flip | back | swoop

pub fn press(edit attempt: Trip, key: Key) {
  match key {
    :wait => {}
    :flip => attempt.flip()
    :back => attempt.steer(:back)
    :swoop => attempt.steer(:swoop)
  }
}

pub fn play(edit attempt: Trip, key: Key) {
  press(edit attempt, key)
  for _ in 0..ticks_per_key {
    if attempt.ending() is none { attempt.tick() }
  }
}

// Returns a route's keys. `F` is Space, `a` is ← and `.` is no key.
pub fn read_route(route: Str) -> List<Key> {
  route.char_list().map(letter => match letter {
    'F' => Key.flip
    'a' => :back
    '.' => :wait
    else => panic("a route can't have {letter}")
  })
}

pub fn follow(take attempt: Trip, route: Str) -> Trip {
  for key in read_route(route) { play(edit attempt, key) }
  attempt
}

// Returns a week as it starts, with this many cents of change. From the title, a child has no
// change and owns nothing.
pub fn start(week: Week, owned: [Item] = [], change: Int = 0) -> Trip {
  Trip.new(week.arcade(), money.make_change(change) + weeks.pocket_money, owned)
}

// What a beginner does next, which is to flip when something is in the way, tap twice at a gate
// and hurry when the shutter is near. A beginner never goes back for anything.
fn beginner_keys(attempt: Trip) -> List<Key> {
  area = attempt.child.body.area()
  ahead = Area { ..area, width: 9 }
  if not attempt.child.body.is_grounded { return [:wait] }

  for switch in attempt.arcade.switches {
    if not switch.is_open and switch.side == attempt.gravity and switch.gate().overlaps(ahead) {
      return [:flip, :flip, :wait, :wait, :wait, :wait, :wait, :wait]
    }
  }

  is_in_shop = area.column >= attempt.arcade.shop_column - 3 and attempt.gravity is :floor
  if attempt.arcade.blocks(ahead) and not is_in_shop { return [:flip] + List.filled(6, Key.wait) }
  if area.column - attempt.shutter_column() < 25 { [:swoop] } else { [:wait] }
}

// Returns a beginner's trip as it is after each of its keys. The last is how it ends.
pub fn beginner_trip(week: Week, owned: [Item] = []) -> List<Trip> {
  var attempt = start(week, owned), moments = List<Trip>()
  while attempt.ending() is none {
    for key in beginner_keys(attempt) {
      play(edit attempt, key)
      moments.push(attempt)
    }
  }

  moments
}

// The cents of change that a rich child starts with.
pub const rich_change = 2995

// Returns a trip as it is after each of its ticks. Purely random keys would seldom pass the first
// gate, so they interrupt a beginner's. A rich child has change, and plays with every toy.
pub fn wild_trip(week: Week, seed: u64, is_rich: Bool = false) -> List<Trip> {
  var attempt = if is_rich { start(week, Item.all, rich_change) } else { start(week) }
  var moments = List<Trip>()
  var rng = random.new(seed)
  wildness = [3, 30, 300][rng.below(3)]
  loop {
    for key in beginner_keys(attempt) {
      for tick in 0..ticks_per_key {
        if tick == 0 { press(edit attempt, key) }
        if rng.below(wildness) == 0 { press(edit attempt, Key.all[rng.below(Key.all.size)]) }
        if is_rich and rng.below(30) == 0 { attempt.use_toy(Toy.all[rng.below(Toy.all.size)]) }
        attempt.tick()
        moments.push(attempt)
        if attempt.ending() is not none { return moments }
      }
    }
  }
}

// Returns a wild trip's moments, and then those that would follow if the player gave up at one.
pub fn wild_and_abandoned_trip(week: Week, seed: u64, is_rich: Bool = false) -> List<Trip> {
  var moments = wild_trip(week, seed, is_rich)
  var idle = moments[Int(seed % u64(moments.size))]
  while idle.ending() is none {
    idle.tick()
    moments.push(idle)
  }

  moments
}
