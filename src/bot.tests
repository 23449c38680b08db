// Plays trips for other tests.
import ./space { Area }
import ./trip { Trip }

pub const ticks_per_key = 5  // four keys a second

pub type Key = wait | flip | back | swoop

pub fn press(edit attempt: Trip, key: Key) {
  match key {
    :wait => {}
    :flip => attempt.flip()
    :back => attempt.steer(:back)
    :swoop => attempt.steer(:swoop)
  }
}

pub fn play(edit attempt: Trip, key: Key) {
  press(edit attempt, key)
  for _ in 0..ticks_per_key {
    if attempt.ending() is none { attempt.tick() }
  }
}

// What a beginner does next, which is to flip when something is in the way, tap twice at a gate
// and hurry when the shutter is near. A beginner never goes back for anything.
pub fn beginner_keys(attempt: Trip) -> List<Key> {
  area = attempt.child.body.area()
  ahead = Area { ..area, width: 9 }
  if not attempt.child.body.is_grounded { return [:wait] }

  for switch in attempt.arcade.switches {
    if not switch.is_open and switch.side == attempt.gravity and switch.gate().overlaps(ahead) {
      return [:flip, :flip, :wait, :wait, :wait, :wait, :wait, :wait]
    }
  }

  is_in_shop = area.column >= attempt.arcade.shop_column - 3 and attempt.gravity is :floor
  if attempt.arcade.blocks(ahead) and not is_in_shop { return [:flip] + List.filled(6, Key.wait) }
  if area.column - attempt.shutter_column() < 25 { [:swoop] } else { [:wait] }
}
