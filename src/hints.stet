// One line of advice, for whatever is most pressing.
import ./child
import ./foresight
import ./space { Side }
import ./switches { Switch }
import ./trip { Trip }

const shutter_warning_columns = 10

pub table Hint | is_urgent: Bool | text: Str {
  hurry        | true            | "The shutter is right behind you! Swoop ahead with →."
  flip_past    | true            | "The shutter is right behind you! Press Space to get past what's in your way."
  feed_gate    | false           | "Spill coins onto the >>> belt. Tap Space twice to spill where you stand."
  change_side  | false           | "This gate's belt is on the other side. Flip, and let the coins fall on it."
  go_back      | false           | "There's money behind you. Double back with ← before the shutter takes it."
  enter_shop   | false           | "The shop's door is on the floor. Whatever's in your pockets is yours to spend."
  first_flip   | false           | "Press Space to fall up, over whatever is in your way."
}

pub fn hint(current: Trip) -> Hint? {
  // A gate asks for coins only from a child who's at its belt, and only if there's one to give.
  spec middle = current.child.body.x.floor_div(space.cell) + 1
  spec has_coin = current.purse.pockets.any(kind => kind.cents < 100)
  claim if result == :feed_gate {
    has_coin and any switch in current.arcade.switches {
      switches.is_over_belt(switch, middle) and switch.side == current.gravity
    }
  }

  claim if result == :change_side {
    any switch in current.arcade.switches {
      has_loose_coin = current.purse.loose.any(
        piece => piece.kind.cents < 100 and switches.is_in_columns(switch, piece)
      )
      switches.is_over_belt(switch, middle)
        and switch.side != current.gravity
        and (has_coin or has_loose_coin)
    }
  }

  column = current.child.body.column()
  if column - current.shutter_column() < shutter_warning_columns {
    // Neither of these helps at a shut gate.
    if has_way_on(current, current.gravity) { return :hurry }
    if has_way_on(current, current.gravity.opposite()) { return :flip_past }
  }

  for switch in current.arcade.switches {
    if asks_for_coins(switch, current) and not would_spill_in_vain(switch, current) {
      return if switch.side == current.gravity { :feed_gate } else { :change_side }
    }
  }

  has_money_behind = current.purse.loose.any(piece => piece.body.column() < column - 3)
  if has_money_behind and foresight.doubling_back_catches(current) { return :go_back }
  if current.arcade.shop_column - column < 25 { return :enter_shop }
  if column < 70 and current.gravity is :floor { :first_flip } else { none }
}

fn asks_for_coins(switch: Switch, current: Trip) -> Bool {
  if not switch.is_shut_with_belt_at(current.child.body.column() + child.size / 2) { return false }
  if current.purse.pockets.any(kind => not kind.is_paper()) { return true }

  // A flip also brings down the coins that are already out.
  switch.side != current.gravity
    and current.purse.loose.any(piece => not piece.kind.is_paper() and switch.is_waiting_for(piece))
}

// Whether a coin is next out, and still none would get to the belt or the plate. It may fall back
// into the child's hands, miss the belt or land too late.
fn would_spill_in_vain(switch: Switch, current: Trip) -> Bool {
  next_out = current.purse.pockets.last() else return false
  if next_out.is_paper() { return false }
  if switch.side == current.gravity {
    not foresight.tapping_twice_feeds(switch, current)
  } else {
    not foresight.flipping_feeds(switch, current)
  }
}

// Whether the child could go forward after falling toward `side`. A gap on the way doesn't count,
// since the child may drop past it.
fn has_way_on(current: Trip, side: Side) -> Bool {
  var area = current.child.body.area()
  while not current.arcade.blocks(area.shifted(0, side.sign)) { area = area.shifted(0, side.sign) }
  not current.arcade.blocks(area.shifted(1, 0))
}
