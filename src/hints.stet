// One line of advice, for whatever is most pressing.
import ./child
import ./foresight
import ./space { Side }
import ./switches { Switch }
import ./trip { Trip }

// The shutter's warnings show when it's nearer than this.
const shutter_warning_columns = 10

// A piece has to be further back than this to count as left behind.
const left_behind_columns = 3

// The shop's door is pointed out when it's nearer than this.
const shop_notice_columns = 25

// From this column on, the child is taken to know how to flip.
const first_flip_end_column = 70

pub table Hint | is_urgent: Bool | text: Str {
  hurry        | true            | "The shutter is right behind you! Swoop ahead with →."
  flip_past    | true            | "The shutter is right behind you! Press Space to get past what's in your way."
  feed_gate    | false           | "Spill coins onto the >>> belt. Tap Space twice to spill where you stand."
  change_side  | false           | "This gate's belt is on the other side. Flip, and let the coins fall on it."
  go_back      | false           | "There's money behind you. Double back with ← before the shutter takes it."
  enter_shop   | false           | "The shop's door is on the floor. Whatever's in your pockets is yours to spend."
  first_flip   | false           | "Press Space to fall up, over whatever is in your way."
}

pub fn hint(current: Trip) -> Hint? {
  // A gate asks for coins only from a child who's at its belt, and only if there's one to give.
  spec middle = current.child.body.x.floor_div(space.cell) + 1
  spec has_coin = current.purse.pockets.any(kind => kind.cents < 100)
  claim if result == :feed_gate {
    has_coin and any switch in current.arcade.switches {
      switches.shut_with_belt_at(switch, middle) and switch.side == current.gravity
    }
  }

  claim if result == :change_side {
    any switch in current.arcade.switches {
      has_loose_coin = current.purse.loose.any(
        piece => piece.kind.cents < 100 and switches.shut_with_piece_in_columns(switch, piece)
      )
      switches.shut_with_belt_at(switch, middle)
        and switch.side != current.gravity
        and (has_coin or has_loose_coin)
    }
  }

  column = current.child.body.column()
  if column - current.shutter_column() < shutter_warning_columns {
    // Neither of these helps at a shut gate.
    if has_way_on(current, current.gravity) { return :hurry }
    if has_way_on(current, current.gravity.opposite()) { return :flip_past }
  }

  for switch in current.arcade.switches {
    if gate_hint(switch, current) is some(advice) { return advice }
  }

  has_money_behind =
    current.purse.loose.any(piece => piece.body.column() < column - left_behind_columns)
  if has_money_behind and foresight.doubling_back_catches(current) { return :go_back }
  if current.arcade.shop_column - column < shop_notice_columns { return :enter_shop }
  if column < first_flip_end_column and current.gravity is :floor { :first_flip } else { none }
}

// A shut gate asks for coins from a child who's at its belt. If a coin is next out, the spill is
// played ahead, since the coin may fall back into the child's hands, miss the belt or land too
// late. Otherwise it's enough that there's a coin to give.
fn gate_hint(switch: Switch, current: Trip) -> Hint? {
  if not switch.is_shut_with_belt_at(current.child.body.column() + child.size / 2) { return none }

  is_coin_next = current.purse.pockets.last() is some(kind) and not kind.is_paper()
  has_coin = current.purse.pockets.any(kind => not kind.is_paper())
  if switch.side == current.gravity {
    can_feed = if is_coin_next { foresight.tapping_twice_feeds(switch, current) } else { has_coin }
    if can_feed { :feed_gate } else { none }
  } else {
    can_feed = if is_coin_next {
      foresight.flipping_feeds(switch, current)
    } else {
      has_coin or has_coin_to_bring_down(switch, current)
    }

    if can_feed { :change_side } else { none }
  }
}

// A flip also brings down the coins that are already out.
fn has_coin_to_bring_down(switch: Switch, current: Trip) -> Bool {
  current.purse.loose.any(
    piece => not piece.kind.is_paper() and switch.is_shut_with_piece_in_columns(piece)
  )
}

// Whether the child could go forward after falling toward `side`. A gap on the way doesn't count,
// since the child may drop past it.
fn has_way_on(current: Trip, side: Side) -> Bool {
  var area = current.child.body.area()
  while not current.arcade.blocks(area.shifted(0, side.sign)) { area = area.shifted(0, side.sign) }
  not current.arcade.blocks(area.shifted(1, 0))
}
