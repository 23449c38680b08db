// One line of advice, for whatever is most pressing.
import ./trip { Trip }

const shutter_warning_columns = 10
const gate_warning_columns = 40

pub table Hint | text: Str {
  hurry        | "The shutter is right behind you! Swoop ahead with →."
  feed_gate    | "Spill coins onto the >>> belt. Tap Space twice to spill where you stand."
  change_side  | "This gate's belt is on the other side. Flip, and let the coins fall on it."
  go_back      | "There's money behind you. Double back with ← before the shutter takes it."
  enter_shop   | "The shop's door is on the floor. Whatever's in your pockets is yours to spend."
  first_flip   | "Press Space to fall up, over whatever is in your way."
}

pub fn hint(current: Trip) -> Hint? {
  column = current.child.body.column()
  if column - current.shutter_column() < shutter_warning_columns { return :hurry }

  for switch in current.arcade.switches {
    if not switch.is_open and switch.gate_column - column < gate_warning_columns {
      return if switch.side == current.gravity { :feed_gate } else { :change_side }
    }
  }

  if current.purse.loose.any(piece => piece.body.column() < column - 3) { return :go_back }
  if current.arcade.shop_column - column < 25 { return :enter_shop }
  if column < 70 and current.gravity is :floor { :first_flip } else { none }
}
