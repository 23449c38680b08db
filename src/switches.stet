// A switch is a plate that opens a gate. The plate lies beyond the gate, out of the child's reach,
// and a belt carries money to it through a slot that's too low for the child. Until the gate
// opens, a backstop keeps money from flying past the plate.
import ./money { Loose }
import ./robot { Robot }
import ./space { Area, Body, Side }

pub const belt_speed = 90

const gate_width = 2
const plate_width = 3
const plate_distance = 9  // from the gate

pub type Switch {
  pub readonly gate_column: Int,
  // The surface that has the belt, the slot and the plate.
  pub readonly side: Side,
  pub readonly grams_needed: Int,
  // How far the belt reaches in front of the gate.
  belt_lead: Size,
  pub readonly is_open: Bool = false,
}

pub fn Switch.new(gate_column: Int, side: Side, grams_needed: Int, belt_lead: Size = 24) -> Switch {
  claim not result.is_open and result.grams_needed == grams_needed

  Switch { gate_column, side, grams_needed, belt_lead }
}

pub fn Switch.gate(self) -> Area {
  row = if @side is :floor { 0 } else { 1 }
  Area { column: @gate_column, row, width: gate_width, height: space.rows - 1 }
}

// A shut gate fills its columns, all but the slot along the belt, and its backstop fills the column
// after the plate.
pub spec fn Switch.bars(self, column: Int, row: Int) -> Bool {
  slot_row = if @side is :floor { space.rows - 1 } else { 0 }
  is_gate = @gate_column <= column < @gate_column + gate_width and row != slot_row
  not @is_open and (is_gate or column == @gate_column + plate_distance + plate_width)
}

pub fn Switch.blocks(self, area: Area) -> Bool {
  not @is_open and (@gate().overlaps(area) or @backstop().overlaps(area))
}

// The cells that money is in when it lies on the plate.
pub fn Switch.plate(self) -> Area {
  Area { column: @gate_column + plate_distance, row: @side.nearest_row, width: plate_width }
}

pub fn Switch.backstop(self) -> Area {
  Area { column: @plate().right(), row: 0, height: space.rows }
}

pub fn Switch.belt(self) -> Area {
  start = @gate_column - @belt_lead
  Area { column: start, row: @side.nearest_row, width: @plate().column - start }
}

// Whether the gate is shut, and this is one of its belt's columns.
pub spec fn shut_with_belt_at(switch: Switch, column: Int) -> Bool {
  not switch.is_open and -switch.belt_lead <= column - switch.gate_column < plate_distance
}

pub fn Switch.is_shut_with_belt_at(self, column: Int) -> Bool {
  claim result == shut_with_belt_at(self, column)

  not @is_open and @belt().column <= column < @belt().right()
}

// Whether the gate is shut, and the piece is in the columns of its belt or its plate, at any
// height.
pub spec fn shut_with_piece_in_columns(switch: Switch, piece: Loose) -> Bool {
  offset = piece.body.x.floor_div(space.cell) - switch.gate_column
  not switch.is_open and -switch.belt_lead <= offset < plate_distance + plate_width
}

pub fn Switch.is_shut_with_piece_in_columns(self, piece: Loose) -> Bool {
  claim result == shut_with_piece_in_columns(self, piece)

  not @is_open and @belt().column <= piece.body.column() < @plate().right()
}

// Whether the gate is shut, and a child of three cells each way has their middle column on its
// belt.
pub spec fn stands_on_belt(switch: Switch, child: Body, gravity: Side) -> Bool {
  middle = child.x.floor_div(space.cell) + 1
  not switch.is_open
    and child.is_grounded
    and gravity == switch.side
    and child.y.floor_div(space.cell) == (if gravity is :floor { space.rows - 3 } else { 0 })
    and switch.gate_column - switch.belt_lead <= middle < switch.gate_column + plate_distance
}

// The weight on the plate, as the rule words it. It counts the pieces that have come to rest in
// the plate's cells, and the robot if it's there, and only while gravity presses them against it.
pub spec fn weight_on(switch: Switch, loose: [Loose], walker: Robot?, gravity: Side) -> Int {
  if gravity != switch.side { return 0 }
  loose.sum(piece => if lies_on(switch, piece) { piece.kind.grams } else { 0 })
    + if walker is some(standing) and stands_on(switch, standing) { 20 } else { 0 }
}

spec fn stands_on(switch: Switch, walker: Robot) -> Bool {
  left = (switch.gate_column + plate_distance) * space.cell
  left <= walker.x < left + plate_width * space.cell
    and walker.plate.row == if switch.side is :floor { space.rows - 1 } else { 0 }
}

spec fn lies_on(switch: Switch, piece: Loose) -> Bool {
  left = (switch.gate_column + plate_distance) * space.cell
  top = if switch.side is :floor { (space.rows - 1) * space.cell } else { 0 }
  piece.body.is_grounded
    and left <= piece.body.x < left + plate_width * space.cell
    and top <= piece.body.y < top + space.cell
}

pub spec fn is_beyond_plate(switch: Switch, piece: Loose) -> Bool {
  piece.body.x >= (switch.gate_column + plate_distance + plate_width) * space.cell
}

pub fn Switch.load(self, loose: [Loose], walker: Robot?, gravity: Side) -> Int {
  claim result == weight_on(self, loose, walker, gravity)

  if gravity != @side { return 0 }
  plate = @plate()
  var grams = 0
  for piece in loose {
    if piece.body.rests_in(plate) { grams += piece.kind.grams }
  }

  if walker is some(standing) and standing.area().overlaps(plate) { grams += robot.grams }
  grams
}

// Whether `after` is `before`, opened if and only if enough weight lies on it.
pub spec fn obeys_weight(
  before: Switch,
  after: Switch,
  loose: [Loose],
  walker: Robot?,
  gravity: Side,
) -> Bool {
  after.is_open
      == (before.is_open or weight_on(before, loose, walker, gravity) >= before.grams_needed)
    and after.gate_column == before.gate_column
    and after.side == before.side
    and after.grams_needed == before.grams_needed
}

pub fn Switch.weigh(edit self, loose: [Loose], walker: Robot?, gravity: Side) {
  claim obeys_weight(old self, self, loose, walker, gravity)

  // A switch that asks for any weight at all can't open while all the money is in the air, unless
  // the robot is out.
  claim if @grams_needed > 0 and walker is none and loose.all(piece => not piece.body.is_grounded) {
    @is_open == old @is_open
  }

  if @load(loose, walker, gravity) >= @grams_needed { @is_open = true }
}
