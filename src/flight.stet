// How loose money flies, falls and rolls.
import ./arcade { Arcade }
import ./money { Kind, Loose }
import ./space { Body, Side }
import ./switches
import ./walls

const rolling_friction = 5
const paper_drag = 4

// The backward drift that a bill settles into, which it sways around.
const paper_drift = -8
const paper_sway: [Int; 4] = [16, 0, -16, 0]

// Returns a piece as it leaves the pockets. A coin shoots out in front and a bill is blown out
// behind, each fast enough to be out of reach by the time that a walking child is upright.
pub fn launch(kind: Kind, child: Body) -> Body {
  Body {
    x: if kind.is_paper() { child.x } else { child.x + (child.width - 1) * space.cell },
    y: child.y + space.cell,
    x_speed: (child.x_speed + kind.toss).clamp(-space.cell, space.cell),
    y_speed: child.y_speed,
  }
}

// Returns where a piece is after the tick with this number. The yo-yo pulls whatever is to the left
// of the column `reeled_to`.
pub fn step(
  piece: Loose,
  gravity: Side,
  layout: Arcade,
  tick: Size,
  reeled_to: Int? = none,
) -> Body {
  proved require piece.body.is_within_speed_limit()
  claim result.is_within_speed_limit()
  claim if walls.has_room(layout, piece.body) { walls.is_clear_step(layout, piece.body, result) }
  claim if piece.body.width == 1 and piece.body.height == 1 {
    result.is_grounded == walls.is_resting(layout, result, gravity)
  }

  // A piece that's reeled in goes forward one column, unless there's a wall there.
  claim if reeled_to is some(goal) and piece.body.width == 1 and piece.body.height == 1 {
    (column, row) = (piece.body.x.floor_div(space.cell), piece.body.y.floor_div(space.cell))
    if column < goal {
      result.x
        == piece.body.x + if walls.is_solid(layout, column + 1, row) { 0 } else { space.cell }
    }
  }

  var body = piece.body
  is_reeled = reeled_to is some(column) and body.column() < column
  body.x_speed = if is_reeled { space.cell } else { x_speed(piece, layout, tick) }
  body.pull(gravity, piece.kind.pull, piece.kind.top_speed)
  body.move(gravity, area => layout.blocks(area))
  body
}

fn x_speed(piece: Loose, layout: Arcade, tick: Size) -> Int {
  for switch in layout.switches {
    if piece.body.rests_in(switch.plate()) { return 0 }
    if piece.body.rests_in(switch.belt()) { return switches.belt_speed }
  }

  speed = piece.body.x_speed
  match (piece.kind.is_paper(), piece.body.is_grounded) {
    (true, true) => 0
    (true, false) => approach(speed, paper_drift + paper_sway[tick / 4 % 4], paper_drag)
    (false, true) => approach(speed, 0, rolling_friction)
    (false, false) => speed
  }
}

fn approach(speed: Int, target: Int, change: Size) -> Int {
  if speed < target { min(speed + change, target) } else { max(speed - change, target) }
}
