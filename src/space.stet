// Positions and movement. Columns count to the right, and rows count down from the ceiling.

// How many rows lie between the ceiling and the floor.
pub const rows = 15

// Positions are in hundredths of a cell, and speeds in hundredths of a cell per tick.
pub const cell = 100

// One of the arcade's two surfaces. Gravity is named by the side that it pulls toward.
pub table Side | sign: Int | nearest_row: Int {
  floor        | 1         | rows - 1
  ceiling      | -1        | 0
}

pub fn Side.opposite(self) -> Side {
  if self is :floor { :ceiling } else { :floor }
}

// A rectangle of whole cells.
pub data Area { column: Int, row: Int, width: Int = 1, height: Int = 1 }

pub fn Area.right(self) -> Int { @column + @width }
pub fn Area.bottom(self) -> Int { @row + @height }

pub fn Area.shifted(self, columns: Int, down: Int) -> Area {
  Area { ..self, column: @column + columns, row: @row + down }
}

// Returns the area with this many more cells on every side.
pub fn Area.grown(self, cells: Size) -> Area {
  Area { ..@shifted(-cells, -cells), width: @width + 2 * cells, height: @height + 2 * cells }
}

pub fn Area.overlaps(self, other: Area) -> Bool {
  @column < other.right()
    and other.column < @right()
    and @row < other.bottom()
    and other.row < @bottom()
}

pub spec fn Area.has_cell(self, column: Int, row: Int) -> Bool {
  @column <= column < @column + @width and @row <= row < @row + @height
}

// Something that moves and falls. `x` and `y` lie in its top left cell.
pub data Body {
  x: Int,
  y: Int,
  width: Int = 1,
  height: Int = 1,
  x_speed: Int = 0,
  y_speed: Int = 0,
  is_grounded: Bool = false,
}

pub fn middle_of(column_or_row: Int) -> Int { column_or_row * cell + cell / 2 }

pub fn Body.column(self) -> Int { @x.floor_div(cell) }
pub fn Body.row(self) -> Int { @y.floor_div(cell) }

pub fn Body.area(self) -> Area {
  Area { column: @column(), row: @row(), width: @width, height: @height }
}

// Whether any of the body is in `area`. It's for claims, so that they needn't trust `overlaps`.
pub spec fn Body.meets(self, area: Area) -> Bool {
  area.column - @width < @x.floor_div(cell) < area.column + area.width
    and area.row - @height < @y.floor_div(cell) < area.row + area.height
}

// Whether the body is on the ground, with its top left cell in `area`.
pub fn Body.rests_in(self, area: Area) -> Bool {
  @is_grounded and area.overlaps(Area { column: @column(), row: @row() })
}

// Speeds the body up toward `gravity`, as far as `top_speed`.
pub fn Body.pull(edit self, gravity: Side, acceleration: Int, top_speed: Int) {
  @y_speed = gravity.sign * min(gravity.sign * @y_speed + acceleration, top_speed)
}

pub spec fn Body.is_within_speed_limit(self) -> Bool {
  -cell <= @x_speed <= cell and -cell <= @y_speed <= cell
}

// Moves the body for one tick. It stops along whichever axis is blocked.
pub fn Body.move(edit self, gravity: Side, is_blocked: fn(Area) -> Bool) {
  // Anything faster could jump a thin wall.
  require @x_speed.abs() <= cell, @y_speed.abs() <= cell
  proved require @is_within_speed_limit()

  across = Body { ..self, x: @x + @x_speed }
  if is_blocked(across.area()) { @x_speed = 0 } else { @x = across.x }

  fallen = Body { ..self, y: @y + @y_speed }
  if is_blocked(fallen.area()) { @y_speed = 0 } else { @y = fallen.y }

  @is_grounded = gravity.sign * @y_speed >= 0 and is_blocked(@area().shifted(0, gravity.sign))
  if @is_grounded { (@y, @y_speed) = (middle_of(@row()), 0) }
}

test "areas that only touch don't overlap" {
  area = Area { column: 2, row: 2, width: 3, height: 3 }
  expect area.overlaps(area.shifted(each(-2, 2), each(-2, 2)))
  expect not area.overlaps(area.shifted(each(-3, 3), 0))
  expect not area.overlaps(area.shifted(0, each(-3, 3)))
}

test "a body that's still rising off the ground isn't grounded" {
  var body = Body { x: 0, y: middle_of(0), y_speed: -10 }
  body.move(:floor, area => area.row > 0)
  expect body.row() == 0 and body.y_speed == -10 and not body.is_grounded
}
