import ./staging { empty }

// Spills a piece from a walking child, and returns how long it took to land and where.
fn drop(kind: Kind, gravity: Side) -> (Int, Body) {
  top = if gravity is :floor { 0 } else { space.rows - 3 }
  child = Body { x: space.middle_of(50), y: space.middle_of(top), width: 3, x_speed: 35 }
  var piece = Loose { kind, body: launch(kind, child) }, ticks: Size = 0
  while not piece.body.is_grounded {
    piece.body = step(piece, gravity, empty, ticks)
    ticks += 1
  }

  (ticks, piece.body)
}

test "a heavier piece lands sooner, whichever way gravity pulls" {
  (one, other, gravity) = (each(Kind.all), each(Kind.all), each(Side.all))
  expect drop(one, gravity).1.row() == gravity.nearest_row
  if one.grams > other.grams { expect drop(one, gravity).0 < drop(other, gravity).0 }
}

test "coins fly ahead, and bills flutter down behind where they were spilled" {
  kind = each(Kind.all)
  column = drop(kind, each(Side.all)).1.column()
  expect if kind.is_paper() { column < 51 } else { column > 58 }
}
