import ./child as child_rules

fn Trip.wait(edit self, ticks: Int) {
  for _ in 0..ticks { @tick() }
}

test "the child falls to the ceiling, and back to the floor" {
  var trip = Trip.new()
  trip.flip()
  trip.wait(30)
  expect trip.child.body.row() == 0 and trip.child.body.is_grounded
  trip.flip()
  trip.wait(30)
  expect trip.child.body.area().bottom() == space.rows and trip.child.body.is_grounded
}

test "a flip leaves the child upside down for one somersault" {
  var trip = Trip.new()
  trip.flip()
  trip.wait(child_rules.somersault_ticks - 1)
  expect not trip.child.is_upright()
  trip.tick()
  expect trip.child.is_upright()
}

test "a stride lasts half a second, and then the child walks on" {
  var trip = Trip.new()
  (stride, distance) = each((Stride.back, -600), (Stride.swoop, 800))
  start = trip.child.body.x
  trip.steer(stride)
  trip.wait(11)
  expect trip.child.body.x == start + distance + 35
}
