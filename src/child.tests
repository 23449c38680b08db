// Returns a child who stands on the floor or the ceiling.
pub fn standing(column: Int, side: Side) -> Child {
  var child = Child.new(column)
  if side is :ceiling { child.body.y = space.middle_of(0) }
  child
}
