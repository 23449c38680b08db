// Only this file can reach a child's fields. It's for staging.tests.
pub fn set_row(edit child: Child, row: Int) { child.body.y = space.middle_of(row) }
