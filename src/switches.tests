import ./money { Kind }
import ./space { Body }

fn lying(kind: Kind, column: Int = 109, row: Int = 14, is_grounded: Bool = true) -> Loose {
  Loose { kind, body: Body { x: space.middle_of(column), y: space.middle_of(row), is_grounded } }
}

// The plate is on the floor, in columns 109 to 111, and needs 11 grams.
fn opens(loose: [Loose], gravity: Side = :floor) -> Bool {
  var switch = Switch.new(100, :floor, 11)
  switch.weigh(loose, none, gravity)
  switch.is_open
}

test "exactly enough weight opens it, and a gram less doesn't" {
  expect opens([lying(:quarter), lying(:nickel, 111)])
  expect not opens([lying(:nickel), lying(:nickel)])
}

test "what the money is worth doesn't count" {
  expect not opens([lying(:five_dollars), lying(:one_dollar), lying(:quarter)])
}

test "money beside the plate, above it or being lifted off it weighs nothing" {
  expect not opens([lying(:half_dollar, each(108, 112))])
  expect not opens([lying(:half_dollar, row: each(0, 13))])
  expect not opens([lying(:half_dollar, is_grounded: false)])
  expect not opens([lying(:half_dollar)], gravity: :ceiling)
}
