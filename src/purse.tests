import ./space { Area }

fn Purse.spill_at(edit self, column: Int, is_grounded: Bool = false) {
  @spill(_ => Body { x: space.middle_of(column), y: 0, is_grounded })
}

fn Purse.catch_within(edit self, reach: Area) {
  @catch_where(piece => reach.overlaps(piece.body.area()))
}

test "a piece that's caught again is the next to spill" {
  var purse = Purse.new([:dime, :quarter, :one_dollar])
  purse.spill_at(1)
  purse.spill_at(2)
  purse.catch_within(Area { column: 2, row: 0 })
  purse.catch_within(Area { column: 1, row: 0 })
  expect purse.pockets == [:dime, :quarter, :one_dollar]

  purse.spill_at(1)
  purse.spill_at(2)
  purse.catch_within(Area { column: 1, row: 0 })
  purse.catch_within(Area { column: 2, row: 0 })
  for _ in 0..4 { purse.spill_at(1) }
  expect purse.loose.map(piece => piece.kind) == [:quarter, :one_dollar, :dime]
}

test "pieces that are caught together are pocketed in the order that they spilled" {
  var purse = Purse.new([:one_dollar, :nickel, :five_dollars, :half_dollar, :dime])
  for column in each([1, 2, 9, 3], [3, 2, 9, 1], [2, 2, 9, 2]) { purse.spill_at(column) }
  purse.catch_within(Area { column: 1, row: 0, width: 3 })
  expect purse.pockets == [:one_dollar, :dime, :half_dollar, :nickel]
  expect purse.loose.map(piece => piece.kind) == [:five_dollars]
}

test "the tally puts each piece in its own place" {
  var purse = Purse.new([:five_dollars, :dime, :quarter, :nickel])
  purse.spill_at(3)
  purse.spill_at(4, is_grounded: true)
  purse.spill_at(4)
  purse.lose_behind(3)
  expect purse.tally() == Tally { in_pockets: 500, in_air: 10, on_ground: 25, lost: 5 }
}

test "what's lost can't be caught" {
  var purse = Purse.new([:dime])
  purse.spill_at(3)
  purse.lose_behind(3)
  purse.catch_within(Area { column: 3, row: 0 })
  expect purse.pockets.is_empty() and purse.lost.map(piece => piece.kind) == [:dime]
}

test "a piece that was caught is told from its like that are loose or lost, even if it spills again" {
  var purse = Purse.new([:dime, :dime, :dime])
  for column in 1..=3 { purse.spill_at(column) }
  spilled = copy purse.loose
  purse.lose_behind(1)
  purse.catch_within(Area { column: 2, row: 0 })
  purse.spill_at(2)
  expect spilled.map(piece => purse.has_caught(piece)) == [false, true, false]
}
