// These tests check that things are drawn where the rules have them.
import extra/tui { Style }
import ./arcade { Arcade }
import ./bot
import ./staging { empty, gate, lay_down, midway, wait }
import ./weeks { Week }

data Cell { glyph: Char, style: Style }

// A drawn scene. `left` is the arcade's column at its left edge.
type Picture { cells: List<List<Cell>>, left: Int }

// The left edge is worked out from where the shutter is drawn, and not by the scene's own sum.
fn Picture.new(trip: Trip) -> Picture {
  cells = draw(trip, none).runs().map(runs => {
    runs.flat_map(run => run.text.char_list().map(glyph => Cell { glyph, style: run.style }))
  })

  shutter = Cell {
    glyph: '▓',
    style: ink(if trip.toys.is_at_work(:squirt_gun) { paint.cyan } else { paint.red }),
  }

  shutter_at = cells[1].find(shutter) else panic("the shutter isn't in view")
  Picture { cells, left: trip.shutter_column() - shutter_at }
}

fn Picture.at(self, column: Int, row: Int) -> Cell { @cells[row + 1][column - @left] }

fn Picture.text(self, column: Int, row: Int, width: Int) -> Text {
  @cells[row + 1][column - @left..][..width].map(cell => "{cell.glyph}").join("")
}

// A beginner's trip once a second, and as it ends at the counter.
fn each_second(week: Week) -> List<Trip> {
  moments = bot.beginner_trip(week)
  moments.filter(trip => trip.ticks % 20 == 0) + moments.last_items(1)
}

test "loose money is drawn in the cell that it's in" {
  var pieces_seen = 0
  for trip in each_second(each(Week.all)) {
    picture = Picture(trip)
    for at, piece in trip.purse.loose {
      area = piece.body.area()
      is_covered = trip.purse.loose[at + 1..].any(later => later.body.area() == area)
      if is_covered or area.column >= picture.left + 80 { continue }

      cell = picture.at(area.column, area.row)
      is_fluttering = cell.glyph == '~' and piece.kind.is_paper() and not piece.body.is_grounded
      expect is_fluttering or "{cell.glyph}" == paint.money_glyph(piece.kind)
      expect cell.style == paint.money_style(piece.kind)
      pieces_seen += 1
    }
  }

  expect pieces_seen > 20
}

test "the child is always in view, and drawn in the right cells" {
  for trip in each_second(each(Week.all)) {
    middle = Area { column: trip.child.body.column() + 1, row: trip.child.body.row() + 1 }
    if trip.purse.loose.any(piece => piece.body.area() == middle) { continue }

    cell = Picture(trip).at(middle.column, middle.row)
    expect cell.glyph is '█' | '-'
    expect cell.style == bold(if trip.child.is_upright() { paint.cyan } else { paint.pink })
  }
}

// Far lights, an open gate and a swoop's trail are all thin air.
fn Cell.looks_empty(self) -> Bool {
  @glyph is ' ' | '.' | ':' | '≡' and @style.background == :numbered(paint.night)
}

// The cells that show the child, money or the label that sticks out of a shut gate.
fn foreground(trip: Trip) -> List<Area> {
  labels = trip.arcade.switches
    .filter(switch => not switch.is_open)
    .map(switch => Area { column: switch.gate_column - 1, row: 7, width: 5 })
  labels + trip.purse.loose.map(piece => piece.body.area()) + [trip.child.body.area()]
}

test "between the shutter and the counter, a cell looks empty just if nothing blocks it" {
  for trip in each_second(each(Week.all)) {
    (picture, covered) = (Picture(trip), foreground(trip))
    for column in trip.shutter_column() + 1..min(picture.left + 80, trip.arcade.counter_column()) {
      for row in 0..space.rows {
        spot = Area { column, row }
        if picture.at(column, row).looks_empty() == trip.arcade.blocks(spot) {
          expect covered.any(area => area.overlaps(spot))
        }
      }
    }
  }
}

test "a switch shows its belt and its plate, the weight so far, and then that it's open" {
  (side, row) = each((space.Side.floor, 15), (space.Side.ceiling, -1))
  (grams, reading) = each((12, "███ 11/12g"), (11, "███ OPEN "))
  layout = Arcade { switches: [Switch(55, side, grams)], shop_column: 200 }
  var trip = Trip.new(layout, [:half_dollar])
  trip.flip()
  if side is :floor { trip.flip() }
  wait(edit trip, 50)

  picture = Picture(trip)
  expect picture.text(30, row, 34) == "═" + ">  ".repeat(11)
  expect picture.text(64, row, reading.char_count()) == reading
}

test "a shut switch's backstop is a thin gray line from floor to ceiling, just after its plate" {
  layout = Arcade { switches: [Switch(55, each(space.Side.all), 6)], shop_column: 200 }
  picture = Picture(Trip.new(layout, []))
  for row in 0..space.rows {
    expect picture.at(67, row) == Cell { glyph: '│', style: ink(paint.gray) }
    expect picture.at(66, row).looks_empty() and picture.at(68, row).looks_empty()
  }
}

test "a coin against the backstop weighs nothing until it lands, and then the backstop goes" {
  var trip =
    Trip.new(Arcade { switches: [Switch(50, :floor, 6)], shop_column: 200 }, [:half_dollar])
  trip.flip()
  trip.flip()
  while trip.purse.loose[0].body.column() < 54 { trip.tick() }
  trip.flip()
  wait(edit trip, 30)
  expect trip.purse.loose[0].body.is_grounded and Picture(trip).text(61, 0, 2) == "@│"

  trip.flip()
  while trip.purse.loose[0].body.row() < 14 {
    expect not trip.arcade.switches[0].is_open and Picture(trip).text(59, 15, 8) == "███ 0/6g"
    trip.tick()
  }

  expect trip.arcade.switches[0].is_open and trip.purse.loose[0].body.column() == 61
  expect not draw(trip, none).text().contains("│")
  while trip.ending() is none { trip.tick() }
  expect trip.ending() == :at_counter and trip.purse.pockets == [:half_dollar]
}

test "the counter is drawn where the trip ends" {
  trip = each_second(each(Week.all)).last() else panic("a trip has a last moment")
  expect Picture(trip).text(trip.child.body.area().right(), 14, 10) == "█".repeat(10)
}

test "the surface that gravity pulls toward is lit, and the arrows point at it" {
  var trip = Trip.new(empty, [])
  expect Picture(trip).at(8, 15) == Cell { glyph: 'v', style: ink(paint.cyan) }
  expect Picture(trip).at(8, -1) == Cell { glyph: 'v', style: ink(paint.shadow) }
  trip.flip()
  expect Picture(trip).at(8, 15) == Cell { glyph: '^', style: ink(paint.shadow) }
  expect Picture(trip).at(8, -1) == Cell { glyph: '^', style: ink(paint.cyan) }
}

test "the yo-yo shows behind the child for as long as it's at work, even with nothing to pull" {
  var trip = midway(gate(25))
  trip.use_toy(:yo_yo)
  for ticks in 0..45 {
    expect Picture(trip).text(139, 13, 8).contains("Ø") == (ticks < 40)
    trip.tick()
  }
}

test "water flies at the shutter, and it sparks, for as long as it's shorted out" {
  var trip = midway(gate(25))
  trip.use_toy(:squirt_gun)
  for ticks in 0..85 {
    picture = Picture(trip)
    has_sparks = picture.cells.any(row => row[0].glyph == '*')
    expect has_sparks == (ticks < 80) and picture.text(140, 12, 3).contains("°") == (ticks < 80)
    trip.tick()
  }
}

test "the robot is drawn where it is, even in the slot, and shows over a coin on the plate" {
  var trip = midway(gate(25), [:dime])
  trip.use_toy(:robot)
  for _ in 0..15 {
    trip.tick()
    column = trip.toys.robot?.area().column else panic("the robot isn't out")
    if column >= 150 {
      expect Picture(trip).text(column, 14, 1) == "Π"
      expect Picture(trip).text(column, 13, 1) == if column < 152 { "╬" } else { "Ö" }
    }
  }

  lay_down(edit trip, 159)
  expect Picture(trip).text(159, 13, 1) == "Ö" and Picture(trip).text(159, 14, 1) == "•"
}
