// These tests play each week through, as an expert, a beginner and at random.
import ./bot { Key }
import ./money
import ./shop { Item }
import ./trip { Trip }

const beam_width = 300

fn promise(attempt: Trip) -> Int {
  x = attempt.child.body.x
  x
    + 4000 * attempt.arcade.switches.count(switch => switch.is_open)
    - attempt.purse.loose.sum(piece => 200 + max(x - piece.body.x, 0))
}

// The keys so far, and where they've led.
data Route { keys: List<Key>, trip: Trip }

// Searches for keys that bring every cent to the counter, keeping the best few attempts each time.
// They never empty the pockets, so they wouldn't disturb any change at the bottom.
fn perfect_route(week: Week, owned: [Item]) -> List<Key>? {
  var attempts: List<Route> = [Route { keys: [], trip: bot.start(week, owned) }]
  while not attempts.is_empty() {
    var longer = List<Route>()
    for attempt in attempts {
      for key in Key.all {
        var next = attempt.trip
        bot.play(edit next, key)
        keys = attempt.keys + [key]
        if next.ending() == :at_counter and next.purse.tally().in_pockets == 1000 { return keys }
        if next.ending() is none
            and next.purse.lost.is_empty()
            and not next.purse.pockets.is_empty() {
          longer.push(Route { keys, trip: next })
        }
      }
    }

    longer.sort_by_int(attempt => -promise(attempt.trip))
    attempts.clear()
    var seen = Set<(Int, Int, Int, Int)>()
    for attempt in take longer {
      (body, gravity) = (attempt.trip.child.body, attempt.trip.gravity)
      outline = (body.column() / 2, body.row() / 3, gravity.sign, attempt.trip.purse.loose.size)
      if attempts.size < beam_width and not seen.has(outline) {
        seen.add(outline)
        attempts.push(attempt)
      }
    }
  }

  none
}

fn expect_no_cent_need_be_lost(week: Week, owned: [Item]) {
  keys = perfect_route(week, owned) else panic("there's no route")

  // The most change that there can be is $10 from each earlier week.
  for change in 0..=1000 * Int(week) by 5 {
    var attempt = bot.start(week, owned, change)
    for key in keys { bot.play(edit attempt, key) }
    expect attempt.ending() == :at_counter and attempt.purse.tally().in_pockets == change + 1000
  }
}

test "every week can be finished without losing a cent or using a toy, with any change or none" {
  set_time_limit(120s)
  expect_no_cent_need_be_lost(each(Week.all), [])
}

test "with the robot's magnet, every week can still be finished without losing a cent" {
  set_time_limit(120s)
  expect_no_cent_need_be_lost(each(Week.all), [:robot])
}

test "a beginner gets through every week, with some of the money, with the robot or without" {
  moments = bot.beginner_trip(each(Week.all), if each(false, true) { [:robot] } else { [] })
  attempt = moments[moments.size - 1]
  expect attempt.ending() == :at_counter and 0 < attempt.purse.tally().in_pockets < 1000
}

// Checks one moment of a trip against the rules, without asking the arcade what it blocks.
fn expect_rules_hold(attempt: Trip, started_with: [money.Kind]) {
  (layout, purse) = (attempt.arcade, attempt.purse)
  var walls = layout.obstacles.map(obstacle => obstacle.area) + [layout.shop_front()]
  for switch in layout.switches {
    if not switch.is_open {
      walls.push(switch.gate())
      expect attempt.child.body.area().right() <= switch.gate_column
      expect purse.loose.all(piece => piece.body.column() < switch.plate().right())
    }
  }

  for body in purse.loose.map(piece => piece.body) + [attempt.child.body] {
    area = body.area()
    expect 0 <= area.row and area.bottom() <= 15 and area.right() <= layout.counter_column()
    expect not walls.any(wall => wall.overlaps(area))
  }

  pieces = purse.pockets + (purse.loose + purse.lost).map(piece => piece.kind)
  expect pieces.sorted_by(kind => Int(kind)) == started_with.sorted_by(kind => Int(kind))
}

test "in wild play nothing enters a wall, and every piece is somewhere" (week: Week, seed: u64) {
  set_time_limit(120s)
  for attempt in bot.wild_trip(week, seed) { expect_rules_hold(attempt, pocket_money) }
}

test "wild play with change and toys keeps those rules, and the toys run out" (
  week: Week,
  seed: u64,
) {
  set_time_limit(120s)
  moments = bot.wild_trip(week, seed, is_rich: true)
  pockets = money.make_change(bot.rich_change) + pocket_money
  for attempt in moments { expect_rules_hold(attempt, pockets) }

  // A use is over by the end of its last tick.
  expect moments.count(attempt => attempt.toys.is_at_work(:yo_yo)) <= 3 * 39
  expect moments.count(attempt => attempt.toys.is_at_work(:squirt_gun)) <= 2 * 79
}

// The robot doesn't look where it's going.
test "nothing is in the way on any belt or plate" {
  layout = each(Week.all).arcade()
  for switch in layout.switches {
    expect not layout.blocks(switch.belt()) and not layout.blocks(switch.plate())
  }
}
