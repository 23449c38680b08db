import ./arcade { Arcade }
import ./space { Side }
import ./switches { Switch }
import ./weeks { Week }

fn hint_after(ticks: Int, take current: Trip) -> Hint? {
  for _ in 0..ticks { current.tick() }
  hint(current)
}

test "a shut gate says which side its belt is on, until the shutter is near" {
  (side, expected) = each((Side.floor, Hint.feed_gate), (Side.ceiling, Hint.change_side))
  current = Trip.new(Arcade { switches: [Switch(50, side, 5)], shop_column: 200 }, [])
  expect hint_after(0, current) == expected and hint_after(150, current) == :hurry
}

test "a bill that's fluttering behind is pointed out until it's lost" {
  var current = Trip.new(Arcade { shop_column: 200 }, [:one_dollar])
  expect hint(current) == :first_flip
  current.flip()
  expect hint_after(20, current) == :go_back and hint_after(200, current) is none
}

test "a child who's stopped by a cabinet is told to flip for as long as the shutter is coming" {
  var current = Trip.new(each(Week.all).arcade(), weeks.pocket_money)
  while current.ending() is none {
    advice = hint(current) else panic("there's no hint")
    expect advice.text.contains("Press Space")
    current.tick()
  }
}

test "a child with empty pockets isn't told to spill coins" {
  current = Trip.new(Arcade { switches: [Switch(50, :floor, 5)], shop_column: 200 }, [])
  expect hint(current) != :feed_gate
}
