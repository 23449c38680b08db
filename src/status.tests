import extra/tui { Style }
import ./bot
import ./money { Kind }
import ./player { playing, setting_off }
import ./shop { Item }
import ./staging { empty, gate, midway }
import ./weeks { Week }

const warning = "The shutter is right behind you!"

// Returns the four rows: "Next out", the money, the toys and the hint.
fn drawn(current: Trip) -> Frame {
  var frame = paint.blank(paint.columns, 4)
  draw(edit frame, 0, current)
  frame
}

// The style that `text` is drawn in, or none if it isn't shown.
fn style_of(text: Str, current: Trip) -> Style? {
  drawn(current).runs()[3].first_where(run => run.text.contains(text))?.style
}

test "the shutter's warning is red at the first cabinet" {
  var current = bot.start(:first)
  while current.ending() is none and style_of(warning, current) is none { current.tick() }
  expect current.child.body.area().right() == 70 and style_of(warning, current) == ink(paint.red)
}

test "a hint is red if it warns of the shutter, and calm otherwise" (week: Week, seed: u64) {
  set_time_limit(120s)
  var moments = bot.wild_and_abandoned_trip(week, seed)
  moments.dedup_by(current => hints.hint(current))
  for current in moments {
    hint = hints.hint(current) else continue
    color = if hint.text.starts_with(warning) { paint.red } else { paint.cyan }
    expect style_of(hint.text, current) == ink(color)
  }
}

test "the screen says where the money is, and what will spill next" {
  var player = setting_off()
  expect player.screen().contains("Next out © 25¢ 6g   @ 50¢ 11g  $ $1 1g")
  player.press(" ")
  expect player.screen().contains("Next out @ 50¢ 11g")
  expect player.screen().contains("$9.75  +  air $0.25  +  ground $0.00  +  lost $0.00  =  $10.00")
}

test "the screen tells money in the air from money on the ground and money that's lost" {
  var player = playing(Trip.new(empty, [:one_dollar, :half_dollar]))
  player.press(" ")
  player.wait(20)
  expect player.screen().contains("$0.00  +  air $1.00  +  ground $0.50  +  lost $0.00  =  $1.50")
  player.wait(130)
  expect player.screen().contains("$0.50  +  air $0.00  +  ground $0.00  +  lost $1.00  =  $1.50")
}

test "Next out lists 21 pieces, and with any more it ends by saying how many it left out" {
  size = each(1..=120)
  frame = drawn(Trip.new(empty, List.filled(size, Kind.half_dollar)))
  line = frame.text().lines()[0].trim()
  listed = line.count("@")
  expect if size <= 21 {
    listed == size and line.count("more") == 0
  } else {
    listed >= 16 and line.ends_with("@ +{size - listed} more")
  }
}

fn toy_line(current: Trip) -> Text { drawn(current).text().split('\n').get(2)?.trim() else "" }

test "the line under the money shows just the toys that are owned, with their keys and uses" {
  owned: List<Item> = each([], [:gumball, :kite], [:squirt_gun], copy Item.all[..])
  expect toy_line(Trip.new(empty, [], owned)) == match owned.size {
    1 => "Toys  [2] Squirt gun: 2 left"
    8 => "Toys  [1] Yo-yo: 3 left  [2] Squirt gun: 2 left  [3] Tin robot: no limit"
    else => ""
  }
}

test "the toy that's at work is lit, and has a use fewer" {
  (toy, entry) = each(
    (Toy.yo_yo, "[1] Yo-yo: 2 left"),
    (Toy.squirt_gun, "[2] Squirt gun: 1 left"),
    (Toy.robot, "[3] Tin robot: no limit"),
  )

  var current = midway(gate(25))
  current.use_toy(toy)
  lit = drawn(current).runs()[2].filter(run => run.style == bold(paint.night, on: paint.gold))
  expect lit.map(run => run.text) == [entry]
}
