import extra/tui { Style }
import ./bot
import ./weeks { Week }

const warning = "The shutter is right behind you!"

// The style that `text` is drawn in, or none if it isn't shown.
fn style_of(text: Str, current: Trip) -> Style? {
  var frame = paint.blank(paint.columns, 4)
  draw(edit frame, 0, current)
  frame.runs()[3].first_where(run => run.text.contains(text))?.style
}

test "the shutter's warning is red at the first cabinet" {
  var current = Trip.new(Week.first.arcade(), weeks.pocket_money)
  while current.ending() is none and style_of(warning, current) is none { current.tick() }
  expect current.child.body.area().right() == 70 and style_of(warning, current) == ink(paint.red)
}

test "a hint is red if it warns of the shutter, and calm otherwise" (week: Week, seed: u64) {
  set_time_limit(120s)
  var moments = bot.wild_and_abandoned_trip(week, seed)
  moments.dedup_by(current => hints.hint(current))
  for current in moments {
    hint = hints.hint(current) else continue
    color = if hint.text.starts_with(warning) { paint.red } else { paint.cyan }
    expect style_of(hint.text, current) == ink(color)
  }
}
