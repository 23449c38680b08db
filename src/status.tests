import extra/tui { Style }
import ./weeks { Week }

const warning = "The shutter is right behind you!"

// The style that `text` is drawn in, or none if it isn't shown.
fn style_of(text: Str, current: Trip) -> Style? {
  var frame = paint.blank(paint.columns, 4)
  draw(edit frame, 0, current)
  frame.runs()[3].first_where(run => run.text.contains(text))?.style
}

test "the shutter's warning is red at the first cabinet" {
  var current = Trip.new(Week.first.arcade(), weeks.pocket_money)
  while current.ending() is none and style_of(warning, current) is none { current.tick() }
  expect current.child.body.area().right() == 70 and style_of(warning, current) == ink(paint.red)
}
