// The colors and drawing helpers that every screen shares.
import extra/tui { Frame, Style }
import ./money { Kind }

// Every screen is drawn at this size, in the middle of the terminal.
pub const columns = 80
pub const rows = 24

// These are indexes into a terminal's 256 colors.
pub const night: u8 = 233
pub const shadow: u8 = 238
pub const gray: u8 = 246
pub const white: u8 = 231
pub const gold: u8 = 220
pub const cyan: u8 = 51
pub const red: u8 = 203
pub const green: u8 = 83
pub const pink: u8 = 205

pub fn ink(color: u8, on: u8 = night) -> Style {
  Style { color: :numbered(color), background: :numbered(on) }
}

pub fn bold(color: u8, on: u8 = night) -> Style { Style { ..ink(color, on), bold: true } }

pub fn blank(width: Int, height: Int) -> Frame {
  var frame = Frame.new((width, height))
  for row in 0..height { frame.put(0, row, " ".repeat(frame.columns), ink(white)) }
  frame
}

pub fn centered(edit frame: Frame, row: Int, text: Str, style: Style) {
  frame.put((frame.columns - text.char_count()) / 2, row, text, style)
}

// A heavier coin looks bigger.
pub table money_glyph(kind: Kind) -> Str {
  :dime                        => "•"
  :nickel                      => "o"
  :quarter                     => "©"
  :half_dollar                 => "@"
  :one_dollar or :five_dollars => "$"
}

pub table money_style(kind: Kind) -> Style {
  :dime or :nickel         => bold(229)
  :quarter or :half_dollar => bold(gold)
  :one_dollar              => bold(green)
  :five_dollars            => bold(night, on: green)
}
