// The styles and drawing helpers that the parts of the screen share. They only use the terminal's
// basic colors, so they suit both light and dark themes.
import extra/tui { Frame, Style }

pub const plain = Style {}
pub const strong = Style { bold: true }
pub const faint = Style { dim: true }
pub const ice = Style { color: :cyan }
pub const fuel = Style { color: :yellow }
pub const food = Style { color: :green }
pub const storm = Style { color: :magenta, bold: true }
pub const good = Style { color: :green }
pub const bad = Style { color: :red, bold: true }

pub fn centered(edit frame: Frame, column: Int, row: Int, text: Str, style: Style) {
  frame.put(column - text.char_count() / 2, row, text, style)
}

// Draws these pieces side by side.
pub fn line(edit frame: Frame, column: Int, row: Int, pieces: [(Text, Style)]) {
  var at = column
  for (text, style) in pieces {
    frame.put(at, row, text, style)
    at += text.char_count()
  }
}
