// The styles and drawing helpers that the parts of the screen share. They only use the terminal's
// basic colors, so they suit both light and dark themes.
import extra/tui { Frame, Style }

pub const plain = Style {}
pub const strong = Style { bold: true }
pub const faint = Style { dim: true }
pub const ice = Style { color: :cyan }

pub fn centered(edit frame: Frame, column: Int, row: Int, text: Str, style: Style) {
  frame.put(column - text.char_count() / 2, row, text, style)
}
