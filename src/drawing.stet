// What the parts of the screen have in common.
import extra/tui { Frame, Style }
import ./change { Change }

pub const plain = Style {}
pub const strong = Style { bold: true }
pub const muted = Style { dim: true }
pub const selected = Style { bold: true, reverse: true }
pub const reversal_style = Style { color: :red, bold: true }
pub const tie_style = Style { color: :magenta, bold: true }
pub const near_miss_style = Style { color: :yellow, bold: true }

pub const tie_mark = "?"
pub const impossible_mark = "x"

pub table change_mark(change: Change) -> Str {
  :gains    => "▲"
  :keeps    => ""
  :may_lose => "▽"
  :loses    => "▼"
}

// Returns the first of `shown` places out of `count`, with `cursor` as near their middle as it can
// be.
pub fn window_start(cursor: Int, count: Int, shown: Int) -> Int {
  claim if 0 <= cursor < count and shown > 0 { 0 <= result <= cursor < result + shown }

  max(min(cursor - shown / 2, count - shown), 0)
}

// Writes text that ends just before column `end`.
pub fn put_right(edit frame: Frame, end: Int, row: Int, text: Str, style: Style) {
  frame.put(end - tui.display_width(text), row, text, style)
}

// Writes text that ends in an ellipsis if it needs more than `width` columns.
pub fn put_within(edit frame: Frame, column: Int, row: Int, width: Int, text: Str, style: Style) {
  if width > 0 { frame.put(column, row, tui.truncate(text, width), style) }
}
