// What the parts of the screen have in common.
import extra/tui { Frame, Style }
import ./change { Change }

pub const plain = Style {}
pub const strong = Style { bold: true }
pub const muted = Style { dim: true }
pub const selected = Style { bold: true, reverse: true }
pub const reversal_style = Style { color: :red, bold: true }
pub const tie_style = Style { color: :magenta, bold: true }
pub const near_miss_style = Style { color: :yellow, bold: true }

pub const tie_mark = "?"
pub const impossible_mark = "x"

pub table change_mark(change: Change) -> Str {
  :gains    => "▲"
  :keeps    => ""
  :may_lose => "▽"
  :loses    => "▼"
}

// Returns the first of `shown` places out of `count`, with `cursor` as near their middle as it can
// be.
pub fn window_start(cursor: Int, count: Int, shown: Int) -> Int {
  claim if 0 <= cursor < count and shown > 0 { 0 <= result <= cursor < result + shown }

  max(min(cursor - shown / 2, count - shown), 0)
}

// Writes text, and leaves an ellipsis in the last column if any of it is past the right edge.
// `Frame.put` would leave that out silently, and a row that's cut short can still look whole.
pub fn put_text(edit frame: Frame, column: Int, row: Int, text: Str, style: Style) {
  frame.put(column, row, text, style)
  if column + tui.display_width(text) > frame.columns {
    frame.put(frame.columns - 1, row, "…", style)
  }
}

// Writes text that ends just before column `end`.
pub fn put_right(edit frame: Frame, end: Int, row: Int, text: Str, style: Style) {
  put_text(edit frame, end - tui.display_width(text), row, text, style)
}

// Writes text that ends in an ellipsis if it needs more than `width` columns.
pub fn put_within(edit frame: Frame, column: Int, row: Int, width: Size, text: Str, style: Style) {
  put_text(edit frame, column, row, tui.truncate(text, width), style)
}
