// The regions' names down the left of the chart and the briefing. If they don't all fit, the list
// scrolls to the selected one, and a label above it says which are shown.
import extra/tui { Frame }
import ./app { App }
import ./drawing { muted, plain, put_within, selected, window_start }

// The regions from `first` up to `end` are on the screen, beginning at row `top`.
pub data RegionList { top: Int, first: Int, end: Int }

// Fills the frame's rows from `top` down.
pub fn RegionList.new(app: App, frame: Frame, top: Int) -> RegionList {
  count = app.census.regions.size
  shown = (frame.rows - top).clamp(0, count)
  first = window_start(app.region, count, shown)
  RegionList { top, first, end: first + shown }
}

pub fn RegionList.row_of(self, region: Int) -> Int { @top + region - @first }

// The label goes in the row above the names.
pub fn RegionList.draw(self, edit frame: Frame, app: App, name_width: Int, label_width: Int) {
  regions = app.census.regions
  if @end - @first < regions.size {
    put_within(edit frame, 0, @top - 1, label_width, label(@first + 1, @end, regions.size), muted)
  }

  for region in @first..@end {
    style = if region == app.region { selected } else { plain }
    put_within(edit frame, 0, @row_of(region), name_width, regions[region].name, style)
  }
}

fn label(first: Int, last: Int, count: Int) -> Text { "{first}-{last} of {count}" }

pub fn longest_name(app: App) -> Int {
  app.census.regions.map(region => tui.display_width(region.name)).max() else 0
}

// The width of the label at the end of the list, where all three of its numbers are longest.
pub fn longest_label(app: App) -> Int {
  count = app.census.regions.size
  label(count, count, count).size
}
