// The colors for overrepresentation, and their legend.
import extra/tui { Run, Style }
import ./balance { Measure, Shade }
import ./drawing { change_mark, impossible_mark, muted, reversal_style, tie_mark }

// Orange to blue, which colorblind readers can tell apart too.
const colors: [u8; 9] = [166, 208, 215, 223, 254, 153, 117, 75, 33]
const glyphs = ["=", "=", "-", "-", " ", "+", "+", "#", "#"]
const ink: u8 = 16

pub const tie_cell = Style { color: :numbered(ink), background: :numbered(177) }

// For text that's to be read against the shade.
pub fn text_style(shade: Shade) -> Style {
  Style { color: :numbered(ink), background: :numbered(colors[shade + 4]) }
}

// The glyph is the color of its background, so it only shows on a terminal that has no colors.
pub fn swatch(shade: Shade) -> Run {
  color = tui.Color.numbered(colors[shade + 4])
  Run { text: glyphs[shade + 4], style: Style { color, background: color } }
}

table step_labels(measure: Measure) -> [Str; 4] {
  :percent => ["1%", "3%", "10%", "25%"]
  :seats   => ["0.1", "¼", "½", "1"]
}

pub fn legend(measure: Measure) -> List<Run> {
  var runs: List<Run> = [Run { text: if measure is :seats { "seats under " } else { "under " } }]
  for shade in -4..=4 {
    label = if shade == 0 { "" } else { step_labels(measure)[shade.abs() - 1] }
    runs.push(swatch(shade))
    runs.push(Run { text: "{label} ", style: text_style(shade) })
  }

  runs + [
    Run { text: " over  " },
    Run { text: change_mark(:loses), style: reversal_style },
    Run { text: " loss " },
    Run { text: tie_mark, style: tie_cell },
    Run { text: " tie " },
    Run { text: impossible_mark, style: muted },
    Run { text: " impossible" },
  ]
}
