// The colors for overrepresentation, and their legend.
import colors { ColorSupport }
import extra/tui { Run, Style }
import ./balance { Measure, Shade }
import ./drawing { change_mark, impossible_mark, muted, reversal_style, tie_mark }

// Orange to blue, which colorblind readers can tell apart too.
const full_colors: [u8; 9] = [166, 208, 215, 223, 254, 153, 117, 75, 33]

// Rounding those to 16 colors would put them out of order. These are red, yellow, white, cyan and
// blue, paired as the glyphs are, since some terminals show a bright background as the plain one.
const basic_colors: [u8; 9] = [9, 9, 11, 11, 15, 14, 14, 12, 12]
const glyphs = ["=", "=", "-", "-", " ", "+", "+", "#", "#"]
const ink: u8 = 16

// The basic blue can be too dark for black text.
const basic_blue = tui.Color.numbered(12)
const light_ink: u8 = 15

pub const tie_cell = Style { color: :numbered(ink), background: :numbered(177) }

fn color_of(shade: Shade, palette: ColorSupport) -> tui.Color {
  :numbered(if palette is :ansi16 { basic_colors[shade + 4] } else { full_colors[shade + 4] })
}

// For text that's to be read against the shade.
pub fn text_style(shade: Shade, palette: ColorSupport) -> Style {
  background = color_of(shade, palette)
  Style { color: :numbered(if background == basic_blue { light_ink } else { ink }), background }
}

// The glyph is the color of its background, so it only shows on a terminal that has no colors.
pub fn swatch(shade: Shade, palette: ColorSupport) -> Run {
  color = color_of(shade, palette)
  Run { text: glyphs[shade + 4], style: Style { color, background: color } }
}

table step_labels(measure: Measure) -> [Str; 4] {
  :percent => ["1%", "3%", "10%", "25%"]
  :seats   => ["0.1", "¼", "½", "1"]
}

pub fn legend(measure: Measure, palette: ColorSupport) -> List<Run> {
  var runs: List<Run> = [Run { text: if measure is :seats { "seats under " } else { "under " } }]
  for shade in -4..=4 {
    label = if shade == 0 { "" } else { step_labels(measure)[shade.abs() - 1] }
    runs.push(swatch(shade, palette))
    runs.push(Run { text: "{label} ", style: text_style(shade, palette) })
  }

  runs + [
    Run { text: " over  " },
    Run { text: change_mark(:loses), style: reversal_style },
    Run { text: " loss " },
    Run { text: tie_mark, style: tie_cell },
    Run { text: " tie " },
    Run { text: impossible_mark, style: muted },
    Run { text: " impossible" },
  ]
}
