// The colors for overrepresentation, and their legend.
import colors { ColorSupport }
import extra/tui { Run, Style }
import ./balance { Measure, Shade }
import ./drawing { change_mark, impossible_mark, muted, reversal_style, tie_mark }

const dark_ink: u8 = 16
const light_ink: u8 = 15

pub const tie_cell = Style { color: :numbered(dark_ink), background: :numbered(177) }

// A shade's color with 256 colors and with 16, the color of text on the latter, and its glyph.
data Paint { full: u8, basic: u8, basic_ink: u8 = dark_ink, glyph: Str }

// The full colors run from orange to blue, which colorblind readers can tell apart too. Rounding
// them to 16 colors would put them out of order. So the basic ones are red, yellow, white, cyan and
// blue, paired as the glyphs are, since some terminals show a bright background as the plain one.
// That blue can be too dark for black text.
table paint_of(shade: Shade) -> Paint {
  -4 => Paint { full: 166, basic: 9, glyph: "=" }
  -3 => Paint { full: 208, basic: 9, glyph: "=" }
  -2 => Paint { full: 215, basic: 11, glyph: "-" }
  -1 => Paint { full: 223, basic: 11, glyph: "-" }
  0  => Paint { full: 254, basic: 15, glyph: " " }
  1  => Paint { full: 153, basic: 14, glyph: "+" }
  2  => Paint { full: 117, basic: 14, glyph: "+" }
  3  => Paint { full: 75, basic: 12, glyph: "#", basic_ink: light_ink }
  4  => Paint { full: 33, basic: 12, glyph: "#", basic_ink: light_ink }
}

// For text that's to be read against the shade.
pub fn text_style(shade: Shade, palette: ColorSupport) -> Style {
  paint = paint_of(shade)
  (ink, color) = if palette is :ansi16 {
    (paint.basic_ink, paint.basic)
  } else {
    (dark_ink, paint.full)
  }

  Style { color: :numbered(ink), background: :numbered(color) }
}

// The glyph is the color of its background, so it only shows on a terminal that has no colors.
pub fn swatch(shade: Shade, palette: ColorSupport) -> Run {
  color = text_style(shade, palette).background
  Run { text: paint_of(shade).glyph, style: Style { color, background: color } }
}

table step_labels(measure: Measure) -> [Str; 4] {
  :percent => ["1%", "3%", "10%", "25%"]
  :seats   => ["0.1", "¼", "½", "1"]
}

pub fn legend(measure: Measure, palette: ColorSupport) -> List<Run> {
  var runs: List<Run> = [Run { text: if measure is :seats { "seats under " } else { "under " } }]
  for shade in -4..=4 {
    label = if shade == 0 { "" } else { step_labels(measure)[shade.abs() - 1] }
    runs.push(swatch(shade, palette))
    runs.push(Run { text: "{label} ", style: text_style(shade, palette) })
  }

  runs + [
    Run { text: " over  " },
    Run { text: change_mark(:loses), style: reversal_style },
    Run { text: " loss " },
    Run { text: tie_mark, style: tie_cell },
    Run { text: " tie " },
    Run { text: impossible_mark, style: muted },
    Run { text: " impossible" },
  ]
}
