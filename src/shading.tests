table legend_text(measure: Measure) -> Str {
  :percent => "under =25% =10% -3% -1%   +1% +3% #10% #25%  over"
  :seats   => "seats under =1 =½ -¼ -0.1   +0.1 +¼ #½ #1  over"
}

test "the legend has the figures at which the shades are proved to begin" {
  measure = each(Measure.all)
  expect legend(measure, :ansi256).map(run => run.text).join("").starts_with(legend_text(measure))
}

test "the colors run from orange for too few seats to blue for too many" {
  for shade in -4..=4 {
    // These are places in the terminal's cube of six reds, greens and blues.
    :numbered(color) =
      swatch(shade, :ansi256).style.background else panic("it has a numbered color")
    expect text_style(shade, :ansi256).background == :numbered(color)
    if shade != 0 {
      expect ((color - 16) % 6 - Int(color - 16) / 36).sign() == shade.sign()
    }
  }
}

test "with 16 colors, they run from red to blue, and text on the blue is white" {
  styles = List.filled_by(9, i => text_style(i - 4, :ansi16))
  (red, yellow, white, cyan, blue, black) = (u8(9), u8(11), u8(15), u8(14), u8(12), u8(16))
  expect styles.map(style => style.background)
    == [red, red, yellow, yellow, white, cyan, cyan, blue, blue].map(n => tui.Color.numbered(n))
  for i, style in styles {
    expect style.color == :numbered(if i >= 7 { white } else { black })
    expect swatch(i - 4, :ansi16).style.background == style.background
  }
}
