table legend_text(measure: Measure) -> Str {
  :percent => "under =25% =10% -3% -1%   +1% +3% #10% #25%  over"
  :seats   => "seats under =1 =½ -¼ -0.1   +0.1 +¼ #½ #1  over"
}

test "the legend has the figures at which the shades are proved to begin" {
  measure = each(Measure.all)
  expect legend(measure).map(run => run.text).join("").starts_with(legend_text(measure))
}

test "the colors run from orange for too few seats to blue for too many" {
  for shade in -4..=4 {
    // These are places in the terminal's cube of six reds, greens and blues.
    :numbered(color) = swatch(shade).style.background else panic("it has a numbered color")
    expect text_style(shade).background == :numbered(color)
    if shade != 0 {
      expect ((color - 16) % 6 - Int(color - 16) / 36).sign() == shade.sign()
    }
  }
}
