// The briefing as CSV.
import csv
import ./allocation { allocate }
import ./census { Census, ChamberSize }
import ./margin { margin }
import ./method { Method }
import ./present { net_gain }
import ./wording

const header: List<Text> = [
  "region", "population", "present", "seats", "tied", "change", "short", "spare",
]

// Returns none if the size is impossible.
pub fn briefing_csv(census: Census, method: Method, size: ChamberSize) -> Text? {
  made = try allocate(census, method, size)
  var out = csv.Writer.for_programs(',', line_ending: :lf)
  out.write_row(header)
  for index, region in census.regions {
    share = made.shares[index]
    (short, spare) = wording.margin(margin(census, made, size, index), people => "{people}")
    out.write_row([
      region.name,
      "{region.population}",
      region.present.map(seats => "{seats}") else "",
      "{share.seats}",
      if share.is_tied { "yes" } else { "no" },
      net_gain(region, share).map(seats => "{seats}") else "",
      short,
      spare,
    ])
  }

  out.take_text()
}
