// Where the user is on the chart, and how they can move. This module knows nothing about the
// screen.
import ./census { Census, ChamberSize, max_seats }
import ./method { Method }

// Any method but largest remainders.
pub type DivisorMethod = Method where it is not :remainders

pub type Panels = both | remainders_only | divisor_only

// `region` is the selected region's place in the census.
pub data App {
  census: Frozen<Census>,
  size: ChamberSize,
  divisor: DivisorMethod,
  region: Size = 0,
  panels: Panels = :both,
}

// If no size is given, the chart opens at the first that could seat every region.
pub fn App.new(take census: Census, size: ChamberSize?, divisor: DivisorMethod) -> App {
  first = min(census.regions.sum(region => max(Int(region.minimum), 1)), max_seats)
  App { census: Frozen.of(census), size: size else first, divisor }
}

// The methods on the screen, from the top.
pub fn App.methods(self) -> List<Method> {
  match @panels {
    :both => [:remainders, @divisor]
    :remainders_only => [:remainders]
    :divisor_only => [@divisor]
  }
}

// Stops at the ends of the axis.
pub fn App.scroll(edit self, steps: Int) { @size = (@size + steps).clamp(1, max_seats) }

// Stops at the ends of the list.
pub fn App.move_selection(edit self, rows: Int) {
  @region = (@region + rows).clamp(0, @census.regions.size - 1)
}

// Shows the new method, even if its panel was hidden.
pub fn App.next_divisor(edit self) {
  divisors = Method.all.filter(method => method is not :remainders)
  at = divisors.find(@divisor) else panic("it's one of them")
  @divisor = divisors[(at + 1) % divisors.size]
  if @panels is :remainders_only { @panels = :both }
}

pub fn App.next_panels(edit self) {
  @panels = match @panels {
    :both => :remainders_only
    :remainders_only => :divisor_only
    :divisor_only => :both
  }
}
