// Where the user is on the chart, and how they can move. This module draws nothing.
import colors { ColorSupport }
import ./balance { Measure }
import ./census { Census, ChamberSize, max_seats }
import ./method { Method }
import ./region_name
import ./search { Direction, Search }
import ./target { Target }
import ./wording

// A search allocates about this many regions' seats between one look at the keyboard and the next.
const search_batch = 50_000

// Any method but largest remainders.
pub type DivisorMethod = Method where it is not :remainders

pub type Panels = both | remainders_only | divisor_only

// What the keys are for at the moment.
pub type Mode = chart | asking_size | asking_region | details | help

// What the panels show. The chart has the counts or the colors, by its zoom.
pub type View = chart | ledger | briefing

// From the closest view to the widest. `stride` is how many sizes a column stands for.
pub table Zoom | stride: Int {
  ledger       | 1
  counts       | 1
  every_size   | 1
  every_2      | 2
  every_5      | 5
  every_20     | 20
  every_100    | 100
  every_1000   | 1000
  every_20000  | 20_000
}

// `region` is the selected region's place in the census. `notice` says how the last key turned out.
// The briefing covers the chart or the ledger, and leaves `zoom` as it is.
pub data App {
  census: Frozen<Census>,
  size: ChamberSize,
  divisor: DivisorMethod,
  region: Size = 0,
  panels: Panels = :both,
  zoom: Zoom = :every_size,
  is_briefing: Bool = false,
  measure: Measure = :percent,
  palette: ColorSupport = :ansi256,
  search: Search? = none,
  notice: Text = "",
  mode: Mode = :chart,
  typed: Text = "",
}

// Today's size, or if that's not on the axis, the first that could seat every region.
pub fn opening_size(census: Census) -> ChamberSize {
  ChamberSize.of(census.present_size())
    else min(census.regions.sum(region => max(Int(region.minimum), 1)), max_seats)
}

// Largest remainders is compared with `method`, or shown alone if that's what `method` is.
pub fn App.new(take census: Census, size: ChamberSize, method: Method) -> App {
  App {
    census: Frozen.of(census),
    size,
    divisor: if method is :remainders { :sainte_lague } else { method },
    panels: if method is :remainders { :remainders_only } else { :both },
  }
}

// The methods on the screen, from the top.
pub fn App.methods(self) -> List<Method> {
  match @panels {
    :both => [:remainders, @divisor]
    :remainders_only => [:remainders]
    :divisor_only => [@divisor]
  }
}

pub fn App.view(self) -> View {
  if @is_briefing { :briefing } else if @zoom is :ledger { :ledger } else { :chart }
}

// How many sizes a step along the axis covers. The briefing goes one at a time, whatever the zoom.
pub fn App.stride(self) -> Int {
  if @is_briefing { 1 } else { @zoom.stride }
}

// Columns are counted from 0, and each covers the sizes up to a multiple of the stride.
pub fn App.cursor_column(self) -> Int { (@size - 1) / @stride() }

pub fn App.column_count(self) -> Int { max_seats / @stride() }

// The one size that a column shows, which is its last unless the cursor is on another.
pub fn App.size_in_column(self, column: Int) -> ChamberSize {
  if column == @cursor_column() { @size } else { (column + 1) * @stride() }
}

// Stops at the ends of the axis.
pub fn App.scroll(edit self, columns: Int) {
  @size = @size_in_column((@cursor_column() + columns).clamp(0, @column_count() - 1))
}

// Stops at the closest view and the widest. The briefing doesn't zoom.
pub fn App.zoom_out(edit self, levels: Int) {
  if @is_briefing { return }
  @zoom = Zoom.all[(Int(@zoom) + levels).clamp(0, Zoom.all.size - 1)]
}

// The briefing has no colors to change.
pub fn App.next_measure(edit self) {
  if @is_briefing { return }
  @measure = if @measure is :percent { :seats } else { :percent }
}

// The rows are sizes in the ledger, and regions everywhere else. Stops at their ends.
pub fn App.move_down(edit self, rows: Int) {
  if @view() is :ledger { return @scroll(rows) }
  @region = (@region + rows).clamp(0, @census.regions.size - 1)
}

// Shows the new method, even if its panel was hidden.
pub fn App.next_divisor(edit self) {
  divisors = Method.all.filter(method => method is not :remainders)
  at = divisors.find(@divisor) else panic("it's one of them")
  @divisor = divisors[(at + 1) % divisors.size]
  if @panels is :remainders_only { @panels = :both }
}

pub fn App.next_panels(edit self) {
  @panels = match @panels {
    :both => :remainders_only
    :remainders_only => :divisor_only
    :divisor_only => :both
  }
}

// Begins a search of the methods on the screen. If the answer is close, this goes there at once.
pub fn App.jump(edit self, target: Target, direction: Direction) {
  claim @census == old @census and @panels == old @panels and @divisor == old @divisor
  claim @is_jumping(old @size, target, direction)

  @search = none
  if target is :turns_safe(_) and not @census.has_present_seats() {
    @notice = "There are no present seats to compare with. They go in a column named present."
    return
  }

  methods = @methods().filter(method => target.can_happen_under(method))
  if methods.is_empty() {
    @notice = "{@divisor.title} never takes a seat away. Press v for largest remainders."
    return
  }

  @search = Search { target, methods, direction, reached: @size }
  @continue_search()
}

pub fn App.continue_search(edit self) {
  claim @census == old @census and @panels == old @panels and @divisor == old @divisor
  claim if old @search is some(begun)
      and (old self).is_jumping(old @size, begun.target, begun.direction) {
    @is_jumping(old @size, begun.target, begun.direction)
  }

  // It always gets further, so a jump ends.
  claim if @search is some(now) {
    old @search is some(begun) and (now.reached - begun.reached) * begun.direction.step > 0
  }

  var search = @search.take() else return
  search.leap(@census)
  match search.advance(@census, search_batch.ceil_div(@census.regions.size)) {
    :still_looking => @search = search
    :no_more => @notice = wording.nothing_found(@census, search)
    :found(method, region) => {
      (@size, @region) = (search.reached, region)
      @notice = wording.finding(@census, search, method, region)

      // A view that skips sizes wouldn't show what was found.
      if @stride() > 1 { @zoom = :every_size }
    }
  }
}

// A jump from `from` has passed nothing under any method on the screen. Either it's still looking,
// or there's nothing to find, or the cursor is on what it found.
pub spec fn App.is_jumping(self, from: ChamberSize, target: Target, direction: Direction) -> Bool {
  if @search is some(search) {
    return @size == from
      and search.target == target
      and search.direction == direction
      and search.methods == @methods().filter(method => target.can_happen_under(method))
      and @has_none_within(target, from, direction, (search.reached - from) * direction.step)
  }

  if @size == from { return @has_none_within(target, from, direction, max_seats) }
  @has_none_within(target, from, direction, (@size - from) * direction.step - 1)
    and any method in @methods() { target.find(@census, method, @size) == some(@region) }
}

pub spec fn App.has_none_within(
  self,
  target: Target,
  from: Int,
  direction: Direction,
  steps: Int,
) -> Bool {
  steps >= 0 and every size: ChamberSize {
    if 1 <= (size - from) * direction.step <= steps {
      every method in @methods() { target.find(@census, method, size) is none }
    }
  }
}

// A new key drops the search, so that it can't move the cursor after the user has moved on.
pub fn App.begin_key(edit self) {
  @search = none
  @notice.clear()
}

pub fn App.enter(edit self, mode: Mode) {
  @mode = mode
  @typed.clear()
}

pub fn App.go_to_typed_size(edit self) {
  if @typed.trim().parse_digits(10) is some(number) and ChamberSize.of(number) is some(size) {
    @size = size
  } else {
    @notice = "A size is a number from 1 to {max_seats}."
  }
}

// A whole name comes first, then the start of one, then any part. So "virginia" can find Virginia,
// even if West Virginia is above it.
pub fn App.select_typed_region(edit self) {
  wanted = region_name.key(@typed)
  if wanted.is_empty() { return }
  names = @census.regions.map(region => region_name.key(region.name))
  found = names.find(wanted)
    else names.find_where(name => name.starts_with(wanted))
    else names.find_where(name => name.contains(wanted))
  if found is some(region) { @region = region } else { @notice = "No region is called {@typed}." }
}
