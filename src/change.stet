// What happens to a region when the chamber grows by one seat.
import ./allocation { Allocation, Share, allocate }
import ./census { Census, ChamberSize }

// `may_lose` is a loss that depends on how a tie is settled, at either size.
pub type Change = gains | keeps | may_lose | loses

pub fn change(before: Share, after: Share) -> Change {
  // A loss is only called certain if no way of settling the ties avoids it.
  claim (result is :loses) == (after.at_most() < before.seats)
  claim result.is_reversal() == (after.seats < before.seats or after.at_most() < before.at_most())
  claim (result is :gains) == (after.seats > before.seats)

  if after.at_most() < before.seats { return :loses }
  if after.seats < before.seats or after.at_most() < before.at_most() { return :may_lose }
  if after.seats > before.seats { :gains } else { :keeps }
}

pub fn Change.is_reversal(self) -> Bool { self is :loses | :may_lose }

// Returns what one more seat does to each region.
pub fn changes(before: Allocation, after: Allocation) -> List<Change> {
  claim result.size == after.shares.size and before.shares.size >= result.size
  claim every i, step in result { step == change(before.shares[i], after.shares[i]) }

  List.filled_by(after.shares.size, i => change(before.shares[i], after.shares[i]))
}

// Returns none at the first possible size, where there's nothing to compare with.
pub fn changes_at(census: Census, made: Allocation, size: ChamberSize) -> List<Change>? {
  changes(try allocate(census, made.contest.method, size - 1), made)
}

expect change(Share { seats: 2 }, Share { seats: 3 }) == :gains
expect change(Share { seats: 2 }, Share { seats: 1 }) == :loses
expect change(Share { seats: 2 }, Share { seats: 1, is_tied: true }) == :may_lose
expect change(Share { seats: 2, is_tied: true }, Share { seats: 2 }) == :may_lose
expect change(Share { seats: 2, is_tied: true }, Share { seats: 3 }) == :gains
expect change(Share { seats: 2 }, Share { seats: 2, is_tied: true }) == :keeps
expect change(Share { seats: 2, is_tied: true }, Share { seats: 2, is_tied: true }) == :keeps
