// The methods. Each says how strongly a region bids for one more seat, and the highest bids win.
import ./census { Population, Seats, max_population, max_seats }
import ./quota { Rate }

pub table Method  | title: Str {
  remainders      | "Largest remainders"
  sainte_lague    | "Sainte-Laguë"
  dhondt          | "D'Hondt"
  huntington_hill | "Huntington-Hill"
  dean            | "Dean"
  adams           | "Adams"
}

const max_numerator: i128 = i128(max_population) * max_population
type Numerator = i128 where -max_numerator <= it <= max_numerator
type Denominator = Int where 0 <= it <= 2 * max_seats * (max_seats + 1)

// An exact fraction. One that divides by zero beats all that don't, and two of those are ranked by
// their numerators.
pub data Bid { numerator: Numerator, denominator: Denominator }
  where denominator > 0 or numerator > 0

pub fn Bid.highest() -> Bid { Bid { numerator: max_numerator, denominator: 0 } }

pub fn Bid.beats(self, other: Bid) -> Bool {
  claim never panics

  if @denominator == 0 and other.denominator == 0 { return @numerator > other.numerator }
  @numerator * other.denominator > other.numerator * @denominator
}

pub fn Bid.is_level_with(self, other: Bid) -> Bool { not @beats(other) and not other.beats(self) }

// Returns the bid of a region that already holds `held` seats. Only largest remainders uses `rate`,
// the chamber's fair rate, which is why only it can take a seat away as the chamber grows.
pub fn Method.bid(self, rate: Rate, population: Population, held: Seats) -> Bid {
  claim never panics

  people = i128(population)
  match self {
    // What's left of the quota, scaled by `rate.people`.
    :remainders => Bid { numerator: people * rate.seats - held * rate.people, denominator: 1 }
    :sainte_lague => Bid { numerator: people, denominator: 2 * held + 1 }
    :dhondt => Bid { numerator: people, denominator: held + 1 }
    // The divisor is a square root, so the whole bid is squared.
    :huntington_hill => Bid { numerator: people * people, denominator: held * (held + 1) }
    // The divisor is the harmonic mean of `held` and `held + 1`.
    :dean => Bid { numerator: people * (2 * held + 1), denominator: 2 * held * (held + 1) }
    :adams => Bid { numerator: people, denominator: held }
  }
}

// Returns the bid that's worth exactly one seat at this rate.
pub fn Method.price(self, rate: Rate) -> Bid {
  claim never panics

  people = i128(rate.people)
  match self {
    :remainders => Bid { numerator: people, denominator: 1 }
    :huntington_hill => Bid { numerator: people * people, denominator: rate.seats * rate.seats }
    :sainte_lague => Bid { numerator: people, denominator: 2 * rate.seats }
    :dhondt | :dean | :adams => Bid { numerator: people, denominator: rate.seats }
  }
}

// Bids have one ranking, with no cycles.
pub proof fn bids_are_ranked(a: Bid, b: Bid, c: Bid) {
  claim not (a.beats(b) and b.beats(a))
  claim if a.beats(c) { a.beats(b) or b.beats(c) }
}

// Each seat that a region wins weakens its bid for the next.
pub proof fn bids_fall(
  method: Method,
  rate: Rate,
  population: Population,
  fewer: Seats,
  more: Seats,
) {
  require fewer < more
  claim method.bid(rate, population, fewer).beats(method.bid(rate, population, more))
}

// Having more people never weakens a bid.
pub proof fn people_count(
  method: Method,
  rate: Rate,
  fewer: Population,
  more: Population,
  held: Seats,
) {
  require fewer <= more
  claim not method.bid(rate, fewer, held).beats(method.bid(rate, more, held))
}
