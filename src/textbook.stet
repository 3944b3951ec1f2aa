// The methods as a textbook defines them, and the claim that the program's bids agree. The
// definitions mustn't share code with the bids, or one slip would change both.
import ./award { Contest }
import ./census { Region, Seats }
import ./method { Method }
import ./quota { Rate }

spec data Fraction { over: Int, under: Int }

// The divisor for one more seat than `held` is a mean of `held` and `held + 1`. This is its square.
spec fn squared_divisor(method: Method, held: Int) -> Fraction {
  low = held
  high = held + 1
  match method {
    :adams => Fraction { over: low * low, under: 1 }
    :dean => Fraction { over: 4 * low * high * low * high, under: (low + high) * (low + high) }
    :huntington_hill => Fraction { over: low * high, under: 1 }
    :sainte_lague => Fraction { over: (low + high) * (low + high), under: 4 }
    :dhondt => Fraction { over: high * high, under: 1 }
    :remainders => Fraction { over: 1, under: 1 }  // It doesn't divide.
  }
}

// Whether `people` who hold `held` seats have a strictly better claim to another than their rivals.
spec fn has_priority(
  method: Method,
  rate: Rate,
  people: Int,
  held: Int,
  rivals: Int,
  rivals_held: Int,
) -> Bool {
  // More is left of their quota, once the seats that they hold are taken from it.
  if method is :remainders {
    return people * rate.seats - held * rate.people
      > rivals * rate.seats - rivals_held * rate.people
  }

  // Their population over their divisor is larger. If both divisors are 0, it goes by population.
  own = squared_divisor(method, held)
  other = squared_divisor(method, rivals_held)
  if own.over == 0 and other.over == 0 { return people > rivals }
  people * people * own.under * other.over > rivals * rivals * other.under * own.over
}

// Bids are ranked just as the textbook ranks claims to a seat. So whatever is claimed elsewhere of
// the bids is true of the method that they're named for.
pub proof fn bids_follow_textbook(
  contest: Contest,
  a: Region,
  a_held: Seats,
  b: Region,
  b_held: Seats,
) {
  claim contest.bid(a, a_held).beats(contest.bid(b, b_held))
    == has_priority(contest.method, contest.rate, a.population, a_held, b.population, b_held)

  match contest.method {
    :remainders | :huntington_hill => {}
    :sainte_lague =>
      squares_keep_order(a.population * (2 * b_held + 1), b.population * (2 * a_held + 1))
    :dhondt => squares_keep_order(a.population * (b_held + 1), b.population * (a_held + 1))
    :adams => squares_keep_order(a.population * b_held, b.population * a_held)
    :dean => dean_agrees(contest.rate, a.population, a_held, b.population, b_held)
  }
}

proof fn dean_agrees(rate: Rate, a: Int, a_held: Int, b: Int, b_held: Int) {
  require a > 0, a_held >= 0, b > 0, b_held >= 0

  spec own = a * (2 * a_held + 1) * (2 * b_held * (b_held + 1))
  spec other = b * (2 * b_held + 1) * (2 * a_held * (a_held + 1))
  claim has_priority(:dean, rate, a, a_held, b, b_held)
    == if a_held == 0 and b_held == 0 { a > b } else { own > other }

  spec a_divisor = squared_divisor(:dean, a_held)
  spec b_divisor = squared_divisor(:dean, b_held)

  // Only a first seat divides by zero.
  prove (a_divisor.over == 0) == (a_held == 0) and (b_divisor.over == 0) == (b_held == 0)
  square_of_product(a, 2 * a_held + 1, 2 * b_held * (b_held + 1), a_divisor.under, b_divisor.over)
  square_of_product(b, 2 * b_held + 1, 2 * a_held * (a_held + 1), b_divisor.under, a_divisor.over)
  squares_keep_order(own, other)
}

proof fn squares_keep_order(a: Int, b: Int) {
  require a >= 0, b >= 0
  claim (a > b) == (a * a > b * b)
}

proof fn square_of_product(a: Int, b: Int, c: Int, b_squared: Int, c_squared: Int) {
  require b_squared == b * b, c_squared == c * c
  claim (a * b * c) * (a * b * c) == a * a * b_squared * c_squared
}
