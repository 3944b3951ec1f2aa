// Finds the fewest people that tip a balance, by guessing and halving. A guess only saves time.

// A guess is nearly always right by the second. After this many, a search just halves.
const max_guesses = 6

// Returns the fewest people, from 1 to `most`, for which `tips` is true, or none if no number is
// enough. `guess_after` is given the number that was last tried, which is 0 at first. It's asked
// again whenever the tries have ruled its guess out, and returns none if it has no other.
//
// Each caller claims what the answer means, and its proof follows this loop. A claim or an
// invariant here would have to hold for any `tips`, even one whose `proved require` isn't met.
pub fn fewest_that_tip(most: Size, guess_after: fn(Size) -> Int?, tips: fn(Size) -> Bool) -> Size? {
  var too_few = 0, enough = most + 1, tried = 0, guess = 0, guesses = 0

  // The answer is above `too_few`, and no more than `enough`.
  while enough - too_few > 1 {
    if guesses < max_guesses
        and not too_few < guess <= enough
        and guess_after(tried) is some(next) {
      guess = next.clamp(0, most + 1)
      guesses += 1
    }

    tried = next_try(guess, too_few, enough)
    if tips(tried) { enough = tried } else { too_few = tried }
  }

  if enough <= most { enough } else { none }
}

// A guess that's right takes two tries to confirm. After those, each try halves what's left.
pub fn next_try(guess: Size, too_few: Size, enough: Size) -> Size {
  require enough - too_few > 1
  claim never panics
  claim too_few < result < enough

  [guess, guess - 1].first_where(people => too_few < people < enough) else ((too_few + enough) / 2)
}

// More than enough is still enough, and fewer than too few is too few. So one try settles half of
// the range.
pub spec fn agrees(gains: Bool, people: Int, other_gains: Bool, other_people: Int) -> Bool {
  if gains {
    other_people < people or other_gains
  } else {
    other_people > people or not other_gains
  }
}
