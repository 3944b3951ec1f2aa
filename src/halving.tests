type Most = Int where 0 <= it <= 1000

test "it finds the fewest people that tip the balance, whatever the guesses" (
  most: Most,
  needed: Most,
  guesses: List<Int?>,
) {
  found =
    fewest_that_tip(most, tried => guesses.get(tried % 4) else none, people => people > needed)
  expect found == if needed < most { some(needed + 1) } else { none }
}

test "a guess that's right takes two tries to confirm" {
  var tries = List<Int>()
  found = fewest_that_tip(
    1000,
    _ => 89,
    people => {
      tries.push(people)
      people >= 89
    },
  )

  expect found == 89 and tries == [89, 88]
}
