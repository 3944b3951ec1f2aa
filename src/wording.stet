// Results in words.
import ./allocation { Allocation }
import ./census { Census, ChamberSize }
import ./last_seat { last_seat, runner_up_miss }

pub const all_reserved = "the minimums take every seat"

pub fn impossible(census: Census) -> Text {
  "impossible: the minimums need {census.reserved.with_noun("seat")}"
}

pub fn names(census: Census, regions: [Size]) -> Text {
  regions.map(index => census.regions[index].name).join(", ")
}

// The counts come first, since a long list of names may be cut off.
pub fn tie(census: Census, made: Allocation) -> Text {
  rivals = made.tied_regions()
  "{rivals.size.with_commas()} tie for {made.open.with_noun("seat")}: {names(census, rivals)}"
}

pub fn last_seat_summary(census: Census, made: Allocation, size: ChamberSize) -> Text {
  match last_seat(census, made) {
    :reserved => all_reserved
    :tied(_) => tie(census, made)
    :won(winners, _) => {
      seats = if winners.size == 1 {
        "last seat"
      } else {
        "last {winners.size.with_commas()} seats"
      }

      won = "{seats} to {names(census, winners)}"
      miss = runner_up_miss(census, made, size) else return won
      rival = census.regions[miss.region].name
      people = miss.people else return "{won}; {rival} is next"
      "{won}; {rival} {people.with_noun("person", "people")} short"
    }
  }
}
