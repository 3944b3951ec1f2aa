// Results in words.
import extra/tui
import ./allocation { Allocation, allocate }
import ./census { Census, ChamberSize, Population }
import ./change { changes_at }
import ./last_seat { last_seat }
import ./margin { Margin }
import ./method { Method }
import ./near_miss { NearMiss }
import ./present { net_gain }
import ./search { Search }
import ./shortfall { Shortfall }

pub const all_reserved = "the minimums take every seat"
pub const out_of_reach = "out of reach"
pub const present_kept = "present seats kept"

// Figures with the present seats kept mustn't pass for the ordinary ones, so those words are the
// last to give way if there aren't enough columns.
pub fn census_summary(census: Census, columns: Int) -> Text {
  regions = census.regions.size.with_noun("region", "regions")
  people = census.population.with_noun("person", "people")
  counts = "{regions}, {people}"
  if not census.keeps_present { return counts }

  ending = ", {present_kept}"
  room = columns - ending.size
  if room <= 0 { return present_kept }
  "{if counts.size <= room { counts } else { tui.truncate(people, room) }}{ending}"
}

pub fn impossible(census: Census) -> Text {
  "impossible: the minimums need {census.reserved.with_noun("seat")}"
}

pub fn region_summary(census: Census, index: Size, size: ChamberSize) -> Text {
  region = census.regions[index]
  hundredths = region.population.mul_div(size * 100, census.population, :half_up)
    else panic("a share is no more than the chamber")
  share = "exact share {(hundredths / 100).with_commas()}.{(hundredths % 100).zero_pad(2)} seats"
  minimum = if region.minimum > 0 { ", minimum {region.minimum.with_commas()}" } else { "" }
  "{region.name}: {region.population.with_noun("person", "people")}, {share}{minimum}"
}

pub fn people_per_seat(population: Population, seats: Size) -> Text {
  if seats == 0 { "no seat" } else { ((2 * population + seats) / (2 * seats)).with_commas() }
}

pub fn names(census: Census, regions: [Size]) -> Text {
  regions.map(index => census.regions[index].name).join(", ")
}

// The counts come first, since a long list of names may be cut off.
pub fn tie(census: Census, made: Allocation) -> Text {
  rivals = made.tied_regions()
  "{rivals.size.with_commas()} tie for {made.open.with_noun("seat")}: {names(census, rivals)}"
}

pub fn last_seat_summary(census: Census, made: Allocation, shortfall: Shortfall?) -> Text {
  match last_seat(census, made) {
    :reserved => all_reserved
    :tied(_) => tie(census, made)
    :won(winners, _) => {
      seats = if winners.size == 1 {
        "last seat"
      } else {
        "last {winners.size.with_commas()} seats"
      }

      won = "{seats} to {names(census, winners)}"
      next = shortfall else return won
      rival = census.regions[next.region].name
      people = next.people else return "{won}; {rival} is next"
      "{won}; {rival} {people.with_noun("person", "people")} short"
    }
  }
}

pub fn near_miss(census: Census, miss: NearMiss) -> Text {
  "{census.regions[miss.region].name} {miss.people.with_commas()} short"
}

// For a near miss that's closer than the runner-up, whose figure has just been given.
pub fn closer_near_miss(census: Census, miss: NearMiss) -> Text {
  "{census.regions[miss.region].name} only {miss.people.with_commas()}"
}

// Returns none if there are no present seats.
pub fn gains_and_losses(census: Census, made: Allocation) -> Text? {
  var gaining = 0, losing = 0
  for i, region in census.regions {
    gain = try net_gain(region, made.shares[i])
    gaining += Int(gain > 0)
    losing += Int(gain < 0)
  }

  "gaining {gaining.with_commas()}, losing {losing.with_commas()}"
}

// The briefing's short and spare, with each number written by `figure`.
pub fn margin(found: Margin?, figure: fn(Size) -> Text) -> (Text, Text) {
  known = found else return ("", "")
  (known.short.map(figure) else out_of_reach, known.spare.map(figure) else "all")
}

// Says what a search found at the size that it reached.
pub fn finding(census: Census, search: Search, method: Method, region: Size) -> Text {
  size = search.reached
  made = allocate(census, method, size) else panic("a search stops at a possible size")
  name = census.regions[region].name
  event = match search.target {
    :tie => tie(census, made)
    :near_miss => "{name} just misses the last seat"
    :turns_safe(_) => "nobody loses a present seat"
    :gain_for(_) => "{name} rises to {made.shares[region].seats.with_noun("seat")}"
    :reversal | :loss_for(_) => {
      steps = changes_at(census, made, size) else panic("a loss is from a possible size")
      if steps[region] is :loses {
        "{name} loses a seat"
      } else {
        "{name} may lose a seat, by a tie"
      }
    }
  }

  "{method.title}, at {size.with_commas()}: {event}"
}

pub fn nothing_found(census: Census, search: Search) -> Text {
  sought: Text = match search.target {
    :reversal => "reversal"
    :tie => "tie"
    :near_miss => "near miss"
    :turns_safe(_) => "size that turns safe"
    :gain_for(region) => "gain for {census.regions[region].name}"
    :loss_for(region) => "loss for {census.regions[region].name}"
  }

  "No {sought} in any {search.direction.name} chamber, as far as {search.reached.with_noun("seat")}."
}
