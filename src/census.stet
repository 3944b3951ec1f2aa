// The regions that share a chamber.

// These two limits keep every product that the methods compare inside an i128.
pub const max_population = 1_000_000_000_000
pub const max_seats = 1_000_000

pub type Population = Int where 1 <= it <= max_population
pub type Seats = Int where 0 <= it <= max_seats
pub type ChamberSize = Int where 1 <= it <= max_seats

// `present` is the seats that it holds today. A file gives those for every region or for none.
pub data Region { name: Text, population: Population, minimum: Seats = 0, present: Seats? = none }

// `reserved` is the number of seats that the minimums take. `keeps_present` says that the minimums
// have been raised to the present seats.
pub type Census {
  pub readonly regions: List<Region>,
  pub readonly population: Population,
  pub readonly reserved: Int,
  pub readonly keeps_present: Bool = false,
}
  claim @regions.size > 0
  claim @population == @regions.sum(region => region.population)
  claim @reserved == @regions.sum(region => region.minimum)
  claim if @keeps_present {
    every region in @regions { region.present is some(today) and region.minimum >= today }
  }

// Returns none if there are no regions, or too many people in all.
pub fn Census.of(take regions: List<Region>) -> Census? {
  claim never panics
  claim (result is not none) == (1 <= regions.sum(region => region.population) <= max_population)
  claim if result is some(made) { made.regions == regions }

  population = try Population.of(regions.sum(region => i128(region.population)))
  reserved = regions.sum(region => Int(region.minimum))
  Census { regions, population, reserved }
}

pub fn Census.has_present_seats(self) -> Bool { @regions.all(region => region.present is not none) }

// The size of today's chamber, or 0 if there are no present seats.
pub fn Census.present_size(self) -> Int { @regions.sum(region => Int(region.present else 0)) }

// Raises each minimum to the region's present seats. One that's already higher stands. Returns none
// if there are no present seats.
pub fn Census.keeping_present(self) -> Census? {
  claim never panics
  claim (result is none) == @regions.any(region => region.present is none)
  claim if result is some(kept) {
    kept.keeps_present and kept.regions.size == @regions.size and every i, region in @regions {
      region.present is some(today)
        and kept.regions[i] == Region { ..region, minimum: max(region.minimum, today) }
    }
  }

  if not @has_present_seats() { return none }
  regions = @regions.map(region => Region {
    ..region,
    minimum: max(region.minimum, region.present else panic("they all have some")),
  })

  Census { ..Census.of(regions) else panic("it has the same people"), keeps_present: true }
}

// Returns none if that makes too many people in all.
pub fn Census.with_more_people(self, index: Size, people: Size) -> Census? {
  require index < @regions.size
  claim never panics
  claim (result is not none) == (@population + people <= max_population)
  claim if result is some(grown) {
    grown.has_grown_from(self, index) and grown.population == @population + people
  }

  var regions = @regions
  regions[index].population = try Population.of(regions[index].population + people)
  Census.of(regions)
}

pub fn Census.with_fewer_people(self, index: Size, people: Size) -> Census {
  require index < @regions.size, people < @regions[index].population
  claim never panics
  claim @has_grown_from(result, index) and result.population == @population - people

  var regions = @regions
  regions[index].population -= people
  Census.of(regions) else panic("somebody is left")
}

// The two differ at most in that this region has more people.
pub spec fn Census.has_grown_from(self, before: Census, index: Int) -> Bool {
  @regions.size == before.regions.size
    and @reserved == before.reserved
    and @population >= before.population
    and every i, region in @regions {
      region.minimum == before.regions[i].minimum
        and region.population - before.regions[i].population
          == if i == index { @population - before.population } else { 0 }
    }
}
