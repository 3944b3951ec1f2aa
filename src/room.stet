// Under largest remainders, whether a region is sure of so many seats. It is just if the chamber
// has room for those, and for all the seats that the others would win first. That takes one pass
// over the regions, where sharing out the seats again would take much longer.
import ./allocation { Allocation, Share }
import ./award { Contest }
import ./census { Census, Region, Seats, max_seats }
import ./comparison { defends_against, keeps_what_it_defends, only_its_quota_grows }
import ./quota { Rate, grows, scaled_quota }

part proofs/room

// Returns the seats that `other` must have before `own` can be sure of `seats`.
//
// A bid is a region's quota, less the seats that it holds. So `own` outbids the other for the last
// of its `seats`, while the other holds `held`, if
//
//     own's quota - (seats - 1) > other's quota - held
//
// That is, `held` is more than seats - 1 + lead, where the lead is the other's quota less its own.
// The least such whole number is `seats` plus the lead, rounded down. For `own` itself, it's
// `seats`.
pub fn seats_alongside(other: Region, own: Region, seats: Int, rate: Rate) -> Int {
  require 1 <= seats <= max_seats + 1
  claim never panics

  scaled_lead = (other.population - own.population) * rate.seats
  max(other.minimum, seats + scaled_lead.floor_div(rate.people))
}

// Region `i` could have so many seats, which are more than its minimum, with everyone's alongside.
pub spec fn has_room(census: Census, rate: Rate, size: Int, i: Int, seats: Int) -> Bool {
  0 <= i < census.regions.size
    and census.regions[i].minimum < seats <= max_seats + 1
    and census.regions.sum(other => seats_alongside(other, census.regions[i], seats, rate)) <= size
}
