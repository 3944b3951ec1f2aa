// Why one pass finds the foremost bids.
part of last_seat

spec fn is_foremost(bids: [Bid?], first: First, i: Int) -> Bool {
  bids.get(i) is some(some(bid)) and every j in 0..bids.size {
    not (bids[j] is some(other) and first.comes_before(other, bid))
  }
}

spec fn is_level_at(bids: [Bid?], i: Int, leader: Bid?) -> Bool {
  bids.get(i) is some(some(bid)) and leader is some(best) and bid.is_level_with(best)
}

// The leader is one of the first `n` bids, and none of those comes before it.
spec fn leads(bids: [Bid?], n: Int, first: First, leader: Bid?) -> Bool {
  0 <= n <= bids.size and match leader {
    none => every j in 0..n { bids[j] is none }
    some(best) => (any j in 0..n { bids[j] == some(best) }) and every j in 0..n {
      not (bids[j] is some(other) and first.comes_before(other, best))
    }
  }
}

proof fn new_leader(bids: [Bid?], n: Int, first: First, leader: Bid?, bid: Bid) {
  require leads(bids, n, first, leader), n < bids.size, bids[n] == some(bid)
  require not (leader is some(best) and first.comes_before(best, bid))
  claim leads(bids, n + 1, first, bid)
  claim range_list(0, n).filter(k => is_level_at(bids, k, bid))
    == if is_level_at(bids, n, leader) {
      range_list(0, n).filter(k => is_level_at(bids, k, leader))
    } else {
      []
    }

  prove every k in 0..n {
    not (bids[k] is some(other) and first.comes_before(other, bid))
      and is_level_at(bids, k, bid)
        == (is_level_at(bids, n, leader) and is_level_at(bids, k, leader))
  }
}

proof fn level_with_leader(bids: [Bid?], first: First, leader: Bid?) {
  require leads(bids, bids.size, first, leader)
  claim range_list(0, bids.size).filter(k => is_level_at(bids, k, leader))
    == range_list(0, bids.size).filter(k => is_foremost(bids, first, k))

  prove every k in 0..bids.size { is_level_at(bids, k, leader) == is_foremost(bids, first, k) }
}

proof fn winners_are_foremost(regions: [Region], made: Allocation, bids: [Bid?]) {
  require bids.size == regions.size, made.shares.size == regions.size
  require every i, region in regions {
    if made.shares[i].seats > region.minimum {
      bids[i] == some(made.contest.bid(region, made.shares[i].seats - 1))
    } else {
      bids[i] is none
    }
  }

  claim range_list(0, bids.size).filter(i => is_foremost(bids, :weakest, i))
    == range_list(0, bids.size).filter(i => is_winner(regions, made, i))

  prove every i in 0..bids.size {
    is_foremost(bids, :weakest, i) == is_winner(regions, made, i)
  }
}

proof fn runners_up_are_foremost(regions: [Region], made: Allocation, bids: [Bid?]) {
  require bids.size == regions.size, made.shares.size == regions.size
  require every i, region in regions {
    if is_winner(regions, made, i) {
      bids[i] is none
    } else {
      bids[i] == some(made.contest.bid(region, made.shares[i].seats))
    }
  }

  claim range_list(0, bids.size).filter(i => is_foremost(bids, :strongest, i))
    == range_list(0, bids.size).filter(i => is_runner_up(regions, made, i))

  prove every i in 0..bids.size {
    is_foremost(bids, :strongest, i) == is_runner_up(regions, made, i)
  }
}
