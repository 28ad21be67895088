// Why sharing by levels hands out the same units as the plain version.
part of surplus

spec fn exact_share(bid: Bid, level: Int) -> Int {
  min(bid.wanted, level * bid.weight / ticks_per_round)
}

spec fn exact_total(bids: [Bid], level: Int) -> Int { bids.sum(bid => exact_share(bid, level)) }

// The levels are so close that all the units due between them are tied.
spec fn is_narrow(bids: [Bid], low: Int, high: Int) -> Bool {
  every a in bids {
    every b in bids { (high - low) * a.weight * b.weight <= ticks_per_round }
  }
}

proof fn ends_of_the_range(bids: [Bid], most_wanted: Units) {
  require every bid in bids { bid.wanted <= most_wanted }
  claim exact_total(bids, 0) == 0
  claim exact_total(bids, most_wanted * ticks_per_round) == total_wanted(bids)
}

proof fn narrow_enough(bids: [Bid], low: Int, high: Int, heaviest: Weight) {
  require 0 <= high - low <= ticks_per_round / (heaviest * heaviest)
  require every bid in bids { bid.weight <= heaviest }
  claim is_narrow(bids, low, high)
}

proof fn at_most_one_more(bid: Bid, low: Int, high: Int) {
  require 0 <= low < high, (high - low) * bid.weight * bid.weight <= ticks_per_round
  claim exact_share(bid, low) <= exact_share(bid, high) <= exact_share(bid, low) + 1
}

// A unit that's due by `low` goes before one that isn't.
proof fn earlier_level_first(a: Bid, a_level: Int, b: Bid, b_level: Int) {
  require 0 <= a_level <= b_level, exact_share(b, b_level) < b.wanted
  claim exact_share(a, a_level) * b.weight < (exact_share(b, b_level) + 1) * a.weight
}

// A unit that's due by `high` is no later than one that's due after `low`.
proof fn tied_at_worst(a: Bid, b: Bid, low: Int, high: Int) {
  require 0 <= low < high, (high - low) * a.weight * b.weight <= ticks_per_round
  require exact_share(b, low) < b.wanted
  claim exact_share(a, high) * b.weight <= (exact_share(b, low) + 1) * a.weight
}

// It's fair to give the terminals before `cutoff` their shares at `high`, and the rest theirs at
// `low`.
proof fn cut_is_in_turn(bids: [Bid], shares: [Units], low: Int, high: Int, cutoff: Int) {
  require shares.size == bids.size, 0 <= low < high, cutoff == 0 or is_narrow(bids, low, high)
  require every i in 0..bids.size {
    shares[i] == exact_share(bids[i], if i < cutoff { high } else { low })
  }

  claim is_in_turn(bids, shares)

  prove every a in 0..bids.size {
    every b in 0..bids.size {
      if shares[b] < bids[b].wanted {
        goes_before(a, shares[a], bids[a].weight, b, shares[b] + 1, bids[b].weight)
      }
    }
  } by {
    if a < cutoff <= b {
      tied_at_worst(bids[a], bids[b], low, high)
    } else {
      earlier_level_first(
        bids[a],
        if a < cutoff { high } else { low },
        bids[b],
        if b < cutoff { high } else { low },
      )
    }
  }
}

spec fn is_within(partial: [Units], shares: [Units]) -> Bool {
  partial.size == shares.size and every slot in 0..shares.size { partial[slot] <= shares[slot] }
}

proof fn equal_if_as_large(partial: [Units], shares: [Units]) {
  require is_within(partial, shares)
  claim partial.sum() <= shares.sum()
  claim if partial.sum() == shares.sum() { partial == shares }
}

proof fn nobody_wants_more(bids: [Bid], shares: [Units]) {
  require shares.size == bids.size, every slot in 0..bids.size { shares[slot] <= bids[slot].wanted }
  claim shares.sum() <= total_wanted(bids)
  claim if shares.sum() == total_wanted(bids) {
    every slot in 0..bids.size { shares[slot] == bids[slot].wanted }
  }
}

// While some terminal is short of its fair share, the next in line is such a terminal.
proof fn next_unit_is_within(bids: [Bid], partial: [Units], shares: [Units]) {
  require shares.size == bids.size, is_in_turn(bids, shares)
  require is_within(partial, shares), partial.sum() < shares.sum()
  claim not plain.is_next_in_line(bids, partial, bids.size, none)
  claim every winner: Size {
    if plain.is_next_in_line(bids, partial, bids.size, winner) { partial[winner] < shares[winner] }
  }
}
