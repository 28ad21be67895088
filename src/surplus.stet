// Shares a frame's surplus in batches, with the same result as plain.stet.
//
// Picture the sharing as a level that rises. At a level of r rounds, a terminal has r times its
// weight in units, rounded down, or all that it wants if that's less. Its k-th unit is thus due at
// k / weight rounds, and the plain version hands out units in just that order. So this bisects for
// the level at which the surplus runs out, and then gives the units that are tied there to the
// lowest ids. That takes at most 64 passes over the bids, however large the surplus is.
import ./bids { Bid, Units, Weight, max_terminals }
import ./plain

// A number of rounds in fixed point, with 32 bits for the fraction.
type Level = u64

const ticks_per_round = 1 << 32

pub fn share_surplus(bids: [Bid], surplus: Units, edit shares: [Units]) {
  require shares.size == bids.size, bids.size <= max_terminals
  tested claim same as plain.share_surplus

  var total_wanted = 0, most_wanted: Units = 0, heaviest: Weight = 1
  for bid in bids {
    total_wanted += bid.wanted
    most_wanted = max(most_wanted, bid.wanted)
    heaviest = max(heaviest, bid.weight)
  }

  if total_wanted <= surplus {
    for slot, bid in bids { shares[slot] = bid.wanted }
    return
  }

  // Two units are due either at the same level, or at least this far apart.
  tie_width = Level(ticks_per_round / (Int(heaviest) * heaviest))

  // The shares at `low` fit in the surplus with `left` to spare, and those at `high` don't fit.
  var low: Level = 0, high = Level(most_wanted) * ticks_per_round, left = surplus
  while left > 0 and high - low > tie_width {
    middle = low + (high - low) / 2
    total = total_at(bids, middle)
    if total <= surplus { (low, left) = (middle, Units(surplus - total)) } else { high = middle }
  }

  for slot, bid in bids {
    share = share_at(bid, low)
    extra = Units(left > 0 and share_at(bid, high) > share)
    shares[slot] = share + extra
    left -= extra
  }
}

// The two halves of the level are multiplied separately, so that each product fits in 64 bits.
inline fn share_at(bid: Bid, level: Level) -> Units {
  rounds = Int(level / ticks_per_round)
  ticks = Int(level % ticks_per_round)
  Units(min(Int(bid.wanted), rounds * bid.weight + ticks * bid.weight / ticks_per_round))
}

simd fn total_at(bids: [Bid], level: Level) -> Int {
  require bids.size <= max_terminals

  var total = 0
  for bid in bids { total += share_at(bid, level) }
  total
}
