// Shares a frame's surplus in batches, with the same result as plain.stet.
//
// Picture the sharing as a level that rises. At a level of r rounds, a terminal has r times its
// weight in units, rounded down, or all that it wants if that's less. Its k-th unit is thus due at
// k / weight rounds, and the plain version hands out units in just that order. So this bisects for
// the level at which the surplus runs out, and then gives the units that are tied there to the
// lowest ids. That takes at most 64 passes over the bids, however large the surplus is.
part proofs/surplus

import ./amounts { Units, max_terminals }
import ./bids { Bid, Weight, goes_before, total_wanted }
import ./plain

// A number of rounds in fixed point, with 32 bits for the fraction.
type Level = u64

const ticks_per_round = 1 << 32

pub fn share_surplus(bids: [Bid], surplus: Units, edit shares: [Units]) {
  require shares.size == bids.size, bids.size <= max_terminals
  claim same as plain.share_surplus
  claim is_fair_share(bids, surplus, shares)
  claim shares.sum() == surplus or every slot, bid in bids { shares[slot] == bid.wanted }

  share_by_level(bids, surplus, edit shares)

  // The plain version never gives a terminal more than this did, and hands out as much in all.
  spec total = shares.sum()
  prove every i in 0..total + 1 {
    plain.share_surplus.after(i).shares.sum() == i
      and is_within(plain.share_surplus.after(i).shares, shares)
  } by {
    if i > 0 {
      next_unit_is_within(bids, plain.share_surplus.after(i - 1).shares, shares)
    }
  }

  proof equal_if_as_large(plain.share_surplus.after(total).shares, shares)
  proof if total == total_wanted(bids) { nobody_wants_more(bids, shares) }
}

fn share_by_level(bids: [Bid], surplus: Units, edit shares: [Units]) {
  require shares.size == bids.size, bids.size <= max_terminals
  claim is_fair_share(bids, surplus, shares)

  var all_wanted = 0, most_wanted: Units = 0, heaviest: Weight = 1
  for slot, bid in bids {
    invariant all_wanted == total_wanted(bids[..slot])
    invariant every i in 0..slot { bids[i].wanted <= most_wanted and bids[i].weight <= heaviest }

    all_wanted += bid.wanted
    most_wanted = max(most_wanted, bid.wanted)
    heaviest = max(heaviest, bid.weight)
  }

  if all_wanted <= surplus {
    for slot, bid in bids { shares[slot] = bid.wanted }
    return
  }

  // Two units are due either at the same level, or at least this far apart.
  tie_width = Level(ticks_per_round / (Int(heaviest) * heaviest))

  // The shares at `low` fit in the surplus with `left` to spare, and those at `high` don't fit.
  var low: Level = 0, high = Level(most_wanted) * ticks_per_round, left = surplus
  proof ends_of_the_range(bids, most_wanted)
  while left > 0 and high - low > tie_width {
    invariant low < high and left == surplus - exact_total(bids, low)
    decreases high - low

    middle = low + (high - low) / 2
    total = total_at(bids, middle)
    if total <= surplus { (low, left) = (middle, Units(surplus - total)) } else { high = middle }
  }

  prove left == 0 or is_narrow(bids, low, high) by {
    if left > 0 { narrow_enough(bids, low, high, heaviest) }
  }

  settle_ties(bids, low, high, left, edit shares)
}

// Gives each terminal its share at `low`, and gives the `spare` units to the lowest ids that have
// another one due by `high`.
fn settle_ties(bids: [Bid], low: Level, high: Level, spare: Units, edit shares: [Units]) {
  require shares.size == bids.size
  proved require low < high and exact_total(bids, low) + spare < exact_total(bids, high)
  proved require spare == 0 or is_narrow(bids, low, high)
  claim shares.size == bids.size and shares.sum() == exact_total(bids, low) + spare
  claim is_in_turn(bids, shares)

  var left = spare
  spec var cutoff = 0
  for slot, bid in bids {
    // The terminals before the cutoff reach `high` before the spare units run out.
    invariant every i in 0..slot {
      shares[i] == exact_share(bids[i], if i < cutoff { high } else { low })
    }

    invariant 0 <= cutoff <= slot
      and (left == 0 or cutoff == slot)
      and left <= spare
      and (spare > 0 or cutoff == 0)

    invariant shares[..slot].sum() + left == exact_total(bids[..slot], low) + spare

    proof if left > 0 { at_most_one_more(bid, low, high) }
    spec cutoff += if left > 0 { 1 } else { 0 }
    share = share_at(bid, low)
    extra = Units(left > 0 and share_at(bid, high) > share)
    shares[slot] = share + extra
    left -= extra
  }

  proof cut_is_in_turn(bids, shares, low, high, cutoff)
}

// Nobody has more than it wants, and every unit that was handed out goes before every unit that's
// still wanted.
pub spec fn is_in_turn(bids: [Bid], shares: [Units]) -> Bool {
  require shares.size == bids.size

  (every slot in 0..bids.size { shares[slot] <= bids[slot].wanted })
    and every served in 0..bids.size {
      every waiting in 0..bids.size {
        if shares[served] > 0 and shares[waiting] < bids[waiting].wanted {
          goes_before(
            served,
            shares[served],
            bids[served].weight,
            waiting,
            shares[waiting] + 1,
            bids[waiting].weight,
          )
        }
      }
    }
}

pub spec fn is_fair_share(bids: [Bid], surplus: Int, shares: [Units]) -> Bool {
  shares.size == bids.size
    and shares.sum() == min(surplus, total_wanted(bids))
    and is_in_turn(bids, shares)
}

// The two halves of the level are multiplied separately, so that each product fits in 64 bits.
inline fn share_at(bid: Bid, level: Level) -> Units {
  claim result == exact_share(bid, level)

  rounds = Int(level / ticks_per_round)
  ticks = Int(level % ticks_per_round)
  Units(min(Int(bid.wanted), rounds * bid.weight + ticks * bid.weight / ticks_per_round))
}

simd fn total_at(bids: [Bid], level: Level) -> Int {
  require bids.size <= max_terminals
  claim result == exact_total(bids, level)

  var total = 0
  for bid in bids { total += share_at(bid, level) }
  total
}
