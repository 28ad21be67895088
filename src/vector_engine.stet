// Gives the same grants as engine.stet, in 16-bit lanes, for a network whose numbers fit in them.
//
// As in surplus.stet, the sharing is a level that rises, and a terminal's k-th surplus unit is due
// at k / weight rounds. If units could be split, the level where the surplus runs out would take
// only a few divisions to find. Rounding the shares down there leaves at most a unit for each
// terminal that's still hungry, and those go out in the order that they're due.
part proofs/vector_engine

import ./amounts { Amounts, Units, max_terminals }
import ./bids { goes_before }
import ./engine
import ./network { Network, Terminal }
import ./outcome
import ./rows { Rows, SlotSet, lanes, narrow, row_count, row_size, too_large }

// A number of rounds in fixed point, with 16 bits for the fraction.
type Level = u32

const one_round = 1 << 16

// A terminal's units are due a period apart. Periods are whole numbers of ticks, because a round
// has as many ticks as the least common multiple of the weights. Two rounds have to fit in a lane.
const max_ticks_per_round = too_large / 2

// The lanes after the last terminal have zeros.
pub type Rates {
  assured: Rows,
  maximum: Rows,
  weights: Rows,
  periods: Rows,
  ticks_per_round: ProofOnly<Int>,
  pub readonly network: ProofOnly<Network>,
}
  claim @network.capacity < too_large
  claim every slot in 0..max_terminals {
    if slot < @network.count {
      terminal = @network.terminals()[slot]
      lanes(@assured)[slot] == terminal.assured
        and lanes(@maximum)[slot] == narrow(terminal.maximum)
        and lanes(@weights)[slot] == terminal.weight
    } else {
      lanes(@assured)[slot] == 0 and lanes(@maximum)[slot] == 0 and lanes(@weights)[slot] == 0
    }
  }

  claim 1 <= @ticks_per_round <= max_ticks_per_round
  claim every slot, weight in lanes(@weights) {
    weight == 0 or weight * lanes(@periods)[slot] == @ticks_per_round
  }

  claim lanes(@weights).sum() <= too_large

// Returns none if the capacity or the weights are too large for the lanes. A maximum or a request
// can be any size, since no grant can reach `too_large`.
pub fn Rates.of(network: Network) -> Rates? {
  claim if result is some(rates) { rates.network == network }

  terminals = network.terminals()
  if network.capacity >= too_large or terminals.sum(t => Int(t.weight)) > too_large { return none }

  var ticks_per_round = 1
  for slot, terminal in terminals {
    invariant every done in terminals[..slot] { ticks_per_round % done.weight == 0 }

    spec divisor = ticks_per_round.gcd(terminal.weight)
    proof is_common_multiple(ticks_per_round, terminal.weight, divisor)

    ticks_per_round *= terminal.weight / ticks_per_round.gcd(terminal.weight)
    if ticks_per_round > max_ticks_per_round { return none }
  }

  weights = rows.of_terminals(network, terminal => u16(terminal.weight))
  proof sums_like_terminals(lanes(weights), terminals, t => t.weight)
  Rates {
    assured: rows.of_terminals(network, terminal => u16(terminal.assured)),
    maximum: rows.of_terminals(network, terminal => narrow(terminal.maximum)),
    weights,
    periods: rows.of_terminals(network, terminal => u16(ticks_per_round / terminal.weight)),
    ticks_per_round: proof_only(ticks_per_round),
    network: proof_only(network),
  }
}

pub data Schedule { grants: [u16; max_terminals], unused: u16, starved: SlotSet, capped: SlotSet }

// Whether this has the general engine's grants for the requests, and what follows from those.
pub spec fn Schedule.is_for(self, network: Network, capacity: Units, requests: Amounts) -> Bool {
  require network.can_have_frame(capacity)

  grants = engine.grant(network, capacity, requests)
  @grants[..network.count] == grants[..network.count]
    and @unused == capacity - grants[..network.count].sum()
    and @starved.members() == outcome.slots(:starved, network, requests, grants)
    and @capped.members() == outcome.slots(:capped, network, requests, grants)
}

pub simd fn Rates.schedule(self, capacity: u16, requests: Rows) -> Schedule {
  proved require @network.can_have_frame(capacity)
  claim never panics
  claim terminates
  claim every full: Amounts {
    if rows.narrows(full, requests) and @network.has_terminals_for(full) {
      result.is_for(@network, capacity, full)
    }
  }

  usable = rows.filled_by((r, k) => min(requests[r][k], @maximum[r][k]))
  demand = total(usable)
  grants = if demand <= capacity { usable } else { @fill_frame(capacity, usable) }
  schedule = Schedule {
    grants: rows.flatten(grants),
    unused: capacity - min(demand, capacity),
    starved: SlotSet.of((r, k) => grants[r][k] < usable[r][k]),
    capped: SlotSet.of((r, k) => (grants[r][k] == usable[r][k]) & (usable[r][k] < requests[r][k])),
  }

  prove every full: Amounts {
    if rows.narrows(full, requests) and @network.has_terminals_for(full) {
      schedule.is_for(@network, capacity, full)
    }
  } by {
    @is_the_engines(capacity, full, usable, grants, schedule)
  }

  schedule
}

inline fn Rates.fill_frame(self, capacity: u16, usable: Rows) -> Rows {
  proved require @network.can_have_frame(capacity)
  proved require every slot, most in lanes(@maximum) { lanes(usable)[slot] <= most }
  proved require lanes(usable).sum() > capacity
  claim @is_fair(capacity, usable, result)

  wanted = rows.filled_by((r, k) => usable[r][k].saturating_sub(@assured[r][k]))
  assured = rows.filled_by((r, k) => min(usable[r][k], @assured[r][k]))
  proof sums_like_terminals(lanes(assured), @network.terminals(), terminal => terminal.assured)
  proof sums_add(lanes(assured), lanes(wanted), lanes(usable))
  shares = @share_surplus(wanted, capacity - total(assured))
  grants = rows.filled_by((r, k) => assured[r][k] + shares[r][k])
  proof sums_add(lanes(assured), lanes(shares), lanes(grants))
  grants
}

// Each pass divides what's left among the hungry terminals. That gives some of them more than they
// want, so the next pass goes on without those. More is wanted than there is, so one always stays.
inline fn Rates.share_surplus(self, wanted: Rows, surplus: u16) -> Rows {
  proved require @can_share(wanted) and surplus < min(lanes(wanted).sum(), too_large)
  claim lanes(result).sum() == surplus and @is_in_turn(wanted, result)

  // A terminal's weight counts while it's hungry, and is 0 once it has all that it wants.
  var weights = rows.filled_by((r, k) => if wanted[r][k] > 0 { @weights[r][k] } else { 0 })
  var total_weight = total(weights), rest = surplus
  spec var reached = 0
  proof sums_in_order(lanes(weights), lanes(@weights))
  prove settled_amounts(wanted, weights) == zeros()
  loop {
    invariant reached >= 0 and @are_hungry(wanted, weights, reached)
    invariant total_weight == lanes(weights).sum()
    invariant rest == surplus - settled_amounts(wanted, weights).sum()

    // What's left is enough for the level that was reached, so the next level is no lower.
    invariant reached * total_weight <= rest * one_round
    decreases total_weight

    spec before = weights
    prove total_weight > 0 by {
      if total_weight == 0 {
        sums_in_order(zeros(), lanes(weights))
        prove settled_amounts(wanted, weights) == lanes(wanted)
      }
    }

    level: Level = (u32(rest) << 16) / total_weight
    prove reached <= level
    (rounds, fraction) = (u16(level >> 16), u16(level & 0xffff))
    this_round = rows.filled_by((r, k) => high_product(fraction, weights[r][k]))
    offers = rows.filled_by((r, k) => multiply_add(rounds, weights[r][k], this_round[r][k]))
    prove every slot, weight in lanes(weights) {
      lanes(this_round)[slot] == offer(level % one_round, weight)
        and lanes(offers)[slot] == min(offer(level, weight), too_large)
    } by {
      offer_in_parts(level, weight)
    }

    weights = rows.filled_by((r, k) => if offers[r][k] < wanted[r][k] { weights[r][k] } else { 0 })
    shares = rows.filled_by((r, k) => if weights[r][k] > 0 { offers[r][k] } else { wanted[r][k] })
    prove every slot, weight in lanes(@weights) {
      lanes(weights)[slot] == if offer(level, weight) < lanes(wanted)[slot] { weight } else { 0 }
        and lanes(shares)[slot] == min(lanes(wanted)[slot], offer(level, weight))
        and lanes(weights)[slot] <= lanes(before)[slot]
    } by {
      offers_rise(reached, level, weight)
    }

    proof sums_in_order(lanes(weights), lanes(before))
    spec (was_settled, is_settled) =
      (settled_amounts(wanted, before), settled_amounts(wanted, weights))
    proof pours_no_more(level, is_settled, lanes(weights), was_settled, lanes(before))
    remaining_weight = total(weights)
    if remaining_weight == total_weight {
      next_due =
        rows.filled_by((r, k) => multiply_add(this_round[r][k], @periods[r][k], @periods[r][k]))

      // The shares fit in the surplus, and those at the end of this round would use all of it.
      proof pours_no_more(level, lanes(shares), zeros(), is_settled, lanes(weights))
      prove every weight in lanes(@weights) {
        level * weight <= (level / one_round + 1) * weight * one_round
      }

      proof pours_no_more(
        level,
        is_settled,
        lanes(weights),
        @shares_after_round(wanted, level),
        zeros(),
      )
      return @hand_out(surplus - total(shares), wanted, shares, next_due, proof_only(level))
    }

    settled = rows.filled_by((r, k) => if weights[r][k] > 0 { 0 } else { wanted[r][k] })
    prove lanes(settled) == is_settled
    spec reached = level
    (rest, total_weight) = (surplus - total(settled), remaining_weight)
  }
}

// Adds the last few units to the shares, in the order that they're due and then by lowest id. Times
// are in ticks from the start of the round, and `too_large` means never. The proof needs the level
// that the shares were rounded down from.
inline fn Rates.hand_out(
  self,
  units: u16,
  wanted: Rows,
  start: Rows,
  first_due: Rows,
  level: ProofOnly<Level>,
) -> Rows {
  proved require @can_share(wanted) and @are_shares_at(wanted, start, level)
  proved require @are_first_due(wanted, start, first_due, level)
  proved require lanes(start).sum() + units <= @shares_after_round(wanted, level).sum()
  claim lanes(result).sum() == lanes(start).sum() + units and @is_in_turn(wanted, result)

  var left = Int(units), shares = start, due = first_due
  spec round_start = level / one_round * @ticks_per_round
  spec var time = offer(level, @ticks_per_round)
  proof @starts_at_level(wanted, start, first_due, level)
  while left > 0 {
    invariant left >= 0 and lanes(shares).sum() + left == lanes(start).sum() + units

    // All the units that are due by `time` have gone out.
    invariant @is_cut_at(wanted, shares, time, time + Int(left > 0))

    // Only the last pass can leave some of those that are tied, and it serves the lowest ids.
    invariant @are_ties_settled(wanted, shares, time)
    invariant left == 0 or @are_next_due(wanted, shares, due, round_start)
    decreases left

    due = rows.filled_by((r, k) => if shares[r][k] < wanted[r][k] { due[r][k] } else { too_large })
    proof @some_unit_is_due(wanted, shares, due, level)
    now = least(due)
    prove now <= @ticks_per_round and round_start + now > time
    tied = SlotSet.of((r, k) => due[r][k] == now)
    winners = if tied.size() <= left { tied } else { tied.first(left) }
    prove every slot, ticks in lanes(due) { tied.members()[slot] == (ticks == now) }
    spec before = shares
    left -= winners.size()
    shares = rows.filled_by((r, k) => {
      wins = winners.has(r, k) & (shares[r][k] < wanted[r][k])
      if wins { shares[r][k] + 1 } else { shares[r][k] }
    })

    prove every slot, share in lanes(before) {
      lanes(shares)[slot] == share + Int(winners.members()[slot])
    }

    proof one_more_each(lanes(before), winners.members(), lanes(shares))
    spec time = round_start + now
    due = rows.filled_by((r, k) => if due[r][k] == now {
      now.saturating_add(@periods[r][k])
    } else {
      due[r][k]
    })
  }

  proof @cut_is_in_turn(wanted, shares, time)
  shares
}

inline fn high_product(a: u16, b: u16) -> u16 { u16((u32(a) * u32(b)) >> 16) }

// Returns a * b + c, or `too_large`. `saturating_mul` would widen the lanes.
inline fn multiply_add(a: u16, b: u16, c: u16) -> u16 {
  claim result == min(a * b + c, too_large)

  if high_product(a, b) == 0 { (a *% b).saturating_add(c) } else { too_large }
}

// Returns the sum, or `too_large`. The loops are separate so that only one row is widened.
inline fn total(amounts: Rows) -> u16 {
  claim result == min(lanes(amounts).sum(), too_large)

  var columns = copy amounts[0], sum: u32 = 0
  for r in 1..row_count {
    for k in 0..row_size { columns[k] = columns[k].saturating_add(amounts[r][k]) }
  }

  for k in 0..row_size {
    invariant min(sum, too_large) == min(
      amounts[0][..k].sum() + amounts[1][..k].sum() + amounts[2][..k].sum() + amounts[3][..k].sum(),
      too_large,
    )

    sum += columns[k]
  }

  narrow(sum)
}

inline fn least(amounts: Rows) -> u16 {
  claim every amount in lanes(amounts) { result <= amount }
  claim lanes(amounts).has(result)

  var lowest = too_large
  for k in 0..row_size {
    invariant every r in 0..row_count {
      every j in 0..k { lowest <= amounts[r][j] }
    }

    invariant lowest == too_large or lanes(amounts).has(lowest)

    lowest = min(lowest, min(min(amounts[0][k], amounts[1][k]), min(amounts[2][k], amounts[3][k])))
  }

  lowest
}
