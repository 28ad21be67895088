// Gives the same grants as engine.stet, in 16-bit lanes, for a network whose numbers fit in them.
//
// As in surplus.stet, the sharing is a level that rises, and a terminal's k-th surplus unit is due
// at k / weight rounds. If units could be split, the level where the surplus runs out would take
// only a few divisions to find. Rounding the shares down there leaves at most a unit for each
// terminal that's still hungry, and those go out in the order that they're due.
import ./bids { max_terminals }
import ./engine { Amounts }
import ./network { Network }
import ./rows { Rows, SlotSet, narrow, row_count, row_size, too_large }

// A number of rounds in fixed point, with 16 bits for the fraction.
type Level = u32

// A terminal's units are due a period apart. Periods are whole numbers of ticks, because a round
// has as many ticks as the least common multiple of the weights. Two rounds have to fit in a lane.
const max_ticks_per_round = too_large / 2

// The lanes after the last terminal have zeros.
pub type Rates { capacity: u16, assured: Rows, maximum: Rows, weights: Rows, periods: Rows }

// Returns none if the capacity or the weights are too large for the lanes. A maximum or a request
// can be any size, since no grant can reach `too_large`.
pub fn Rates.of(network: Network) -> Rates? {
  terminals = network.terminals()
  if network.capacity >= too_large or terminals.sum(t => Int(t.weight)) > too_large { return none }

  var ticks_per_round = 1
  for terminal in terminals {
    ticks_per_round *= terminal.weight / ticks_per_round.gcd(terminal.weight)
    if ticks_per_round > max_ticks_per_round { return none }
  }

  Rates {
    capacity: u16(network.capacity),
    assured: rows.of_terminals(network, terminal => u16(terminal.assured)),
    maximum: rows.of_terminals(network, terminal => narrow(terminal.maximum)),
    weights: rows.of_terminals(network, terminal => u16(terminal.weight)),
    periods: rows.of_terminals(network, terminal => u16(ticks_per_round / terminal.weight)),
  }
}

// States what this module promises. A replay takes the same steps, but makes its Rates only once.
pub fn grant(network: Network, requests: Amounts) -> Amounts {
  tested claim same as engine.grant

  rates = Rates.of(network) else return engine.grant(network, requests)
  rows.widen_all(rates.schedule(rows.narrow_all(requests)).grants)
}

pub data Schedule { grants: [u16; max_terminals], unused: u16, starved: SlotSet, capped: SlotSet }

pub simd fn Rates.schedule(self, requests: Rows) -> Schedule {
  usable = rows.filled_by((r, k) => min(requests[r][k], @maximum[r][k]))
  demand = total(usable)
  grants = if demand <= @capacity { usable } else { @fill_frame(usable) }
  Schedule {
    grants: rows.flatten(grants),
    unused: @capacity - min(demand, @capacity),
    starved: SlotSet.of((r, k) => grants[r][k] < usable[r][k]),
    capped: SlotSet.of((r, k) => (grants[r][k] == usable[r][k]) & (usable[r][k] < requests[r][k])),
  }
}

inline fn Rates.fill_frame(self, usable: Rows) -> Rows {
  wanted = rows.filled_by((r, k) => usable[r][k].saturating_sub(@assured[r][k]))
  assured = rows.filled_by((r, k) => min(usable[r][k], @assured[r][k]))
  shares = @share_surplus(wanted, @capacity - total(assured))
  rows.filled_by((r, k) => assured[r][k] + shares[r][k])
}

// Each pass divides what's left among the hungry terminals. That gives some of them more than they
// want, so the next pass goes on without those. More is wanted than there is, so one always stays.
inline fn Rates.share_surplus(self, wanted: Rows, surplus: u16) -> Rows {
  // A terminal's weight counts while it's hungry, and is 0 once it has all that it wants.
  var weights = rows.filled_by((r, k) => if wanted[r][k] > 0 { @weights[r][k] } else { 0 })
  var total_weight = total(weights), rest = surplus
  loop {
    level: Level = (u32(rest) << 16) / total_weight
    (rounds, fraction) = (u16(level >> 16), u16(level & 0xffff))
    this_round = rows.filled_by((r, k) => high_product(fraction, weights[r][k]))
    offers = rows.filled_by((r, k) => multiply_add(rounds, weights[r][k], this_round[r][k]))
    weights = rows.filled_by((r, k) => if offers[r][k] < wanted[r][k] { weights[r][k] } else { 0 })
    shares = rows.filled_by((r, k) => if weights[r][k] > 0 { offers[r][k] } else { wanted[r][k] })

    remaining_weight = total(weights)
    if remaining_weight == total_weight {
      next_due =
        rows.filled_by((r, k) => multiply_add(this_round[r][k], @periods[r][k], @periods[r][k]))
      return @hand_out(surplus - total(shares), wanted, shares, next_due)
    }

    settled = rows.filled_by((r, k) => if weights[r][k] > 0 { 0 } else { wanted[r][k] })
    (rest, total_weight) = (surplus - total(settled), remaining_weight)
  }
}

// Adds the last few units to the shares, in the order that they're due and then by lowest id. Times
// are in ticks from the start of the round, and `too_large` means never.
inline fn Rates.hand_out(self, units: u16, wanted: Rows, start: Rows, first_due: Rows) -> Rows {
  var left = Int(units), shares = start, due = first_due
  while left > 0 {
    due = rows.filled_by((r, k) => if shares[r][k] < wanted[r][k] { due[r][k] } else { too_large })
    now = least(due)
    tied = SlotSet.of((r, k) => due[r][k] == now)
    winners = if tied.size() <= left { tied } else { tied.first(left) }
    left -= winners.size()
    shares = rows.filled_by((r, k) => {
      wins = winners.has(r, k) & (shares[r][k] < wanted[r][k])
      if wins { shares[r][k] + 1 } else { shares[r][k] }
    })

    due = rows.filled_by((r, k) => if due[r][k] == now {
      now.saturating_add(@periods[r][k])
    } else {
      due[r][k]
    })
  }

  shares
}

inline fn high_product(a: u16, b: u16) -> u16 { u16((u32(a) * u32(b)) >> 16) }

// Returns a * b + c, or `too_large`. `saturating_mul` would widen the lanes.
inline fn multiply_add(a: u16, b: u16, c: u16) -> u16 {
  if high_product(a, b) == 0 { (a *% b).saturating_add(c) } else { too_large }
}

// Returns the sum, or `too_large`. The loops are separate so that only one row is widened.
inline fn total(amounts: Rows) -> u16 {
  var columns = copy amounts[0], sum: u32 = 0
  for r in 1..row_count {
    for k in 0..row_size { columns[k] = columns[k].saturating_add(amounts[r][k]) }
  }

  for k in 0..row_size { sum += columns[k] }
  narrow(sum)
}

inline fn least(amounts: Rows) -> u16 {
  var lowest = too_large
  for k in 0..row_size {
    lowest = min(lowest, min(min(amounts[0][k], amounts[1][k]), min(amounts[2][k], amounts[3][k])))
  }

  lowest
}
