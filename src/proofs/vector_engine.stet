// Why the vector engine's grants keep the rules.
part of vector_engine

// How many units are due to a terminal by `level`, whether or not it wants them.
spec fn offer(level: Int, weight: Int) -> Int { level * weight / one_round }

proof fn offer_in_parts(level: Int, weight: Int) {
  require level >= 0, weight >= 0
  claim offer(level, weight) == level / one_round * weight + offer(level % one_round, weight)
  claim weight == 0 or offer(level % one_round, weight) < weight
}

proof fn offers_rise(low: Int, high: Int, weight: Int) {
  require 0 <= low <= high, weight >= 0
  claim 0 <= offer(low, weight) <= offer(high, weight)
}

proof fn sums_in_order(a: [u16], b: [u16]) {
  require a.size == b.size, every slot in 0..a.size { a[slot] <= b[slot] }
  claim a.sum() <= b.sum()
  claim if a.sum() == b.sum() { a == b }
}

proof fn sums_add(a: [u16], b: [u16], both: [u16]) {
  require a.size == b.size, a.size == both.size
  require every slot in 0..a.size { both[slot] == a[slot] + b[slot] }
  claim both.sum() == a.sum() + b.sum()
}

// What a level would use up if units could be split, in fractions of a unit. That's the amounts of
// those that are settled, and the level for each weight of the others.
spec fn poured(level: Int, settled: Int, weight: Int) -> Int {
  settled * one_round + level * weight
}

proof fn pours_no_more(level: Int, a: [u16], a_weights: [u16], b: [u16], b_weights: [u16]) {
  require a_weights.size == a.size, b.size == a.size, b_weights.size == a.size
  require every i in 0..a.size {
    poured(level, a[i], a_weights[i]) <= poured(level, b[i], b_weights[i])
  }

  claim poured(level, a.sum(), a_weights.sum()) <= poured(level, b.sum(), b_weights.sum())

  if a.size > 0 {
    pours_no_more(level, a[1..], a_weights[1..], b[1..], b_weights[1..])
  }
}

spec fn zeros() -> [u16] {
  opaque

  claim result.size == max_terminals, result.sum() == 0, every zero in result { zero == 0 }

  range_list(0, max_terminals).map(_ => u16(0))
}

// What each terminal that's no longer hungry has.
spec fn settled_amounts(wanted: Rows, weights: Rows) -> [u16] {
  opaque

  claim result.size == max_terminals
  claim every slot in 0..max_terminals {
    result[slot] == if lanes(weights)[slot] > 0 { 0 } else { lanes(wanted)[slot] }
  }

  range_list(0, max_terminals)
    .map(slot => if lanes(weights)[slot] > 0 { u16(0) } else { lanes(wanted)[slot] })
}

// A terminal's weight has only been dropped if it has all that it wants by `level`.
spec fn Rates.are_hungry(self, wanted: Rows, weights: Rows, level: Int) -> Bool {
  every slot, weight in lanes(@weights) {
    lanes(weights)[slot] == weight
      or (lanes(weights)[slot] == 0 and lanes(wanted)[slot] <= offer(level, weight))
  }
}

spec fn Rates.are_shares_at(self, wanted: Rows, shares: Rows, level: Int) -> Bool {
  every slot, weight in lanes(@weights) {
    lanes(shares)[slot] == min(lanes(wanted)[slot], offer(level, weight))
  }
}

// The shares at the end of the round that `level` is in.
spec fn Rates.shares_after_round(self, wanted: Rows, level: Int) -> [u16] {
  opaque

  require level >= 0
  claim result.size == max_terminals
  claim every slot, weight in lanes(@weights) {
    result[slot] == min(lanes(wanted)[slot], (level / one_round + 1) * weight)
  }

  range_list(0, max_terminals).map(slot => {
    u16(min(lanes(wanted)[slot], (level / one_round + 1) * lanes(@weights)[slot]))
  })
}

// Only terminals want anything.
spec fn Rates.can_share(self, wanted: Rows) -> Bool {
  every slot, weight in lanes(@weights) { weight > 0 or lanes(wanted)[slot] == 0 }
}

// Nobody has more than it wants, and every unit that was handed out goes before every unit that's
// still wanted.
spec fn Rates.is_in_turn(self, wanted: Rows, shares: Rows) -> Bool {
  (every slot in 0..max_terminals { lanes(shares)[slot] <= lanes(wanted)[slot] })
    and every served, share in lanes(shares) {
      every waiting, other_share in lanes(shares) {
        if share > 0 and other_share < lanes(wanted)[waiting] {
          (weight, other_weight) = (lanes(@weights)[served], lanes(@weights)[waiting])
          goes_before(served, share, weight, waiting, other_share + 1, other_weight)
        }
      }
    }
}

// The tick at which a terminal's unit is due, from the start of the sharing.
spec fn Rates.due_at(self, slot: Int, unit: Int) -> Int {
  require 0 <= slot < max_terminals

  unit * lanes(@periods)[slot]
}

// The units that were handed out are due by `time`, and those that are still wanted from `next` on.
spec fn Rates.is_cut_at(self, wanted: Rows, shares: Rows, time: Int, next: Int) -> Bool {
  every slot, share in lanes(shares) {
    share <= lanes(wanted)[slot]
      and @due_at(slot, share) <= time
      and (share == lanes(wanted)[slot] or @due_at(slot, share + 1) >= next)
  }
}

// Of the units that are due at `time`, the lowest ids have theirs.
spec fn Rates.are_ties_settled(self, wanted: Rows, shares: Rows, time: Int) -> Bool {
  every served, share in lanes(shares) {
    every waiting, other_share in lanes(shares) {
      if @due_at(served, share) == time
          and other_share < lanes(wanted)[waiting]
          and @due_at(waiting, other_share + 1) == time {
        served < waiting
      }
    }
  }
}

// Each hungry terminal's lane has when its next unit is due, from the start of the round.
spec fn Rates.are_next_due(self, wanted: Rows, shares: Rows, due: Rows, round_start: Int) -> Bool {
  every slot, share in lanes(shares) {
    if share < lanes(wanted)[slot] { round_start + lanes(due)[slot] == @due_at(slot, share + 1) }
  }
}

proof fn level_in_ticks(level: Int, weight: Int, period: Int, ticks: Int) {
  require level >= 0, weight > 0, period > 0, weight * period == ticks
  claim offer(level, weight) * period <= offer(level, ticks) < (offer(level, weight) + 1) * period
}

proof fn first_due_fits(level: Int, weight: Int, period: Int, ticks: Int) {
  require level >= 0, weight > 0, period > 0, weight * period == ticks

  spec first_due = (offer(level % one_round, weight) + 1) * period
  claim first_due <= ticks
  claim level / one_round * ticks + first_due == (offer(level, weight) + 1) * period
}

proof fn Rates.starts_at_level(self, wanted: Rows, shares: Rows, due: Rows, level: Level) {
  require @can_share(wanted), @are_shares_at(wanted, shares, level)
  require @are_first_due(wanted, shares, due, level)

  spec time = offer(level, @ticks_per_round)
  claim @is_cut_at(wanted, shares, time, time + 1)
  claim @are_next_due(wanted, shares, due, level / one_round * @ticks_per_round)

  prove every slot, share in lanes(shares) {
    @due_at(slot, share) <= time
      and if share < lanes(wanted)[slot] {
        @due_at(slot, share + 1) > time
          and level / one_round * @ticks_per_round + lanes(due)[slot] == @due_at(slot, share + 1)
      }
  } by {
    (weight, period) = (lanes(@weights)[slot], lanes(@periods)[slot])
    if weight > 0 {
      level_in_ticks(level, weight, period, @ticks_per_round)
      first_due_fits(level, weight, period, @ticks_per_round)
    }
  }
}

spec fn Rates.are_first_due(self, wanted: Rows, shares: Rows, due: Rows, level: Int) -> Bool {
  every slot, weight in lanes(@weights) {
    if lanes(shares)[slot] < lanes(wanted)[slot] {
      lanes(due)[slot]
        == min((offer(level % one_round, weight) + 1) * lanes(@periods)[slot], too_large)
    }
  }
}

// While the shares are short of the round's, some unit is due within the round.
proof fn Rates.some_unit_is_due(self, wanted: Rows, shares: Rows, due: Rows, level: Level) {
  require lanes(shares).sum() < @shares_after_round(wanted, level).sum(), @can_share(wanted)
  require @are_next_due(wanted, shares, due, level / one_round * @ticks_per_round)
  claim any ticks in lanes(due) { ticks <= @ticks_per_round }

  after_round = @shares_after_round(wanted, level)
  if every ticks in lanes(due) { ticks > @ticks_per_round } {
    prove every slot, share in lanes(shares) { after_round[slot] <= share } by {
      scaling_keeps_order(
        share + 1,
        (level / one_round + 1) * lanes(@weights)[slot],
        lanes(@periods)[slot],
      )
    }

    sums_in_order(after_round, lanes(shares))
  }
}

proof fn one_more_each(before: [u16], wins: [Bool], after: [u16]) {
  require wins.size == before.size, after.size == before.size
  require every slot, share in before { after[slot] == share + Int(wins[slot]) }
  claim after.sum() == before.sum() + wins.count(has_won => has_won)
}

proof fn ticks_keep_order(
  unit: Int,
  weight: Int,
  period: Int,
  other_unit: Int,
  other_weight: Int,
  other_period: Int,
) {
  require weight > 0, period > 0, other_weight > 0, weight * period == other_weight * other_period
  claim if unit * period < other_unit * other_period { unit * other_weight < other_unit * weight }
  claim if unit * period == other_unit * other_period { unit * other_weight == other_unit * weight }
}

proof fn Rates.cut_is_in_turn(self, wanted: Rows, shares: Rows, time: Int) {
  require @can_share(wanted)
  require @is_cut_at(wanted, shares, time, time), @are_ties_settled(wanted, shares, time)
  claim @is_in_turn(wanted, shares)

  (weights, periods) = (lanes(@weights), lanes(@periods))
  prove every a, share in lanes(shares) {
    every b, other_share in lanes(shares) {
      if share > 0 and other_share < lanes(wanted)[b] {
        goes_before(a, share, weights[a], b, other_share + 1, weights[b])
      }
    }
  } by {
    ticks_keep_order(share, weights[a], periods[a], other_share + 1, weights[b], periods[b])
  }
}

// The engine's rules, in lanes. What a terminal can use is the lesser of its request and its
// maximum.
spec fn Rates.is_fair(self, capacity: u16, usable: Rows, grants: Rows) -> Bool {
  (assured, weights) = (lanes(@assured), lanes(@weights))
  lanes(grants).sum() == min(lanes(usable).sum(), capacity)
    and (every slot, most in lanes(usable) {
      min(most, assured[slot]) <= lanes(grants)[slot] <= most
    })
    and every a, granted in lanes(grants) {
      every b, other in lanes(grants) {
        if granted > assured[a] and other < lanes(usable)[b] {
          goes_before(a, granted - assured[a], weights[a], b, other - assured[b] + 1, weights[b])
        }
      }
    }
}

proof fn sums_like_terminals(amounts: [u16], terminals: [Terminal], field: fn(Terminal) -> Int) {
  require terminals.size <= amounts.size
  require every slot, amount in amounts {
    amount <= if slot < terminals.size { field(terminals[slot]) } else { 0 }
  }

  claim amounts.sum() <= terminals.sum(field)

  if amounts.size > terminals.size {
    sums_like_terminals(amounts[..amounts.size - 1], terminals, field)
  } else if amounts.size > 0 {
    sums_like_terminals(amounts[1..], terminals[1..], field)
  }
}

proof fn is_common_multiple(ticks: Int, weight: Int, divisor: Int) {
  require ticks > 0, weight > 0, divisor > 0, ticks % divisor == 0, weight % divisor == 0
  claim weight / divisor > 0 and ticks * (weight / divisor) % weight == 0
}

// No grant reaches `too_large`, so it makes no difference that larger amounts were cut down to it.
proof fn Rates.grants_are_the_engines(
  self,
  capacity: u16,
  requests: Amounts,
  usable: Rows,
  grants: Rows,
) {
  require every slot, most in lanes(@maximum) { lanes(usable)[slot] == min(requests[slot], most) }
  require @network.can_have_frame(capacity), @is_fair(capacity, usable, grants)
  claim engine.grant(@network, capacity, requests)[..@network.count]
    == lanes(grants)[..@network.count]
  claim lanes(grants)[..@network.count].sum() == lanes(grants).sum()
  claim every granted in lanes(grants) { granted < too_large }

  granted = lanes(grants)[..@network.count]
  prove lanes(grants)[@network.count..].sum() == 0
  prove granted.sum() == lanes(grants).sum()
  prove every amount in lanes(grants) { amount <= capacity }
  sums_in_order(lanes(grants), lanes(usable))
  engine.rules_decide_the_grants(@network, capacity, requests, granted)
}

proof fn Rates.is_the_engines(
  self,
  capacity: u16,
  requests: Amounts,
  usable: Rows,
  grants: Rows,
  schedule: Schedule,
) {
  require every slot, most in lanes(@maximum) { lanes(usable)[slot] == min(requests[slot], most) }
  require @network.can_have_frame(capacity), @is_fair(capacity, usable, grants)
  require @network.has_terminals_for(requests)
  require schedule.grants == lanes(grants), schedule.unused == capacity - lanes(grants).sum()
  require every slot, granted in lanes(grants) {
    schedule.starved.members()[slot] == (granted < lanes(usable)[slot])
      and schedule.capped.members()[slot]
        == (granted == lanes(usable)[slot] and granted < narrow(requests[slot]))
  }

  claim schedule.is_for(@network, capacity, requests)

  @grants_are_the_engines(capacity, requests, usable, grants)

  prove every slot in @network.count..max_terminals {
    not schedule.starved.members()[slot] and not schedule.capped.members()[slot]
  }
}
