// Turns one frame's requests into grants.
part proofs/engine

import ./amounts { Amounts, Units, max_terminals }
import ./bids { Bid, goes_before }
import ./network { Network, total_assured }
import ./plain
import ./surplus

// `capacity` is what the terminals share in this frame.
pub fn grant(network: Network, capacity: Units, requests: Amounts) -> Amounts {
  proved require network.can_have_frame(capacity)
  claim never allocates
  claim never frees
  claim never panics
  claim terminates

  // Assured bandwidth is always met, and no grant is above its request or its maximum.
  claim every slot, terminal in network.terminals() {
    min(requests[slot], terminal.assured) <= result[slot] <= min(requests[slot], terminal.maximum)
  }

  // The grants fit in the frame, and fill it unless nobody could take more.
  claim result[..network.count].sum() <= capacity
  claim result[..network.count].sum() == capacity or every slot, terminal in network.terminals() {
    result[slot] == min(requests[slot], terminal.maximum)
  }

  // No terminal is passed over: each surplus unit that was granted goes before each that wasn't.
  claim every served, winner in network.terminals() {
    every waiting, loser in network.terminals() {
      if result[served] > winner.assured
          and result[waiting] < min(requests[waiting], loser.maximum) {
        goes_before(
          winner.id,
          result[served] - winner.assured,
          winner.weight,
          loser.id,
          result[waiting] - loser.assured + 1,
          loser.weight,
        )
      }
    }
  }

  // Beyond its assured grant, each has just what handing out one unit at a time would give it.
  claim shares_one_at_a_time(network, capacity, requests, result)

  var grants = [Units(0); max_terminals], spare = capacity
  var offers = [Bid { wanted: 0, weight: 1 }; max_terminals]
  for slot, terminal in network.terminals() {
    invariant grants[..slot].sum() + spare == capacity
    invariant total_assured(network.terminals()[slot..]) <= spare
    invariant every i, done in network.terminals()[..slot] {
      grants[i] == min(requests[i], done.assured)
        and grants[i] + offers[i].wanted == min(requests[i], done.maximum)
        and offers[i].weight == done.weight
    }

    assured = min(requests[slot], terminal.assured)
    wanted = min(requests[slot], terminal.maximum) - assured
    grants[slot] = assured
    offers[slot] = Bid { wanted, weight: terminal.weight }
    spare -= assured
  }

  var shares = [Units(0); max_terminals]
  surplus.share_surplus(offers[..network.count], spare, edit shares[..network.count])
  prove offers[..network.count] == bids_of(network, requests)
  spec assured_grants = grants
  for slot in 0..network.count {
    invariant every i in 0..network.count {
      grants[i] == assured_grants[i] + if i < slot { shares[i] } else { 0 }
    }

    grants[slot] += shares[slot]
  }

  grants
}

// Whether each grant is its assured part, and its share of the rest by the plain loop.
pub spec fn shares_one_at_a_time(
  network: Network,
  capacity: Units,
  requests: Amounts,
  grants: Amounts,
) -> Bool {
  assured = assured_grants_of(network, requests)
  spare = capacity - assured.sum()
  spare >= 0 and every slot, first in assured {
    grants[slot] == first + plain.shares_for(bids_of(network, requests), Units(spare))[slot]
  }
}

spec fn assured_grants_of(network: Network, requests: Amounts) -> [Units] {
  range_list(0, network.count).map(slot => min(requests[slot], network.terminals()[slot].assured))
}

spec fn bids_of(network: Network, requests: Amounts) -> [Bid] {
  range_list(0, network.count).map(slot => {
    terminal = network.terminals()[slot]
    wanted = min(requests[slot], terminal.maximum) - min(requests[slot], terminal.assured)
    Bid { wanted: Units(wanted), weight: terminal.weight }
  })
}

// The rules that `grant` claims, for grants that were worked out in some other way.
pub spec fn keeps_the_rules(
  network: Network,
  capacity: Units,
  requests: Amounts,
  grants: [Units],
) -> Bool {
  terminals = network.terminals()
  grants.size == terminals.size
    and (every slot, terminal in terminals {
      min(requests[slot], terminal.assured) <= grants[slot] <= min(requests[slot], terminal.maximum)
    })
    and grants.sum() <= capacity
    and (grants.sum() == capacity or every slot, terminal in terminals {
      grants[slot] == min(requests[slot], terminal.maximum)
    })
    and every served, winner in terminals {
      every waiting, loser in terminals {
        if grants[served] > winner.assured
            and grants[waiting] < min(requests[waiting], loser.maximum) {
          goes_before(
            winner.id,
            grants[served] - winner.assured,
            winner.weight,
            loser.id,
            grants[waiting] - loser.assured + 1,
            loser.weight,
          )
        }
      }
    }
}

// Whether the grants stay out of this frame's ranging window, or if it has none, can use the whole
// capacity. This doesn't rely on `capacity_in`, so it would catch a slip there.
pub spec fn keeps_only_the_window_back(
  network: Network,
  frame_number: Int,
  requests: Amounts,
  grants: Amounts,
) -> Bool {
  granted = grants[..network.count].sum()
  if network.ranging is some(ranging) and frame_number % ranging.interval == 0 {
    granted + ranging.window <= network.capacity
  } else {
    granted == network.capacity or every slot, terminal in network.terminals() {
      grants[slot] == min(requests[slot], terminal.maximum)
    }
  }
}

// Only one set of grants keeps the rules.
pub proof fn rules_decide_the_grants(
  network: Network,
  capacity: Units,
  requests: Amounts,
  grants: [Units],
) {
  require network.can_have_frame(capacity), keeps_the_rules(network, capacity, requests, grants)
  claim grant(network, capacity, requests)[..network.count] == grants

  granted = grant(network, capacity, requests)[..network.count]
  prove every slot in 0..network.count { granted[slot] == grants[slot] } by {
    none_has_more(network, capacity, requests, grants, granted, slot)
  }
}
