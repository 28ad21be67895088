// Turns one frame's requests into grants.
import ./bids { Bid, Units, max_terminals }
import ./network { Network }
import ./surplus

// An amount for each terminal, by its slot in the network.
pub type Amounts = [Units; max_terminals]

pub fn grant(network: Network, requests: Amounts) -> Amounts {
  claim never allocates
  claim never frees

  var grants = [Units(0); max_terminals], spare = network.capacity
  var offers = [Bid { wanted: 0, weight: 1 }; max_terminals]
  for slot, terminal in network.terminals() {
    assured = min(requests[slot], terminal.assured)
    wanted = min(requests[slot], terminal.maximum) - assured
    grants[slot] = assured
    offers[slot] = Bid { wanted, weight: terminal.weight }
    spare -= assured
  }

  var shares = [Units(0); max_terminals]
  surplus.share_surplus(offers[..network.count], spare, edit shares[..network.count])
  for slot in 0..network.count { grants[slot] += shares[slot] }
  grants
}
