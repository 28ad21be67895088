// The definition of surplus sharing, in its slow and obvious form.
import ./amounts { Units, max_terminals }
import ./bids { Bid, goes_before }

// Hands out the surplus one unit at a time, until it's gone or nobody wants more.
pub fn share_surplus(bids: [Bid], surplus: Units, edit shares: [Units]) {
  require shares.size == bids.size, bids.size <= max_terminals

  shares.fill(0)
  for _ in 0..surplus {
    if next_in_line(bids, shares) is some(winner) { shares[winner] += 1 } else { break }
  }
}

// The same, in a form that a claim can call. The slots after the last bid have zeros.
pub fn shares_for(offers: [Bid], surplus: Units) -> [Units; max_terminals] {
  require offers.size <= max_terminals
  claim never panics
  claim terminates

  var shares = [Units(0); max_terminals]
  share_surplus(offers, surplus, edit shares[..offers.size])
  shares
}

// Of the terminals that want more, finds the one with the highest weight / (share + 1). The
// earliest wins a tie, since it has the lowest id.
fn next_in_line(bids: [Bid], shares: [Units]) -> Size? {
  require shares.size == bids.size
  claim is_next_in_line(bids, shares, bids.size, result)

  var best: Size? = none
  for slot, bid in bids {
    if shares[slot] >= bid.wanted { continue }
    is_ahead = if best is some(rival) {
      Int(bid.weight) * (Int(shares[rival]) + 1) > Int(bids[rival].weight) * (Int(shares[slot]) + 1)
    } else {
      true
    }

    if is_ahead { best = slot }
  }

  best
}

// Whether `best` is next in line among the first `count` terminals.
pub spec fn is_next_in_line(bids: [Bid], shares: [Units], count: Int, best: Size?) -> Bool {
  require 0 <= count <= bids.size, shares.size == bids.size

  winner = best else return every slot in 0..count { shares[slot] >= bids[slot].wanted }
  winner < count and shares[winner] < bids[winner].wanted and every slot in 0..count {
    if slot != winner and shares[slot] < bids[slot].wanted {
      goes_before(
        winner,
        shares[winner] + 1,
        bids[winner].weight,
        slot,
        shares[slot] + 1,
        bids[slot].weight,
      )
    }
  }
}
