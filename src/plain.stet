// The definition of surplus sharing, in its slow and obvious form.
import ./bids { Bid, Units }

// Hands out the surplus one unit at a time, until it's gone or nobody wants more.
pub fn share_surplus(bids: [Bid], surplus: Units, edit shares: [Units]) {
  require shares.size == bids.size

  shares.fill(0)
  for _ in 0..surplus {
    if next_in_line(bids, shares) is some(winner) { shares[winner] += 1 } else { break }
  }
}

// Of the terminals that want more, finds the one with the highest weight / (share + 1). The
// earliest wins a tie, since it has the lowest id.
fn next_in_line(bids: [Bid], shares: [Units]) -> Size? {
  require shares.size == bids.size

  var best: Size? = none
  for slot, bid in bids {
    if shares[slot] >= bid.wanted { continue }
    is_ahead = if best is some(rival) {
      Int(bid.weight) * (Int(shares[rival]) + 1) > Int(bids[rival].weight) * (Int(shares[slot]) + 1)
    } else {
      true
    }

    if is_ahead { best = slot }
  }

  best
}
