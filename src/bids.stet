// What the terminals bring to the sharing of a frame's surplus.
import ./amounts { Units }

// This is as wide as Units, because a loop over Bids is only vectorized if both fields match.
pub type Weight = u32 where 1 <= it <= 65_535

// `wanted` is how much a terminal could use beyond its assured grant. A frame's bids are listed in
// order of terminal id.
pub data Bid { wanted: Units, weight: Weight }

pub spec fn total_wanted(bids: [Bid]) -> Int { bids.sum(bid => bid.wanted) }

// Whether one terminal's unit number `unit` is handed out before another's `other_unit`. The lower
// unit / weight goes first, and then the lower id. Slots are in order of id, so they can stand in
// for ids.
pub spec fn goes_before(
  id: Int,
  unit: Int,
  weight: Int,
  other_id: Int,
  other_unit: Int,
  other_weight: Int,
) -> Bool {
  unit * other_weight < other_unit * weight
    or (unit * other_weight == other_unit * weight and id < other_id)
}
