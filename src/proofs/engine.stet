// Why the rules leave no choice of grants.
part of engine

// If one terminal had more in `a`, another would have more in `b`, and each of those two units
// would go before the other.
proof fn none_has_more(network: Network, requests: Amounts, a: [Units], b: [Units], slot: Int) {
  require keeps_the_rules(network, requests, a), keeps_the_rules(network, requests, b)
  require 0 <= slot < network.count
  claim a[slot] <= b[slot]

  if a[slot] > b[slot] {
    prove every other in 0..network.count { b[other] <= a[other] } by {
      if b[other] > a[other] {
        (one, two) = (network.terminals()[slot], network.terminals()[other])
        scaling_keeps_order(b[slot] - one.assured + 1, a[slot] - one.assured, two.weight)
        scaling_keeps_order(a[other] - two.assured + 1, b[other] - two.assured, one.weight)
      }
    }

    surplus.equal_if_as_large(b, a)
  }
}
