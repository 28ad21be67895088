// Why the rules leave no choice of grants.
part of engine

// If one terminal had more in `a`, another would have more in `b`, and each of those two units
// would go before the other.
proof fn none_has_more(
  network: Network,
  capacity: Units,
  requests: Amounts,
  a: [Units],
  b: [Units],
  slot: Int,
) {
  require keeps_the_rules(network, capacity, requests, a)
  require keeps_the_rules(network, capacity, requests, b)
  require 0 <= slot < network.count
  claim a[slot] <= b[slot]

  if a[slot] > b[slot] {
    prove every other in 0..network.count { b[other] <= a[other] }
  }
}
