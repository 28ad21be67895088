import sim
import ./amounts { Units, max_terminals }
import ./bids { Weight }
import ./network { Id }
import ./samples

fn expect_same_grants(network: Network, capacity: Units, requests: Amounts) {
  rates = Rates.of(network) else panic("the network should fit")
  grants = rates.schedule(u16(capacity), rows.narrow_all(requests)).grants
  expect grants.map(units => Units(units)) == engine.grant(network, capacity, requests)[..]
}

fn unlimited(capacity: Units, weights: [Weight]) -> Network {
  Network(capacity, List.filled_by(weights.size, slot => {
    Terminal { id: Id(slot), assured: 0, maximum: Units.max_value(), weight: weights[slot] }
  }))
}

test "the grants match the general engine's" (_run: u8) {
  network = samples.any_network()
  for _ in 0..8 {
    expect_same_grants(network, network.capacity, samples.any_requests(network))
  }
}

test "they match in a smaller frame too, down to one that's all assured" (_run: u8) {
  network = samples.any_network()
  assured = network.terminals().sum(terminal => Int(terminal.assured))
  for capacity in [assured, assured + Sim.below(network.capacity - assured + 1)] {
    expect_same_grants(network, Units(capacity), samples.any_requests(network))
  }
}

test "the largest capacity and weights that fit give the same grants" {
  weights: List<Weight> = each([1], [1, 32_767], [1, 32_767, 32_767], [151, 217])
  capacity: Units = each(0, 1, 367, 32_767, 32_768, 65_533, 65_534)
  requests = [Units(each(1, 32_767, 1 << 31)); max_terminals]
  expect_same_grants(unlimited(capacity, weights), capacity, requests)
}

test "a network with larger numbers is left to the general engine" {
  expect Rates.of(unlimited(65_535, [1])) is none
  expect Rates.of(unlimited(100, [32_768])) is none
  expect Rates.of(unlimited(100, [181, 182])) is none
  expect Rates.of(unlimited(100, [1, 1, 32_767, 32_767])) is none
}
