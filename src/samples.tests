// Networks and requests for comparing the vector code with the general code.
import sim
import ./amounts { Amounts, Units, max_terminals }
import ./bids { Weight }
import ./network { Id, Interval, Network, Ranging, Terminal }

// The last two sets have about as many ticks in a round as the vector engine allows.
const weight_sets: List<List<Int>> = [
  [1],
  [1, 2, 4, 10],
  [1, 2, 3, 4, 5, 6, 7, 8, 9, 10, 11, 12],
  [1, 128, 256],
  [180, 181],
  [1, 7, 31, 151],
]

// Returns a network that the vector code can serve.
pub fn any_network() -> Network {
  count = sim.one_of([Sim.below(5), Sim.below(max_terminals), max_terminals])
  capacity = sim.one_of([Sim.below(300), 19_440, 65_534])
  weights = sim.one_of(weight_sets)
  id_step = sim.one_of([1, 8, 511])
  terminals = List.filled_by(count, slot => {
    assured = Sim.below(capacity / count + 1)
    Terminal {
      id: Id(slot * id_step + Sim.below(id_step)),
      assured: Units(assured),
      maximum: Units(assured + Sim.below(sim.one_of([3, 400, 8000, 1 << 31]))),
      weight: Weight(sim.one_of(weights)),
    }
  })

  spare = capacity - terminals.sum(terminal => Int(terminal.assured))
  window = Units(sim.one_of([Sim.below(spare + 1), spare]))
  ranging: Ranging? = if Sim.below(2) == 0 {
    none
  } else {
    Ranging { window, interval: Interval(1 + Sim.below(3)) }
  }

  Network(Units(capacity), terminals, ranging) catch refusal { panic("{refusal}") }
}

pub fn any_requests(network: Network) -> Amounts {
  var requests = [Units(0); max_terminals]
  scale = sim.one_of([2, 20, 300, 3000, 100_000])
  for slot, terminal in network.terminals() {
    rare = sim.one_of([terminal.assured, terminal.maximum, 65_534, 65_535, 65_536, 4_294_967_295])
    requests[slot] = if Sim.below(network.count * 2) == 0 { rare } else { Units(Sim.below(scale)) }
  }

  requests
}

// Returns a line of reports in order of id, from which some terminals are missing.
pub fn any_line(network: Network) -> Text {
  requests = any_requests(network)
  percent_reporting = sim.one_of([3, 50, 90, 100])
  var words = List<Text>()
  for slot, terminal in network.terminals() {
    if Sim.below(100) < percent_reporting { words.push("{terminal.id}:{requests[slot]}") }
  }

  words.join(" ")
}
