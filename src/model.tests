// A model of a replay's input and of each frame's output, which shares no code with the program.
import sim

pub data ModelTerminal { id: Int, assured: Int, maximum: Int, weight: Int }

fn model_grants(capacity: Int, terminals: [ModelTerminal], requests: [Int]) -> List<Int> {
  all = List.filled_by(terminals.size, i => i)
  assured = all.map(i => min(requests[i], terminals[i].assured))
  var grants = copy assured
  while grants.sum() < capacity {
    hungry = all.filter(i => grants[i] < requests[i] and grants[i] < terminals[i].maximum)
    winner = hungry.min_by(i => {
      (-F64(terminals[i].weight) / F64(grants[i] - assured[i] + 1), terminals[i].id)
    }) else break

    grants[winner] += 1
  }

  grants
}

// `starved` and `capped` have ids, and `line` has no ending.
pub data ModelFrame { grants: List<Int>, starved: List<Int>, capped: List<Int>, line: Text }

pub fn ModelFrame.new(
  number: Int,
  capacity: Int,
  terminals: [ModelTerminal],
  requests: [Int],
) -> ModelFrame {
  grants = model_grants(capacity, terminals, requests)
  var granted = List<Text>(), starved = List<Int>(), capped = List<Int>()
  for i, t in terminals {
    granted.push("{t.id}:{grants[i]}")
    if grants[i] < min(requests[i], t.maximum) { starved.push(t.id) }
    if requests[i] > t.maximum and grants[i] == t.maximum { capped.push(t.id) }
  }

  line = "frame={number} grants={granted.join(",")} unused={capacity - grants.sum()} "
    + "starved={listed(starved)} capped={listed(capped)}"
  ModelFrame { grants, starved, capped, line }
}

fn listed(ids: [Int]) -> Text { ids.map(id => "{id}").join(",") }

pub fn any_terminals(count: Int, first_id: Int) -> List<ModelTerminal> {
  List.filled_by(count, i => {
    assured = Sim.below(6)
    weight = sim.one_of([1, 1, 2, 3, 6, 65_535])
    id = first_id + 3 * i + Sim.below(3)
    ModelTerminal { id, assured, maximum: assured + Sim.below(12), weight }
  })
}

// The next ranging frame is found by counting down, where the program divides.
pub data ModelRanging { config_line: Text, window: Int, interval: Int, frames_to_go: Int }

// Half of all networks have no ranging line.
pub fn ModelRanging.any(spare: Int) -> ModelRanging {
  if Sim.below(2) == 0 {
    return ModelRanging { config_line: "", window: 0, interval: 1, frames_to_go: 1 }
  }

  window = sim.one_of([Sim.below(spare + 1), spare])
  interval = sim.one_of([1, 2, 3, 4, 4_294_967_295])
  config_line = "ranging {window} every {interval}\n"
  ModelRanging { config_line, window, interval, frames_to_go: interval }
}

// Goes on to the next frame, and returns the units that it keeps back.
pub fn ModelRanging.next_frame(edit self) -> Int {
  @frames_to_go -= 1
  if @frames_to_go > 0 { return 0 }

  @frames_to_go = @interval
  @window
}

// The lines are out of order. Each terminal's ends with the `ending` for its index.
pub fn config_text(
  capacity: Int,
  ranging: ModelRanging,
  terminals: [ModelTerminal],
  ending: fn(Int) -> Text,
) -> Text {
  var lines: List<Text> = ["capacity {capacity}\n"]
  lines.insert(Sim.below(2), ranging.config_line)
  for i, t in reverse terminals {
    rates = "assured {t.assured} maximum {t.maximum}"
    lines.push("terminal {t.id} {rates} weight {t.weight}{ending(i)}\n")
  }

  lines.join("")
}

// Returns a line of reports in any order, which leaves out the terminals that have no units.
pub fn shuffled_reports(terminals: [ModelTerminal], units: [Int]) -> Text {
  var words = List<Text>()
  for i, t in terminals {
    if units[i] > 0 { words.insert(Sim.below(words.size + 1), "{t.id}:{units[i]}") }
  }

  words.join(" ")
}
