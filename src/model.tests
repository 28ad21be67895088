// A model of one frame's grants, which shares no code with the program.
import sim

pub data ModelTerminal { id: Int, assured: Int, maximum: Int, weight: Int }

pub fn model_grants(capacity: Int, terminals: [ModelTerminal], requests: [Int]) -> List<Int> {
  all = List.filled_by(terminals.size, i => i)
  assured = all.map(i => min(requests[i], terminals[i].assured))
  var grants = copy assured
  while grants.sum() < capacity {
    hungry = all.filter(i => grants[i] < requests[i] and grants[i] < terminals[i].maximum)
    winner = hungry.min_by(i => {
      (-F64(terminals[i].weight) / F64(grants[i] - assured[i] + 1), terminals[i].id)
    }) else break

    grants[winner] += 1
  }

  grants
}

pub fn any_terminals(count: Int, first_id: Int) -> List<ModelTerminal> {
  List.filled_by(count, i => {
    assured = Sim.below(6)
    weight = sim.one_of([1, 1, 2, 3, 6, 65_535])
    id = first_id + 3 * i + Sim.below(3)
    ModelTerminal { id, assured, maximum: assured + Sim.below(12), weight }
  })
}

// The next ranging frame is found by counting down, where the program divides.
pub data ModelRanging { config_line: Text, window: Int, interval: Int, frames_to_go: Int }

// Half of all networks have no ranging line.
pub fn ModelRanging.any(spare: Int) -> ModelRanging {
  if Sim.below(2) == 0 {
    return ModelRanging { config_line: "", window: 0, interval: 1, frames_to_go: 1 }
  }

  window = sim.one_of([Sim.below(spare + 1), spare])
  interval = sim.one_of([1, 2, 3, 4, 4_294_967_295])
  config_line = "ranging {window} every {interval}\n"
  ModelRanging { config_line, window, interval, frames_to_go: interval }
}

// Goes on to the next frame, and returns the units that it keeps back.
pub fn ModelRanging.next_frame(edit self) -> Int {
  @frames_to_go -= 1
  if @frames_to_go > 0 { return 0 }

  @frames_to_go = @interval
  @window
}

pub fn listed(ids: [Int]) -> Text { ids.map(id => "{id}").join(",") }
