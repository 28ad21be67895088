// Compares the whole output with a model that keeps each unit by itself.
import sim
import ./config
import ./model { ModelTerminal, any_terminals, listed, model_grants }

fn QueueReplay.output_for(edit self, line: [u8]) -> Text {
  var out = [u8('?'); queue_line.max_bytes]
  size = @run_frame(line, edit out)
  out[..size].utf8_lossy()
}

// Each unit is the number of the frame in which it arrived.
data ModelQueue { buffer: Int, deadline: Int, units: List<Int> = [] }

data Model { capacity: Int, terminals: List<ModelTerminal>, queues: List<ModelQueue> }

fn Model.any(count: Int, first_id: Int, spare: Int) -> Model {
  terminals = any_terminals(count, first_id)
  queues = terminals.map(_ => ModelQueue {
    buffer: sim.one_of([0, 1, Sim.below(60), 4_294_967_295]),
    deadline: sim.one_of([0, 1, Sim.below(8), 1000]),
  })

  Model { capacity: terminals.sum(t => t.assured) + spare, terminals, queues }
}

fn Model.config_text(self) -> Text {
  var text = "capacity {@capacity}\n"
  for i, t in reverse @terminals {
    text.add("terminal {t.id} assured {t.assured} maximum {t.maximum} weight {t.weight} ")
    text.add("buffer {@queues[i].buffer} deadline {@queues[i].deadline}\n")
  }

  text
}

fn Model.line_for(edit self, frame: Int, arrivals: [Int]) -> Text {
  var dropped = List<Text>()
  for i, t in @terminals {
    edit q = @queues[i]
    var lost = 0
    for _ in 0..arrivals[i] {
      if q.units.size < q.buffer { q.units.push(frame) } else { lost += 1 }
    }

    if lost > 0 { dropped.push("{t.id}:{lost}") }
  }

  requests = @queues.map(q => q.units.size)
  grants = model_grants(@capacity, @terminals, requests)
  var granted = List<Text>(), queued = List<Text>(), expired = List<Text>()
  var starved = List<Int>(), capped = List<Int>()
  for i, t in @terminals {
    edit q = @queues[i]
    for _ in 0..grants[i] { q.units.remove(0) }
    deadline = q.deadline
    lost = q.units.count(arrived_in => frame - arrived_in >= deadline)
    q.units.retain(arrived_in => frame - arrived_in < deadline)

    granted.push("{t.id}:{grants[i]}")
    queued.push("{t.id}:{q.units.size}")
    if lost > 0 { expired.push("{t.id}:{lost}") }
    if grants[i] < min(requests[i], t.maximum) { starved.push(t.id) }
    if requests[i] > t.maximum and grants[i] == t.maximum { capped.push(t.id) }
  }

  "frame={frame} grants={granted.join(",")} unused={@capacity - grants.sum()} "
    + "starved={listed(starved)} capped={listed(capped)} "
    + "queued={queued.join(",")} dropped={dropped.join(",")} expired={expired.join(",")}\n"
}

fn expect_the_models_output(take model: Model, frames: Int) {
  var run = QueueReplay(config.parse(model.config_text()))
  for frame in 1..=frames {
    most = sim.one_of([1, 4, 40])
    arrivals = model.terminals.map(_ => Sim.below(most))
    var words = List<Text>()
    for i, t in model.terminals {
      if arrivals[i] > 0 {
        words.insert(Sim.below(words.size + 1), "{t.id}:{arrivals[i]}")
      }
    }

    expect run.output_for(words.join(" ")) == model.line_for(frame, arrivals)
  }
}

test "a replay with queues agrees with the model" (size: u8, spare: u8, frames: u8) {
  expect_the_models_output(Model.any(size % 7, 0, spare % 30), frames % 30)
}

test "a full network's queues agree with the model" (spare: u8) {
  first_id = sim.one_of([0, (1 << 32) - 3 * max_terminals])
  expect_the_models_output(Model.any(max_terminals, first_id, spare), 4)
}
