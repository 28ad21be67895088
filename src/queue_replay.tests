// Compares the whole output with a model that keeps each unit by itself.
import sim
import ./config
import ./model {
  ModelFrame, ModelRanging, ModelTerminal, any_terminals, config_text, shuffled_reports,
}

fn QueueReplay.output_for(edit self, line: [u8]) -> Text {
  var out = [u8('?'); queue_line.max_bytes]
  size = @run_frame(line, edit out)
  out[..size].utf8_lossy()
}

// Each unit is the number of the frame in which it arrived.
data ModelQueue {
  buffer: Int,
  deadline: Int,
  units: List<Int> = [],
  waits: List<Int> = [],
  requests: List<Int> = [],
  arrived: Int = 0,
  dropped: Int = 0,
  expired: Int = 0,
  starved: Int = 0,
  capped: Int = 0,
}

data Model {
  capacity: Int,
  ranging: ModelRanging,
  terminals: List<ModelTerminal>,
  queues: List<ModelQueue>,
}

fn Model.any(count: Int, first_id: Int, spare: Int) -> Model {
  terminals = any_terminals(count, first_id)
  queues = terminals.map(_ => ModelQueue {
    buffer: sim.one_of([0, 1, Sim.below(60), 4_294_967_295]),
    deadline: sim.one_of([0, 1, Sim.below(8), 1000]),
  })

  Model {
    capacity: terminals.sum(t => t.assured) + spare,
    ranging: ModelRanging.any(spare),
    terminals,
    queues,
  }
}

fn Model.configuration(self) -> Text {
  config_text(@capacity, @ranging, @terminals, i => {
    " buffer {@queues[i].buffer} deadline {@queues[i].deadline}"
  })
}

fn Model.line_for(edit self, frame: Int, arrivals: [Int]) -> Text {
  var dropped = List<Text>()
  for i, t in @terminals {
    edit q = @queues[i]
    var lost = 0
    for _ in 0..arrivals[i] {
      if q.units.size < q.buffer { q.units.push(frame) } else { lost += 1 }
    }

    q.arrived += arrivals[i]
    q.dropped += lost
    if lost > 0 { dropped.push("{t.id}:{lost}") }
  }

  requests = @queues.map(q => q.units.size)
  scheduled = ModelFrame(frame, @capacity - @ranging.next_frame(), @terminals, requests)
  var queued = List<Text>(), expired = List<Text>()
  for i, t in @terminals {
    edit q = @queues[i]
    for _ in 0..scheduled.grants[i] { q.waits.push(frame - q.units.remove(0)) }
    deadline = q.deadline
    lost = q.units.count(arrived_in => frame - arrived_in >= deadline)
    q.units.retain(arrived_in => frame - arrived_in < deadline)

    queued.push("{t.id}:{q.units.size}")
    if lost > 0 { expired.push("{t.id}:{lost}") }

    q.requests.push(requests[i])
    q.expired += lost
    q.starved += Int(scheduled.starved.has(t.id))
    q.capped += Int(scheduled.capped.has(t.id))
  }

  "{scheduled.line} "
    + "queued={queued.join(",")} dropped={dropped.join(",")} expired={expired.join(",")}\n"
}

fn Model.summary(self, frames: Int) -> Text {
  var text = "summary frames={frames} arrived={@queues.sum(q => q.arrived)} "
    + "granted={@queues.sum(q => q.waits.size)} dropped={@queues.sum(q => q.dropped)} "
    + "expired={@queues.sum(q => q.expired)} queued={@queues.sum(q => q.units.size)}\n"
  for i, q in @queues {
    text.add("summary terminal={@terminals[i].id} starved={q.starved} capped={q.capped} ")
    text.add("arrived={q.arrived} granted={q.waits.size} dropped={q.dropped} expired={q.expired} ")
    text.add("queued={q.units.size} peak={q.requests.max() else 0} ")
    if q.waits.max() is some(longest) {
      mean = (F64(100 * q.waits.sum()) / F64(q.waits.size)).round() / 100.0
      text.add("mean_wait={mean.to_fixed(2)} max_wait={longest}\n")
    } else {
      text.add("mean_wait=none max_wait=none\n")
    }
  }

  text
}

fn expect_the_models_output(take model: Model, frames: Int) {
  var run = QueueReplay(config.parse(model.configuration()))
  for frame in 1..=frames {
    most = sim.one_of([1, 4, 40])
    arrivals = model.terminals.map(_ => Sim.below(most))
    line = shuffled_reports(model.terminals, arrivals)
    expect run.output_for(line) == model.line_for(frame, arrivals)
  }

  expect run.summary() == model.summary(frames)
}

test "a replay with queues agrees with the model" (size: u8, spare: u8, frames: u8) {
  expect_the_models_output(Model.any(size % 7, 0, spare % 30), frames % 30)
}

test "a full network's queues agree with the model" (spare: u8) {
  first_id = sim.one_of([0, (1 << 32) - 3 * max_terminals])
  expect_the_models_output(Model.any(max_terminals, first_id, spare), 4)
}

test "the summary adds up a full network exactly, beyond 64 bits" {
  (n, queued) = (i128(1 << 62), Units.max_value())
  totals = Totals { arrived: 6 * n + queued, granted: n, dropped: 2 * n, expired: 3 * n, queued }
  expect unit_counts([totals; max_terminals])
    == "arrived=3541774862701989724032 granted=590295810358705651712 "
      + "dropped=1180591620717411303424 expired=1770887431076116955136 queued=549755813760"
}

fn mean_wait(total_wait: i128, granted: i128) -> Text {
  waits(Totals { total_wait, granted }).trim_prefix("mean_wait=").cut(' ').0
}

test mean_wait {
  0, 0       => "none"
  0, 5       => "0.00"
  1, 200     => "0.01"
  1, 201     => "0.00"
  1, 8       => "0.13"
  201, 200   => "1.01"
  1999, 2000 => "1.00"
  3000, 3    => "1000.00"
}

test "a mean is rounded exactly, however large its totals are" {
  scale = i128(1 << 60) * (1 << 25)
  expect mean_wait(199_999 * scale, 200 * scale) == "1000.00"
  expect mean_wait(199_999 * scale - 1, 200 * scale) == "999.99"
}
