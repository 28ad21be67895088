// Compares the whole output with a model that shares no code with the program.
import sim
import ./config

data ModelTerminal { id: Int, assured: Int, maximum: Int, weight: Int }

fn model_grants(capacity: Int, terminals: [ModelTerminal], requests: [Int]) -> List<Int> {
  all = List.filled_by(terminals.size, i => i)
  assured = all.map(i => min(requests[i], terminals[i].assured))
  var grants = copy assured
  while grants.sum() < capacity {
    hungry = all.filter(i => grants[i] < requests[i] and grants[i] < terminals[i].maximum)
    winner = hungry.min_by(i => {
      (-F64(terminals[i].weight) / F64(grants[i] - assured[i] + 1), terminals[i].id)
    }) else break

    grants[winner] += 1
  }

  grants
}

fn any_terminals(count: Int) -> List<ModelTerminal> {
  List.filled_by(count, i => {
    assured = Sim.below(6)
    weight = sim.one_of([1, 1, 2, 3, 6, 65_535])
    ModelTerminal { id: 3 * i + Sim.below(3), assured, maximum: assured + Sim.below(12), weight }
  })
}

test "a replay agrees with the model" (size: u8, spare: u8, width: VectorWidth) {
  terminals = any_terminals(size % 7)
  capacity = terminals.sum(t => t.assured) + spare % 30
  var text = "capacity {capacity}\n"
  for t in reverse terminals {
    text.add("terminal {t.id} assured {t.assured} maximum {t.maximum} weight {t.weight}\n")
  }

  var run = Replay(config.parse(text), width)
  var all_starved = List<Int>(), all_capped = List<Int>()
  for frame in 1..=4 {
    requests = terminals.map(_ => Sim.below(20))
    grants = model_grants(capacity, terminals, requests)
    var words = List<Text>(), granted = List<Text>(), starved = List<Int>(), capped = List<Int>()
    for i, t in terminals {
      if requests[i] > 0 {
        words.insert(Sim.below(words.size + 1), "{t.id}:{requests[i]}")
      }

      granted.push("{t.id}:{grants[i]}")
      if grants[i] < min(requests[i], t.maximum) { starved.push(t.id) }
      if requests[i] > t.maximum and grants[i] == t.maximum { capped.push(t.id) }
    }

    run.run_frame(words.join(" "))
    expect run.output().utf8()
      == "frame={frame} grants={granted.join(",")} unused={capacity - grants.sum()} "
        + "starved={listed(starved)} capped={listed(capped)}\n"
    all_starved += starved
    all_capped += capped
  }

  var summary = "summary frames=4\n"
  for t in terminals {
    (starved, capped) = (all_starved.count(id => id == t.id), all_capped.count(id => id == t.id))
    summary.add("summary terminal={t.id} starved={starved} capped={capped}\n")
  }

  expect run.summary() == summary
}

fn listed(ids: [Int]) -> Text { ids.map(id => "{id}").join(",") }
