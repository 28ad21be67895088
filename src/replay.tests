// Compares the whole output with a model that shares no code with the program.
import sim
import ./amounts { max_terminals }
import ./config
import ./model {
  ModelFrame, ModelRanging, ModelTerminal, any_terminals, config_text, shuffled_reports,
}
import ./network { Terminal }
import ./samples

fn Replay.output_for(edit self, line: [u8]) -> Text {
  var out = [u8('?'); frame_line.max_bytes]
  size = @run_frame(line, edit out)
  out[..size].utf8_lossy()
}

test "a replay agrees with the model" (size: u8, spare: u8, is_general: Bool) {
  expect_the_models_output(any_terminals(size % 7, 0), spare % 30, is_general)
}

test "a full network agrees with the model, however long its ids are" (spare: u8) {
  first_id = sim.one_of([0, 9900, 65_400, 999_999_900, (1 << 32) - 3 * max_terminals])
  expect_the_models_output(any_terminals(max_terminals, first_id), spare, is_general: true)
}

fn expect_the_models_output(terminals: [ModelTerminal], spare: Int, is_general: Bool) {
  capacity = terminals.sum(t => t.assured) + spare
  var ranging = ModelRanging.any(spare)
  var run = Replay(config.parse(config_text(capacity, ranging, terminals, _ => "")))
  if is_general { run.vectors = none }
  var all_starved = List<Int>(), all_capped = List<Int>()
  for frame in 1..=4 {
    requests = terminals.map(_ => Sim.below(20))
    expected = ModelFrame(frame, capacity - ranging.next_frame(), terminals, requests)
    expect run.output_for(shuffled_reports(terminals, requests)) == "{expected.line}\n"
    all_starved += expected.starved
    all_capped += expected.capped
  }

  var summary = "summary frames=4\n"
  for t in terminals {
    (starved, capped) = (all_starved.count(id => id == t.id), all_capped.count(id => id == t.id))
    summary.add("summary terminal={t.id} starved={starved} capped={capped}\n")
  }

  expect run.summary() == summary
}

fn expect_same_output(network: Network, lines: [Text]) {
  var fast = Replay(network), general = Replay { ..Replay(network), vectors: none }
  expect fast.vectors is not none
  for line in lines { expect fast.output_for(line) == general.output_for(line) }
  expect fast.summary() == general.summary()
}

test "the vector code writes what the general code does" (_run: u8) {
  network = samples.any_network()
  expect_same_output(network, List.filled_by(6, _ => samples.any_line(network)))
}

test "grants of every length are written in full" {
  terminals = List.filled_by(max_terminals, slot => {
    Terminal { id: u32(65_407 + slot), assured: 0, maximum: 65_535, weight: 1 }
  })

  sizes = [0, 9, 10, 99, 100, 999, 1000, 9999, 10_000, 10_001, 60_606, 65_534, 65_535]
  id = each(65_407, 65_411, 65_412, 65_534)
  expect_same_output(Network(65_534, terminals), sizes.map(units => "{id}:{units}"))
}
