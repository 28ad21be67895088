import sim
import ./network { Id, Terminal }
import ./samples

fn network_of(ids: [Int]) -> Network {
  Network(10, ids.map(id => Terminal { id: Id(id), assured: 0, maximum: 9, weight: 1 }))
}

fn parser_for(network: Network) -> Parser { Parser.of(network) else panic("the ids should fit") }

fn parse_generally(network: Network, line: [u8]) -> Rows fails reports.BadReport {
  rows.narrow_all(reports.parse(network, line))
}

// Returns whether the vector code read the line itself. If it did, it has to be right.
fn Parser.reads(edit self, network: Network, line: [u8]) -> Bool {
  requests = @parse(line) else return false
  expect requests == parse_generally(network, line)
  true
}

test "a line in order is read in vectors, unless a number is too long" (_run: u8) {
  network = samples.any_network()
  var parser = parser_for(network)
  for _ in 0..6 {
    line = samples.any_line(network)
    is_usual = line.words().all(word => (word.cut(':').1 else "").size <= 5)
    expect parser.reads(network, line + sim.one_of(["", " ", "\r"])) == is_usual
  }
}

test "a damaged line is never misread" (_run: u8) {
  network = samples.any_network()
  var parser = parser_for(network), line = copy samples.any_line(network).bytes
  for _ in 0..4 {
    at = Sim.below(line.size + 1)
    if at < line.size and Sim.below(2) == 0 { line.remove(at) }
    if Sim.below(3) > 0 { line.insert(at, sim.one_of("0159: \t/;\u{b0}".bytes)) }
    _ = parser.reads(network, line)
    _ = parse_generally(network, line) catch _ { rows.all_zero }
  }
}

test "a number is read the same wherever it falls in a chunk" {
  network = network_of(List.filled_by(40, id => id) + [65_534])
  var parser = parser_for(network)
  units = each("0", "10", "100", "1000", "00007", "10000", "65534", "65535", "65536", "99999")
  for before in 0..40 {
    others = List.filled_by(before, id => "{id}:{id % 3 * 9} ").join("")
    expect parser.reads(network, "{others}65534:{units}")
    expect not parser.reads(network, "{others}65534:{units}00000")
  }
}

test "the longest and the most crowded lines are read" {
  (first, units) = each((65_407, 99_999), (0, 0))
  ids = List.filled_by(max_terminals, slot => first + slot)
  network = network_of(ids)
  var parser = parser_for(network)
  line = ids.map(id => "{id}:{units}").join(" ")
  expect parser.reads(network, line)
  expect not parser.reads(network, "{line} {first}:1")
}

test "a bad line is left to the general code" {
  network = network_of([0, 2, 5])
  line = each("2", "2:", ":1", "2::1", "2 1", "2:1:5:1", "2:1 2:1", "3:1", "65535:1", "65538:1")
  var parser = parser_for(network)
  expect not parser.reads(network, line)
}

expect Parser.of(network_of([1, 65_535])) is none
