// Reads one frame's queue reports, which are a line of ID:UNITS words, such as `1:300 7:45`.
import ./bids { Units, max_terminals }
import ./engine { Amounts }
import ./network { Id, Network }

// A column counts bytes, from 1.
pub type BadReport = malformed(column: Int) | unknown_terminal(Id) | repeated_terminal(Id)

BadReport is Shown {
  fn text(self) -> Text {
    match self {
      :malformed(column) =>
        "expected ID:UNITS at column {column}, with whole numbers from 0 to 4294967295"
      :unknown_terminal(id) => "terminal {id} isn't in the configuration"
      :repeated_terminal(id) => "terminal {id} reports twice"
    }
  }
}

// A terminal that sends no report requests nothing.
pub fn parse(network: Network, line: [u8]) -> Amounts fails BadReport {
  claim never allocates
  claim never frees
  claim never panics

  var requests = [Units(0); max_terminals], has_reported = [false; max_terminals]
  var at: Size = 0, next_slot: Size = 0
  loop {
    while at < line.size and line[at].is_space() { at += 1 }
    if at >= line.size { return requests }

    start = at
    (id, units) = read_report(line, edit at) else fail :malformed(start + 1)
    slot = network.slot_of(id, next_slot) else fail :unknown_terminal(id)
    if has_reported[slot] { fail :repeated_terminal(id) }
    has_reported[slot] = true
    requests[slot] = units
    next_slot = slot + 1
  }
}

inline fn read_report(line: [u8], edit at: Size) -> (Id, Units)? {
  id = try read_number(line, edit at)
  if line.get(at) != ':' { return none }
  at += 1

  units = try read_number(line, edit at)
  if at < line.size and not line[at].is_space() { return none }
  (id, units)
}

inline fn read_number(line: [u8], edit at: Size) -> u32? {
  start = at
  var number: u32 = 0
  while at < line.size and line[at].is_digit() {
    number = try u32.of(Int(number) * 10 + (line[at] - '0'))
    at += 1
  }

  if at == start { none } else { number }
}
