// Reads one frame's queue reports, which are a line of ID:UNITS words, such as `1:300 7:45`.
import ./amounts { Amounts, Units, max_terminals }
import ./network { Id, Network }

// A line is held in memory whole, so the code that reads the input stops at this length, which
// counts the line's ending. Without padding, 128 reports take under 3 KB.
pub const max_line_bytes = 1024 * 1024

pub type BadReport =
  | malformed(column: Int)  // A column counts bytes, from 1.
  | unknown_terminal(Id)
  | repeated_terminal(Id)
  | line_too_long

BadReport is Shown {
  fn text(self) -> Text {
    match self {
      :malformed(column) =>
        "expected ID:UNITS at column {column}, with whole numbers from 0 to 4294967295"
      :unknown_terminal(id) => "terminal {id} isn't in the configuration"
      :repeated_terminal(id) => "terminal {id} reports twice"
      :line_too_long => "the line is longer than {max_line_bytes} bytes"
    }
  }
}

pub spec data Report { id: Int, units: Int }

// The reports in a line from `at` on, or none if something there isn't ID:UNITS.
pub spec fn reports_from(line: [u8], at: Int) -> List<Report>? {
  opaque

  require 0 <= at <= line.size
  decreases line.size - at

  start = spaces_end(line, at)
  if start == line.size { return [] }
  (report, end) = try report_at(line, start)
  [report] + try reports_from(line, end)
}

// The report that begins at `start`, and where it ends.
pub spec fn report_at(line: [u8], start: Int) -> (Report, Int)? {
  require 0 <= start <= line.size
  claim if result is some((_, end)) { start < end <= line.size }

  (id, colon) = try number_at(line, start)
  if line.get(colon) != ':' { return none }
  (units, end) = try number_at(line, colon + 1)
  if end < line.size and not line[end].is_space() { return none }
  (Report { id, units }, end)
}

pub spec fn number_at(line: [u8], start: Int) -> (Int, Int)? {
  require 0 <= start <= line.size

  end = digits_end(line, start)
  number = value_of_digits(line[start..end], 10)
  if end > start and number <= u32.max_value() { (number, end) } else { none }
}

pub spec fn spaces_end(line: [u8], at: Int) -> Int {
  require 0 <= at <= line.size
  decreases line.size - at
  claim at <= result <= line.size and every i in at..result { line[i].is_space() }
  claim result == line.size or not line[result].is_space()

  if at < line.size and line[at].is_space() { spaces_end(line, at + 1) } else { at }
}

pub spec fn digits_end(line: [u8], at: Int) -> Int {
  require 0 <= at <= line.size
  decreases line.size - at
  claim at <= result <= line.size and every i in at..result { line[i].is_digit() }
  claim result == line.size or not line[result].is_digit()

  if at < line.size and line[at].is_digit() { digits_end(line, at + 1) } else { at }
}

// Each report is from one of the terminals, and none of those reports twice.
pub spec fn are_acceptable(network: Network, listed: [Report]) -> Bool {
  (every report in listed {
    any terminal in network.terminals() { terminal.id == report.id }
  })
    and every later in 0..listed.size {
      every earlier in 0..later { listed[earlier].id != listed[later].id }
    }
}

// A terminal that sends no report requests nothing.
pub spec fn are_requested(network: Network, listed: [Report], requests: Amounts) -> Bool {
  network.has_terminals_for(requests) and every slot, terminal in network.terminals() {
    (every report in listed {
      if report.id == terminal.id { requests[slot] == report.units }
    }) and (requests[slot] == 0 or any report in listed { report.id == terminal.id })
  }
}

pub fn parse(network: Network, line: [u8]) -> Amounts fails BadReport {
  claim never allocates
  claim never frees
  claim never panics
  claim terminates
  claim succeeds == (reports_from(line, 0) is some(listed) and are_acceptable(network, listed))
  claim if succeeds {
    reports_from(line, 0) is some(listed) and are_requested(network, listed, result)
  }

  var requests = [Units(0); max_terminals], has_reported = [false; max_terminals]
  var at: Size = 0, next_slot: Size = 0
  spec var done = List<Report>()
  loop {
    invariant (reports_from(line, 0) is none) == (reports_from(line, at) is none)
    invariant if reports_from(line, at) is some(rest) { reports_from(line, 0) == done + rest }
    invariant are_acceptable(network, done) and are_requested(network, done, requests)
    invariant every slot, terminal in network.terminals() {
      has_reported[slot] == any report in done { report.id == terminal.id }
    }

    decreases line.size - at

    skip_spaces(line, edit at)
    if at >= line.size { return requests }

    start = at
    (id, units) = read_report(line, edit at) else fail :malformed(start + 1)
    spec done += [Report { id, units }]

    slot = network.slot_of(id, next_slot) else fail :unknown_terminal(id)
    if has_reported[slot] { fail :repeated_terminal(id) }
    has_reported[slot] = true
    requests[slot] = units
    next_slot = slot + 1
  }
}

inline fn skip_spaces(line: [u8], edit at: Size) {
  proved require at <= line.size
  claim at == spaces_end(line, old at)

  while at < line.size and line[at].is_space() { at += 1 }
}

inline fn read_report(line: [u8], edit at: Size) -> (Id, Units)? {
  proved require at <= line.size
  claim (result is none) == (report_at(line, old at) is none)
  claim if result is some((id, units)) {
    report_at(line, old at) == (Report { id, units }, Int(at))
  }

  id = try read_number(line, edit at)
  if line.get(at) != ':' { return none }
  at += 1

  units = try read_number(line, edit at)
  if at < line.size and not line[at].is_space() { return none }
  (id, units)
}

inline fn read_number(line: [u8], edit at: Size) -> u32? {
  proved require at <= line.size
  claim (result is none) == (number_at(line, old at) is none)
  claim if result is some(number) { number_at(line, old at) == (Int(number), Int(at)) }

  start = at
  var number: u32 = 0
  while at < line.size and line[at].is_digit() {
    invariant start <= at <= digits_end(line, start)
    invariant number == value_of_digits(line[start..at], 10)

    proof more_digits_are_more(line[start..digits_end(line, start)], at + 1 - start)
    number = try u32.of(Int(number) * 10 + (line[at] - '0'))
    at += 1
  }

  if at == start { none } else { number }
}

proof fn more_digits_are_more(digits: [u8], count: Int) {
  require 0 <= count <= digits.size
  claim value_of_digits(digits[..count], 10) <= value_of_digits(digits, 10)

  if count < digits.size { more_digits_are_more(digits[..digits.size - 1], count) }
}
