// Reads a configuration file, in which # starts a comment that may hold any bytes:
//
//     capacity 1000
//     ranging 40 every 8000
//     terminal 1 assured 100 maximum 600 weight 2
//     terminal 2 assured 100 maximum 600 weight 2 buffer 5000 deadline 40
import ./bids { Units, Weight }
import ./network { Interval, Network, Ranging, Terminal, Wait }

// The file is held in memory whole, so the code that reads it stops at this length.
pub const max_bytes = 1024 * 1024

table Problem     | message: Str {
  unknown_line    | "expected `capacity N`, `ranging N every N` or `terminal ID assured N maximum N weight N [buffer N] [deadline N]`"
  bad_number      | "an id, a capacity or a rate has to be a whole number from 0 to 4294967295"
  bad_weight      | "a weight has to be a whole number from 1 to 65535"
  bad_buffer      | "a buffer has to be a whole number from 0 to 4294967295"
  bad_deadline    | "a deadline has to be a whole number from 0 to 1000"
  bad_window      | "a ranging window has to be a whole number from 0 to 4294967295"
  bad_interval    | "a ranging interval has to be a whole number from 1 to 4294967295"
  above_maximum   | "the assured rate is above the maximum"
  second_capacity | "the capacity was already given"
  second_ranging  | "the ranging window was already given"
  not_utf8        | "only a comment may have bytes that aren't UTF-8"
  hidden_text     | "a carriage return in a comment would hide the text after it"
}

pub type Invalid = bad_line(number: Int, Problem) | no_capacity | refused(network.Refusal)

Invalid is Shown {
  fn text(self) -> Text {
    match self {
      :bad_line(number, problem) => "line {number}: {problem.message}"
      :no_capacity => "there's no `capacity` line"
      :refused(refusal) => "{refusal}"
    }
  }
}

type Line = blank | capacity(Units) | ranging(Ranging) | terminal(Terminal)

pub fn parse(contents: [u8]) -> Network fails Invalid {
  var capacity: Units? = none, ranging: Ranging? = none, terminals = List<Terminal>()
  for index, line in without_byte_order_marks(contents).split('\n') {
    parsed = parse_line(line) catch problem { fail Invalid.bad_line(index + 1, problem) }
    match parsed {
      :blank => {}
      :capacity(_) if capacity is not none => fail Invalid.bad_line(index + 1, :second_capacity)
      :capacity(units) => capacity = units
      :ranging(_) if ranging is not none => fail Invalid.bad_line(index + 1, :second_ranging)
      :ranging(given) => ranging = given
      :terminal(terminal) => terminals.push(terminal)
    }
  }

  units = capacity else fail Invalid.no_capacity
  Network(units, terminals, ranging) catch refusal { fail Invalid.refused(refusal) }
}

// There are two if a tool has added its own to a file that had one.
fn without_byte_order_marks(contents: [u8]) -> [u8] {
  contents.strip_prefix("\u{feff}\u{feff}") else contents.strip_prefix("\u{feff}") else contents
}

fn parse_line(line: [u8]) -> Line fails Problem {
  (content, comment) = line.cut('#')
  if hides_text(comment else []) { fail Problem.hidden_text }

  text = content.utf8() else fail Problem.not_utf8
  words = text.words().list()
  match words {
    [] => :blank
    ["capacity", units] => :capacity(parse_number(units))
    ["ranging", window, "every", interval] =>
      :ranging(Ranging { window: parse_window(window), interval: parse_interval(interval) })
    ["terminal", id, "assured", assured, "maximum", maximum, "weight", weight, ..] =>
      :terminal(with_queue_limits(parse_terminal(id, assured, maximum, weight), words[8..]))
    else => fail Problem.unknown_line
  }
}

// An editor may show what follows a lone CR as a line of its own, though the comment goes on.
fn hides_text(comment: [u8]) -> Bool {
  (_, some(rest)) = comment.cut('\r') else return false
  rest.any(byte => byte is not ' ' | '\t' | '\r')
}

fn parse_terminal(id: Str, assured: Str, maximum: Str, weight: Str) -> Terminal fails Problem {
  (low, high) = (parse_number(assured), parse_number(maximum))
  if low > high { fail Problem.above_maximum }
  Terminal { id: parse_number(id), assured: low, maximum: high, weight: parse_weight(weight) }
}

fn with_queue_limits(terminal: Terminal, words: [Str]) -> Terminal fails Problem {
  match words {
    [] => terminal
    ["buffer", buffer] => Terminal { ..terminal, buffer: parse_buffer(buffer) }
    ["deadline", deadline] => Terminal { ..terminal, deadline: parse_deadline(deadline) }
    ["buffer", buffer, "deadline", deadline] => Terminal {
      ..terminal,
      buffer: parse_buffer(buffer),
      deadline: parse_deadline(deadline),
    }
    else => fail Problem.unknown_line
  }
}

fn parse_number(word: Str) -> u32 fails Problem {
  number = word.parse_digits(10) else fail Problem.bad_number
  u32.of(number) else fail Problem.bad_number
}

fn parse_weight(word: Str) -> Weight fails Problem {
  number = word.parse_digits(10) else fail Problem.bad_weight
  Weight.of(number) else fail Problem.bad_weight
}

fn parse_buffer(word: Str) -> Units fails Problem {
  parse_number(word) catch _ { fail Problem.bad_buffer }
}

fn parse_deadline(word: Str) -> Wait fails Problem {
  number = word.parse_digits(10) else fail Problem.bad_deadline
  Wait.of(number) else fail Problem.bad_deadline
}

fn parse_window(word: Str) -> Units fails Problem {
  parse_number(word) catch _ { fail Problem.bad_window }
}

fn parse_interval(word: Str) -> Interval fails Problem {
  number = word.parse_digits(10) else fail Problem.bad_interval
  Interval.of(number) else fail Problem.bad_interval
}
