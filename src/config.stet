// Reads a configuration file, in which # starts a comment that may hold any bytes:
//
//     capacity 1000
//     ranging 40 every 8000
//     terminal 1 assured 100 maximum 600 weight 2
//     terminal 2 assured 100 maximum 600 weight 2 buffer 5000 deadline 40
import ./amounts { Units }
import ./bids { Weight }
import ./network { Id, Interval, Network, Ranging, Terminal, Wait, max_buffer, max_deadline }

// The file is held in memory whole, so the code that reads it stops at this length.
pub const max_bytes = 1024 * 1024

// These are `terminal ID assured N maximum N weight N`, and any queue limits follow them.
const required_terminal_words = 8

table Problem     | message: Str {
  unknown_line    | "expected `capacity N`, `ranging N every N` or `terminal ID assured N maximum N weight N [buffer N] [deadline N]`"
  bad_number      | "an id, a capacity or a rate has to be a whole number from 0 to 4294967295"
  bad_weight      | "a weight has to be a whole number from 1 to 65535"
  bad_buffer      | "a buffer has to be a whole number from 0 to 4294967295"
  bad_deadline    | "a deadline has to be a whole number from 0 to 1000"
  bad_window      | "a ranging window has to be a whole number from 0 to 4294967295"
  bad_interval    | "a ranging interval has to be a whole number from 1 to 4294967295"
  above_maximum   | "the assured rate is above the maximum"
  second_capacity | "the capacity was already given"
  second_ranging  | "the ranging window was already given"
  not_utf8        | "only a comment may have bytes that aren't UTF-8"
  hidden_text     | "a carriage return in a comment would hide the text after it"
}

pub type Invalid = bad_line(number: Int, Problem) | no_capacity | refused(network.Refusal)

Invalid is Shown {
  fn text(self) -> Text {
    match self {
      :bad_line(number, problem) => "line {number}: {problem.message}"
      :no_capacity => "there's no `capacity` line"
      :refused(refusal) => "{refusal}"
    }
  }
}

type Line = blank | capacity(Units) | ranging(Ranging) | terminal(Terminal)

pub fn parse(contents: [u8]) -> Network fails Invalid {
  var capacity: Units? = none, ranging: Ranging? = none, terminals = List<Terminal>()
  for index, line in without_byte_order_marks(contents).split('\n') {
    parsed = parse_line(line) catch problem { fail Invalid.bad_line(index + 1, problem) }
    match parsed {
      :blank => {}
      :capacity(_) if capacity is not none => fail Invalid.bad_line(index + 1, :second_capacity)
      :capacity(units) => capacity = units
      :ranging(_) if ranging is not none => fail Invalid.bad_line(index + 1, :second_ranging)
      :ranging(given) => ranging = given
      :terminal(terminal) => terminals.push(terminal)
    }
  }

  units = capacity else fail Invalid.no_capacity
  Network(units, terminals, ranging) catch refusal { fail Invalid.refused(refusal) }
}

// There are two if a tool has added its own to a file that had one.
fn without_byte_order_marks(contents: [u8]) -> [u8] {
  contents.strip_prefix("\u{feff}\u{feff}") else contents.strip_prefix("\u{feff}") else contents
}

fn parse_line(line: [u8]) -> Line fails Problem {
  (content, comment) = line.cut('#')
  if hides_text(comment else []) { fail Problem.hidden_text }

  text = content.utf8() else fail Problem.not_utf8
  words = text.words().list()
  match words {
    [] => :blank
    ["capacity", units] => :capacity(parse_number(units, Units.of, :bad_number))
    ["ranging", window, "every", interval] => :ranging(Ranging {
      window: parse_number(window, Units.of, :bad_window),
      interval: parse_number(interval, Interval.of, :bad_interval),
    })
    ["terminal", ..] => :terminal(parse_terminal(words))
    else => fail Problem.unknown_line
  }
}

// An editor may show what follows a lone CR as a line of its own, though the comment goes on.
fn hides_text(comment: [u8]) -> Bool {
  (_, some(rest)) = comment.cut('\r') else return false
  rest.any(byte => byte is not ' ' | '\t' | '\r')
}

// The order of these steps decides which message a line with several mistakes gets.
fn parse_terminal(words: [Str]) -> Terminal fails Problem {
  required = words.first_items(required_terminal_words)
  [_, id_word, "assured", assured_word, "maximum", maximum_word, "weight", weight_word] =
    required else fail Problem.unknown_line

  assured = parse_number(assured_word, Units.of, :bad_number)
  maximum = parse_number(maximum_word, Units.of, :bad_number)
  if assured > maximum { fail Problem.above_maximum }

  id = parse_number(id_word, Id.of, :bad_number)
  weight = parse_number(weight_word, Weight.of, :bad_weight)
  (buffer, deadline) = parse_queue_limits(words[required.size..])
  Terminal { id, assured, maximum, weight, buffer, deadline }
}

// Returns the buffer and the deadline. One that's left out has its largest value.
fn parse_queue_limits(words: [Str]) -> (Units, Wait) fails Problem {
  match words {
    [] => (max_buffer, max_deadline)
    ["buffer", buffer] => (parse_number(buffer, Units.of, :bad_buffer), max_deadline)
    ["deadline", deadline] => (max_buffer, parse_number(deadline, Wait.of, :bad_deadline))
    ["buffer", buffer, "deadline", deadline] =>
      (parse_number(buffer, Units.of, :bad_buffer), parse_number(deadline, Wait.of, :bad_deadline))
    else => fail Problem.unknown_line
  }
}

// Fails with `problem` unless the word is a whole number that `in_range` accepts.
fn parse_number<T>(word: Str, in_range: fn(Int) -> T?, problem: Problem) -> T fails Problem {
  number = word.parse_digits(10) else fail problem
  in_range(number) else fail problem
}
