test "comments, spacing, line endings and the order of lines don't matter" {
  parsed = parse(
    "\u{feff}# Two terminals\r\n\r\n terminal 9\tassured 0 maximum 4294967295 weight 65535\r\n"
      + "capacity  50 # per frame\nterminal 2 assured 50 maximum 50 weight 1"
  )

  expect parsed.capacity == 50
  expect parsed.terminals() == [
    Terminal { id: 2, assured: 50, maximum: 50, weight: 1 },
    Terminal { id: 9, assured: 0, maximum: 4_294_967_295, weight: 65_535 },
  ]
}

fn problem_in(line: Str) -> Problem? {
  _ = parse("capacity 10\n{line}") catch e {
    return if e is :bad_line(2, problem) { problem } else { none }
  }

  none
}

test problem_in {
  "capacity 10"                                      => :second_capacity
  "capacity"                                         => :unknown_line
  "terminal 1 maximum 2 assured 1 weight 1"          => :unknown_line
  "terminal 1 assured 1 maximum 2 weight 1 extra"    => :unknown_line
  "terminal one assured 1 maximum 2 weight 1"        => :bad_number
  "terminal 1 assured -1 maximum 2 weight 1"         => :bad_number
  "terminal 1 assured 1 maximum 4294967296 weight 1" => :bad_number
  "terminal 1 assured 3 maximum 2 weight 1"          => :above_maximum
  "terminal 1 assured 1 maximum 2 weight 0"          => :bad_weight
  "terminal 1 assured 1 maximum 2 weight 65536"      => :bad_weight
  "terminal 1 assured 1 maximum 2 weight 1.5"        => :bad_weight
}

const plain_terminal = "terminal 1 assured 1 maximum 2 weight 1"

fn buffer_and_deadline(ending: Str) -> (Int, Int) {
  terminal = parse("capacity 10\n{plain_terminal} {ending}").terminals()[0]
  (terminal.buffer, terminal.deadline)
}

test buffer_and_deadline {
  ""                                => (4_294_967_295, 1000)
  "buffer 0"                        => (0, 1000)
  "deadline 0"                      => (4_294_967_295, 0)
  "buffer 12 deadline 2"            => (12, 2)
  "buffer 12 # deadline 2"          => (12, 1000)
  "buffer 4294967295 deadline 1000" => (4_294_967_295, 1000)
}

fn problem_in_ending(ending: Str) -> Problem? { problem_in("{plain_terminal} {ending}") }

test problem_in_ending {
  "buffer 4294967296"         => :bad_buffer
  "buffer -1"                 => :bad_buffer
  "buffer lots deadline 1"    => :bad_buffer
  "deadline 1001"             => :bad_deadline
  "deadline -1"               => :bad_deadline
  "buffer 1 deadline 1.5"     => :bad_deadline
  "buffer"                    => :unknown_line
  "buffer 1 deadline"         => :unknown_line
  "buffer 1 buffer 1"         => :unknown_line
  "deadline 1 buffer 1"       => :unknown_line
  "buffer 1 deadline 1 extra" => :unknown_line
}

fn ranging_in(line: Str) -> Ranging? { parse("{line}\ncapacity 4294967295").ranging }

test ranging_in {
  "# ranging 1 every 1"                   => none
  "ranging 0 every 1"                     => Ranging { window: 0, interval: 1 }
  " ranging\t40 every 8000 # each second" => Ranging { window: 40, interval: 8000 }
  "ranging 4294967295 every 4294967295"   => Ranging { window: 4_294_967_295, interval: 4_294_967_295 }
}

fn problem_in_ranging(ending: Str) -> Problem? { problem_in("ranging {ending}") }

test problem_in_ranging {
  "4294967296 every 1" => :bad_window
  "-1 every 1"         => :bad_window
  "some every 1"       => :bad_window
  "1 every 0"          => :bad_interval
  "1 every 4294967296" => :bad_interval
  "1 every 4294967297" => :bad_interval
  "1 every 1.5"        => :bad_interval
  ""                   => :unknown_line
  "1"                  => :unknown_line
  "1 every"            => :unknown_line
  "1 each 2"           => :unknown_line
  "1 every 2 frames"   => :unknown_line
}

test "a line's mistakes are found in a fixed order" {
  (line, problem) = each(
    ("terminal x assured 3 maximum y wait 0 buffer z deadline", Problem.unknown_line),
    ("terminal x assured 3 maximum y weight 0 buffer z deadline", Problem.bad_number),
    ("terminal x assured 3 maximum 2 weight 0 buffer z deadline", Problem.above_maximum),
    ("terminal x assured 1 maximum 2 weight 0 buffer z deadline", Problem.bad_number),
    ("terminal 1 assured 1 maximum 2 weight 0 buffer z deadline", Problem.bad_weight),
    ("terminal 1 assured 1 maximum 2 weight 1 buffer z deadline", Problem.unknown_line),
    ("terminal 1 assured 1 maximum 2 weight 1 buffer z deadline z", Problem.bad_buffer),
    ("ranging x every 0 frames", Problem.unknown_line),
    ("ranging x every 0", Problem.bad_window),
  )

  expect problem_in(line) == problem
}

expect parse("ranging 0 every 1\ncapacity 1\nranging 0 every 1") fails :bad_line(3, :second_ranging)

expect parse("\u{feff}\u{feff}capacity 1") == parse("capacity 1")

expect parse("") fails :no_capacity

expect parse("capacity 1\nterminal 1 assured 2 maximum 2 weight 1") fails :refused(
  :overbooked(2, 1)
)

type Comment = no_comment | empty | worded

table Break | text: Str {
  lf        | "\n"
  cr_lf     | "\r\n"
  cr        | "\r"
  cr_cr     | "\r\r"
  cr_tab    | "\r\t"
}

type ShownLines = List<(Comment, Break)> where it.size <= 5

test "every line that an editor shows counts, or the configuration is refused" (lines: ShownLines) {
  var text = "capacity 10\n"
  for id, (comment, ending) in lines {
    text.add("terminal {id} assured 1 maximum 2 weight 1")
    text.add(["", "#", " # video"][Int(comment)] + ending.text)
  }

  parsed = parse(text) catch _ {
    expect lines.any(((_, ending)) => not ending.text.ends_with("\n"))
    return
  }

  expect parsed.count == lines.size
}

fn has_text_after_a_cr(comment: Str) -> Bool {
  for later in 0..comment.size {
    if comment[..later].has('\r') and not " \t\r".has(comment[later]) { return true }
  }

  false
}

test "a comment is refused just if a CR in it is followed by more than spaces, tabs and CRs" {
  var comment = ""
  for _ in 0..each(0..=3) { comment.add(each("\r", " ", "\t", "\u{c}", "#", "x")) }

  // The comment is on line 2, since the lone CRs before it don't count.
  text = "\rcapacity\r10\r\n\r#{comment}{each("", "\n", "\r\n", "\n\r\n")}"
  parsed = parse(text) catch e {
    expect has_text_after_a_cr(comment) and "{e}".starts_with("line 2: a carriage return")
    return
  }

  expect not has_text_after_a_cr(comment) and parsed == parse("capacity 10")
}
