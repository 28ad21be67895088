// Carriage returns and bytes that aren't UTF-8, inside and outside a configuration's comments.
import sim
import server/scenarios
import ../main { expect_output, expect_refused, two_terminals }

const hidden_line = "a carriage return in a comment would hide the text after it"
const latin_1_micro: [u8; 1] = [0xb5]

// Each of these lines affects the output for the frame `1:99`.
const config_lines: List<Text> = [
  "capacity 100",
  "ranging 40 every 1",
  "terminal 1 assured 30 maximum 50 weight 1",
]

// Returns those lines, with `bytes` put into one of them at `column`.
fn config_with(bytes: [u8], index: Size, column: Size) -> List<u8> {
  var lines = config_lines.map(line => concat([line, "\n"]))
  lines[index] = concat([lines[index][..column], bytes, lines[index][column..]])
  lines.join([])
}

test "a comment can't hide a line behind a carriage return" with scenarios {
  (configuration, line_number) = each(
    ("capacity 100 # units\rranging 40 every 1\n", 1),
    ("# busy hour\rcapacity 100\rterminal 1 assured 30 maximum 50 weight 1\r", 1),
    (
      "# busy hour\r\ncapacity 100\r\nterminal 1 assured 60 maximum 100 weight 1 # video\r"
        + "terminal 2 assured 60 maximum 100 weight 1\r\n",
      3,
    ),
  )

  expect_refused(configuration, "line {line_number}: {hidden_line}")
}

test "a carriage return that hides nothing is a space" with scenarios {
  configuration = "capacity\r100 # units\r\r\nranging 40 every 2\r# quiet\r \t\n"
    + "terminal 1 assured 30 maximum 50 weight 1 # video\r\n"
    + "terminal 2 assured 10 maximum 90 weight 3 # data\r"

  expected = """
    frame=1 grants=1:45,2:55 unused=0 starved=1,2 capped=
    frame=2 grants=1:35,2:25 unused=0 starved=1,2 capped=
    summary frames=2
    summary terminal=1 starved=2 capped=0
    summary terminal=2 starved=2 capped=0

    """

  expect_output(configuration, "pon.conf", "1:99 2:99\n1:99 2:99\n", expected)
}

test "a comment may be in UTF-8 or in Latin-1" with scenarios {
  (start, micro) = each(("\u{feff}", "µ".bytes), ("", latin_1_micro[..]))
  expected = """
    frame=1 grants=1:45,2:55 unused=0 starved=1,2 capped=
    frame=2 grants=1:0,2:0 unused=100 starved= capped=
    frame=3 grants=1:0,2:25 unused=75 starved= capped=
    summary frames=3
    summary terminal=1 starved=1 capped=0
    summary terminal=2 starved=1 capped=0

    """

  expect_output(
    concat(["{start}# A frame lasts 125 ", micro, "s\n{two_terminals}\n"]),
    "--pace pon.conf",
    "1:80 2:250\r\n\n2:25",
    expected,
  )
}

test "outside a comment, the message for what isn't UTF-8 gives its line" with scenarios {
  expect_refused(
    concat(["# 125 ", latin_1_micro, "s\ncapacity 100 ", latin_1_micro, "\n"]),
    "line 2: only a comment may have bytes that aren't UTF-8",
  )
}

test "whatever bytes a comment holds, the output is the same" (drawn: List<u8>) with scenarios {
  comment = drawn.filter(byte => byte is not '\n' | '\r')
  index = Sim.below(config_lines.size)
  expected = """
    frame=1 grants=1:50 unused=10 starved= capped=1
    summary frames=1
    summary terminal=1 starved=0 capped=1

    """

  expect_output(
    config_with(concat(["#", comment]), index, config_lines[index].size),
    "pon.conf",
    "1:99\n",
    expected,
  )
}

test "a stray byte is refused by its line, anywhere outside a comment" (_run: u8) with scenarios {
  index = Sim.below(config_lines.size)
  column = Sim.below(config_lines[index].size + 1)
  expect_refused(
    config_with([u8(0x80 + Sim.below(0x80))], index, column),
    "line {index + 1}: only a comment may have bytes that aren't UTF-8",
  )
}
