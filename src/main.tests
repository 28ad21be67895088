// These tests run the real main on a simulated machine.
import sim
import tasks
import server/scenarios { CommandResult, run_command, start_command }

const three_terminals = """
  capacity 100
  terminal 7 assured 0 maximum 100 weight 1
  terminal 1 assured 30 maximum 50 weight 1
  terminal 2 assured 10 maximum 90 weight 3
  """

fn with_config(text: [u8], scene: fn()) {
  scenarios.run(main, autostart: false, files: [("pon.conf", text)], scene)
}

test "each line is a frame, even an empty one" with scenarios {
  expected = """
    frame=1 grants=1:50,2:20,7:5 unused=25 starved= capped=1
    frame=2 grants=1:0,2:0,7:0 unused=100 starved= capped=
    frame=3 grants=1:42,2:46,7:12 unused=0 starved=1,2,7 capped=
    summary frames=3
    summary terminal=1 starved=1 capped=1
    summary terminal=2 starved=1 capped=0
    summary terminal=7 starved=1 capped=0

    """

  with_config(three_terminals, () => {
    expect run_command("pon.conf", input: "1:80 2:20 7:5\r\n\n7:99 2:99 1:99")
      == CommandResult { stdout: expected }
  })
}

test "a network may have no terminals, and a recording no frames" with scenarios {
  with_config("capacity 5", () => {
    expect run_command("pon.conf") == CommandResult { stdout: "summary frames=0\n" }
    expect run_command("pon.conf", input: "\n")
      == CommandResult { stdout: "frame=1 grants= unused=5 starved= capped=\nsummary frames=1\n" }
  })
}

test "an overbooked configuration is refused before the first frame" with scenarios {
  with_config(three_terminals + "\nterminal 8 assured 61 maximum 61 weight 1", () => {
    expect run_command("pon.conf", input: "1:1\n") == CommandResult {
      exit_code: 2,
      stderr: "grants: pon.conf: the assured rates add up to 101, which is more than the capacity of 100\n",
    }
  })
}

test "a configuration that's missing or malformed is refused" with scenarios {
  with_config("\ncapacity lots", () => {
    expect run_command("other.conf")
      == CommandResult { exit_code: 2, stderr: "grants: other.conf: no such file or folder\n" }

    result = run_command("pon.conf")
    expect result.exit_code == 2 and result.stderr.starts_with("grants: pon.conf: line 2: ")
  })
}

test "a buffer and a deadline have no effect without --queues" with scenarios {
  expected = """
    frame=1 grants=1:50 unused=50 starved= capped=1
    frame=2 grants=1:0 unused=100 starved= capped=
    summary frames=2
    summary terminal=1 starved=0 capped=1

    """

  with_config("capacity 100\nterminal 1 assured 30 maximum 50 weight 1 buffer 5 deadline 3", () => {
    expect run_command("pon.conf", input: "1:130\n\n") == CommandResult { stdout: expected }
  })
}

test "the message for a bad buffer or deadline names it" with scenarios {
  (field, most) = each(("buffer", 4_294_967_295), ("deadline", 1000))
  with_config("capacity 100\nterminal 1 assured 30 maximum 50 weight 1 {field} {most + 1}", () => {
    expect run_command("pon.conf", input: "1:5\n") == CommandResult {
      exit_code: 2,
      stderr: "grants: pon.conf: line 2: a {field} has to be a whole number from 0 to {most}\n",
    }
  })
}

test "a bad frame stops the run, after the frames before it" with scenarios {
  with_config(three_terminals, () => {
    expect run_command("pon.conf", input: "1:5\n1:5 3:5\n1:5\n") == CommandResult {
      exit_code: 1,
      stdout: "frame=1 grants=1:5,2:0,7:0 unused=95 starved= capped=\n",
      stderr: "grants: frame 2: terminal 3 isn't in the configuration\n",
    }
  })
}

test "paced output is the same, and comes one frame in each period" with scenarios {
  input = "1:80\n2:99 7:99\n\n"
  with_config(three_terminals, () => {
    process = start_command("--pace --period 1s pon.conf", piped_input: input)
    _ = tasks.sleep(500ms)
    expect process.stdout().count("frame=") == 1
    _ = tasks.sleep(1s)
    expect process.stdout().count("frame=") == 2
    expect process.wait_for_exit(1s) == 0
    expect process.stdout() == run_command("pon.conf", input: input).stdout
  })
}

test "the real frame rate is 8,000 a second" with scenarios {
  with_config(three_terminals, () => {
    command = each("--pace pon.conf", "--queues --pace pon.conf")
    process = start_command(command, piped_input: "\n".repeat(1000))
    _ = tasks.sleep(10ms)  // The simulated program takes a few milliseconds to start.
    earlier = process.stdout().count("frame=")
    _ = tasks.sleep(100ms)
    expect process.stdout().count("frame=") - earlier == 800
  })
}

test "a frame's grants don't wait for the next frame's reports" with scenarios {
  with_config(three_terminals, () => {
    process = start_command(each("pon.conf", "--pace pon.conf"))
    process.type_text("1:5\n")
    _ = tasks.sleep(1s)
    expect process.stdout() == "frame=1 grants=1:5,2:0,7:0 unused=95 starved= capped=\n"
  })
}

test "a period has to be positive, and needs --pace" with scenarios {
  with_config(three_terminals, () => {
    result = run_command(each("--pace --period 0s pon.conf", "--period 1s pon.conf"))
    expect result.exit_code == 2 and result.stdout == "" and result.stderr.contains("--period")
  })
}

test "a burst is granted over several frames" with scenarios {
  configuration = """
    capacity 100
    terminal 1 assured 30 maximum 50 weight 1
    terminal 2 assured 10 maximum 90 weight 3
    """

  expected = """
    frame=1 grants=1:50,2:0 unused=50 starved= capped=1 queued=1:80,2:0 dropped= expired=
    frame=2 grants=1:50,2:0 unused=50 starved= capped=1 queued=1:30,2:0 dropped= expired=
    frame=3 grants=1:30,2:0 unused=70 starved= capped= queued=1:0,2:0 dropped= expired=
    summary frames=3 arrived=130 granted=130 dropped=0 expired=0 queued=0
    summary terminal=1 starved=0 capped=2 arrived=130 granted=130 dropped=0 expired=0 queued=0 peak=130 mean_wait=0.85 max_wait=2
    summary terminal=2 starved=0 capped=0 arrived=0 granted=0 dropped=0 expired=0 queued=0 peak=0 mean_wait=none max_wait=none

    """

  with_config(configuration, () => {
    expect run_command("--queues pon.conf", input: "1:130\n\n\n")
      == CommandResult { stdout: expected }
  })
}

test "queues compete for a full frame, and drop what their buffers can't hold" with scenarios {
  configuration = """
    capacity 10
    terminal 2 assured 0 maximum 10 weight 3
    terminal 1 assured 2 maximum 10 weight 1 buffer 8
    terminal 3 assured 0 maximum 10 weight 9 buffer 0
    """

  expected = """
    frame=1 grants=1:4,2:6,3:0 unused=0 starved=1,2 capped= queued=1:4,2:8,3:0 dropped=1:4,3:7 expired=
    frame=2 grants=1:4,2:6,3:0 unused=0 starved=1,2 capped= queued=1:4,2:2,3:0 dropped=1:1 expired=
    frame=3 grants=1:4,2:2,3:0 unused=4 starved= capped= queued=1:0,2:0,3:0 dropped= expired=
    summary frames=3 arrived=38 granted=26 dropped=12 expired=0 queued=0
    summary terminal=1 starved=2 capped=0 arrived=17 granted=12 dropped=5 expired=0 queued=0 peak=8 mean_wait=0.67 max_wait=1
    summary terminal=2 starved=2 capped=0 arrived=14 granted=14 dropped=0 expired=0 queued=0 peak=14 mean_wait=0.71 max_wait=2
    summary terminal=3 starved=0 capped=0 arrived=7 granted=0 dropped=7 expired=0 queued=0 peak=0 mean_wait=none max_wait=none

    """

  with_config(configuration, () => {
    expect run_command("--queues pon.conf", input: "1:12 2:14 3:7\n1:5\n\n")
      == CommandResult { stdout: expected }
  })
}

test "units expire at their deadline" with scenarios {
  configuration = """
    capacity 100
    terminal 1 assured 3 maximum 3 weight 1 buffer 12 deadline 2
    terminal 2 assured 0 maximum 5 weight 1 deadline 0
    """

  expected = """
    frame=1 grants=1:3,2:5 unused=92 starved= capped=1,2 queued=1:8,2:0 dropped= expired=2:4
    frame=2 grants=1:3,2:0 unused=97 starved= capped=1 queued=1:7,2:0 dropped= expired=
    frame=3 grants=1:3,2:5 unused=92 starved= capped=1 queued=1:7,2:0 dropped=1:1 expired=1:2
    frame=4 grants=1:3,2:0 unused=97 starved= capped=1 queued=1:4,2:0 dropped= expired=
    summary frames=4 arrived=33 granted=22 dropped=1 expired=6 queued=4
    summary terminal=1 starved=0 capped=4 arrived=19 granted=12 dropped=1 expired=2 queued=4 peak=12 mean_wait=1.17 max_wait=2
    summary terminal=2 starved=0 capped=1 arrived=14 granted=10 dropped=0 expired=4 queued=0 peak=9 mean_wait=0.00 max_wait=0

    """

  with_config(configuration, () => {
    expect run_command("--queues pon.conf", input: "1:11 2:9\n1:2\n1:6 2:5\n\n")
      == CommandResult { stdout: expected }
  })
}

test "a paced replay has queues too, and doesn't drain them at the end" with scenarios {
  configuration = """
    capacity 7
    terminal 4 assured 7 maximum 7 weight 1
    terminal 9 assured 0 maximum 0 weight 1
    """

  expected = """
    frame=1 grants=4:7,9:0 unused=0 starved= capped=4,9 queued=4:1,9:40000 dropped= expired=
    frame=2 grants=4:1,9:0 unused=6 starved= capped=9 queued=4:0,9:80000 dropped= expired=
    summary frames=2 arrived=80008 granted=8 dropped=0 expired=0 queued=80000
    summary terminal=4 starved=0 capped=1 arrived=8 granted=8 dropped=0 expired=0 queued=0 peak=8 mean_wait=0.13 max_wait=1
    summary terminal=9 starved=0 capped=2 arrived=80000 granted=0 dropped=0 expired=0 queued=80000 peak=80000 mean_wait=none max_wait=none

    """

  with_config(configuration, () => {
    expect run_command("--queues --pace pon.conf", input: "4:8 9:40000\n9:40000\n")
      == CommandResult { stdout: expected }
  })
}

test "the summary's totals can pass 32 bits" with scenarios {
  configuration = """
    capacity 4294967295
    terminal 4294967295 assured 0 maximum 3000000000 weight 65535 deadline 1000
    """

  expected = """
    frame=1 grants=4294967295:3000000000 unused=1294967295 starved= capped=4294967295 queued=4294967295:1294967295 dropped= expired=
    frame=2 grants=4294967295:3000000000 unused=1294967295 starved= capped=4294967295 queued=4294967295:1294967295 dropped=4294967295:1294967295 expired=
    summary frames=2 arrived=8589934590 granted=6000000000 dropped=1294967295 expired=0 queued=1294967295
    summary terminal=4294967295 starved=0 capped=2 arrived=8589934590 granted=6000000000 dropped=1294967295 expired=0 queued=1294967295 peak=4294967295 mean_wait=0.22 max_wait=1

    """

  with_config(configuration, () => {
    expect run_command("--queues pon.conf", input: "4294967295:4294967295\n4294967295:4294967295\n")
      == CommandResult { stdout: expected }
  })
}

test "a bad frame stops a replay with queues too" with scenarios {
  with_config("capacity 100\nterminal 1 assured 30 maximum 50 weight 1", () => {
    expect run_command("--queues pon.conf", input: "1:130\n1:5 1:5\n\n") == CommandResult {
      exit_code: 1,
      stdout: "frame=1 grants=1:50 unused=50 starved= capped=1 queued=1:80 dropped= expired=\n",
      stderr: "grants: frame 2: terminal 1 reports twice\n",
    }
  })
}

test "a ranging frame has less to share, even when it's idle" with scenarios {
  configuration = """
    capacity 100
    ranging 40 every 2
    terminal 1 assured 30 maximum 50 weight 1
    terminal 2 assured 10 maximum 90 weight 3
    terminal 7 assured 0 maximum 100 weight 1
    """

  expected = """
    frame=1 grants=1:42,2:46,7:12 unused=0 starved=1,2,7 capped=
    frame=2 grants=1:34,2:22,7:4 unused=0 starved=1,2,7 capped=
    frame=3 grants=1:42,2:46,7:12 unused=0 starved=1,2,7 capped=
    frame=4 grants=1:0,2:0,7:0 unused=60 starved= capped=
    summary frames=4
    summary terminal=1 starved=3 capped=0
    summary terminal=2 starved=3 capped=0
    summary terminal=7 starved=3 capped=0

    """

  with_config(configuration, () => {
    expect run_command("pon.conf", input: "1:99 2:99 7:99\n1:99 2:99 7:99\n1:99 2:99 7:99\n\n")
      == CommandResult { stdout: expected }
  })
}

test "the ranging line may come first, and idle frames count toward its interval" with scenarios {
  configuration = """
    ranging 25 every 3  # for new terminals
    terminal 1 assured 30 maximum 50 weight 1
    terminal 2 assured 10 maximum 90 weight 3
    capacity 100
    """

  expected = """
    frame=1 grants=1:50,2:40 unused=10 starved= capped=1
    frame=2 grants=1:0,2:0 unused=100 starved= capped=
    frame=3 grants=1:39,2:36 unused=0 starved=1,2 capped=
    frame=4 grants=1:0,2:0 unused=100 starved= capped=
    frame=5 grants=1:0,2:0 unused=100 starved= capped=
    frame=6 grants=1:50,2:20 unused=5 starved= capped=1
    summary frames=6
    summary terminal=1 starved=1 capped=2
    summary terminal=2 starved=1 capped=0

    """

  with_config(configuration, () => {
    expect run_command("pon.conf", input: "1:80 2:40\n\n1:80 2:40\n\n\n1:80 2:20\n")
      == CommandResult { stdout: expected }
  })
}

test "units arrive, wait and expire in a ranging frame" with scenarios {
  configuration = """
    capacity 10
    terminal 1 assured 0 maximum 10 weight 1
    terminal 2 assured 0 maximum 10 weight 1 deadline 0
    ranging 10 every 2
    """

  expected = """
    frame=1 grants=1:4,2:3 unused=3 starved= capped= queued=1:0,2:0 dropped= expired=
    frame=2 grants=1:0,2:0 unused=0 starved=1,2 capped= queued=1:4,2:0 dropped= expired=2:3
    frame=3 grants=1:7,2:3 unused=0 starved=1 capped= queued=1:1,2:0 dropped= expired=
    summary frames=3 arrived=21 granted=17 dropped=0 expired=3 queued=1
    summary terminal=1 starved=2 capped=0 arrived=12 granted=11 dropped=0 expired=0 queued=1 peak=8 mean_wait=0.36 max_wait=1
    summary terminal=2 starved=1 capped=0 arrived=9 granted=6 dropped=0 expired=3 queued=0 peak=3 mean_wait=0.00 max_wait=0

    """

  with_config(configuration, () => {
    expect run_command("--queues pon.conf", input: "1:4 2:3\n1:4 2:3\n1:4 2:3\n")
      == CommandResult { stdout: expected }
  })
}

test "a paced replay keeps back a window of nearly 32 bits" with scenarios {
  configuration = """
    capacity 4294967295
    ranging 4294967290 every 1
    terminal 70000 assured 1 maximum 4294967295 weight 1
    terminal 80000 assured 2 maximum 4294967295 weight 65535
    """

  expected = """
    frame=1 grants=70000:1,80000:4 unused=0 starved=70000,80000 capped=
    frame=2 grants=70000:3,80000:0 unused=2 starved= capped=
    summary frames=2
    summary terminal=70000 starved=1 capped=0
    summary terminal=80000 starved=1 capped=0

    """

  with_config(configuration, () => {
    expect run_command("--pace pon.conf", input: "70000:4294967295 80000:4294967295\n70000:3\n")
      == CommandResult { stdout: expected }
  })
}

test "an empty ranging window changes nothing" with scenarios {
  configuration = """
    capacity 10
    ranging 0 every 1
    terminal 1 assured 0 maximum 10 weight 1
    """

  expected = """
    frame=1 grants=1:10 unused=0 starved= capped=1
    summary frames=1
    summary terminal=1 starved=0 capped=1

    """

  with_config(configuration, () => {
    expect run_command("pon.conf", input: "1:12\n") == CommandResult { stdout: expected }
  })
}

fn expect_refused(configuration: [u8], message: Str) {
  with_config(configuration, () => {
    expect run_command(each("pon.conf", "--queues pon.conf"), input: "1:5\n")
      == CommandResult { exit_code: 2, stderr: "grants: pon.conf: {message}\n" }
  })
}

const one_terminal = "terminal 1 assured 0 maximum 10 weight 1\n"

test "a ranging window that's larger than the capacity is refused" with scenarios {
  expect_refused(
    "ranging 11 every 5\ncapacity 10\n{one_terminal}",
    "the ranging window of 11 is more than the capacity of 10",
  )
}

test "a ranging window that would take from the assured rates is refused" with scenarios {
  expect_refused(
    "{three_terminals}\nranging 61 every 8000",
    "the assured rates add up to 40, but a ranging frame only has 39 to grant",
  )
}

const forty_assured = """
  capacity 100
  terminal 1 assured 30 maximum 50 weight 1
  terminal 2 assured 10 maximum 90 weight 3
  """

test "a ranging window may leave just the assured rates" with scenarios {
  expected = """
    frame=1 grants=1:45,2:55 unused=0 starved=1,2 capped=
    frame=2 grants=1:30,2:10 unused=0 starved=1,2 capped=
    summary frames=2
    summary terminal=1 starved=2 capped=0
    summary terminal=2 starved=2 capped=0

    """

  with_config("{forty_assured}\nranging 60 every 2", () => {
    expect run_command("pon.conf", input: "1:99 2:99\n1:99 2:99\n")
      == CommandResult { stdout: expected }
  })
}

test "one that leaves less is refused, even if no ranging frame would come" with scenarios {
  expect_refused(
    "{forty_assured}\nranging 61 every 2",
    "the assured rates add up to 40, but a ranging frame only has 39 to grant",
  )
}

test "the message for a bad or second ranging line says ranging" with scenarios {
  (lines, message) = each(
    (
      "ranging -2 every 5\n{one_terminal}",
      "line 2: a ranging window has to be a whole number from 0 to 4294967295",
    ),
    (
      "ranging 2 every 0\n{one_terminal}",
      "line 2: a ranging interval has to be a whole number from 1 to 4294967295",
    ),
    (
      "ranging 2 every 5\n{one_terminal}ranging 1 every 7\n",
      "line 4: the ranging window was already given",
    ),
    (
      "ranging 2\n{one_terminal}",
      "line 2: expected `capacity N`, `ranging N every N` or `terminal ID assured N maximum N weight N [buffer N] [deadline N]`",
    ),
  )

  expect_refused("capacity 10\n{lines}", message)
}

const hidden_line = "a carriage return in a comment would hide the text after it"

test "a comment can't hide a line behind a carriage return" with scenarios {
  (configuration, line_number) = each(
    ("capacity 100 # units\rranging 40 every 1\n", 1),
    ("# busy hour\rcapacity 100\rterminal 1 assured 30 maximum 50 weight 1\r", 1),
    (
      "# busy hour\r\ncapacity 100\r\nterminal 1 assured 60 maximum 100 weight 1 # video\r"
        + "terminal 2 assured 60 maximum 100 weight 1\r\n",
      3,
    ),
  )

  expect_refused(configuration, "line {line_number}: {hidden_line}")
}

test "a carriage return that hides nothing is a space" with scenarios {
  configuration = "capacity\r100 # units\r\r\nranging 40 every 2\r# quiet\r \t\n"
    + "terminal 1 assured 30 maximum 50 weight 1 # video\r\n"
    + "terminal 2 assured 10 maximum 90 weight 3 # data\r"

  expected = """
    frame=1 grants=1:45,2:55 unused=0 starved=1,2 capped=
    frame=2 grants=1:35,2:25 unused=0 starved=1,2 capped=
    summary frames=2
    summary terminal=1 starved=2 capped=0
    summary terminal=2 starved=2 capped=0

    """

  with_config(configuration, () => {
    expect run_command("pon.conf", input: "1:99 2:99\n1:99 2:99\n")
      == CommandResult { stdout: expected }
  })
}

const latin_1_micro: [u8; 1] = [0xb5]

test "a comment may be in UTF-8 or in Latin-1" with scenarios {
  (start, micro) = each(("\u{feff}", "µ".bytes), ("", latin_1_micro[..]))
  expected = """
    frame=1 grants=1:45,2:55 unused=0 starved=1,2 capped=
    frame=2 grants=1:0,2:0 unused=100 starved= capped=
    frame=3 grants=1:0,2:25 unused=75 starved= capped=
    summary frames=3
    summary terminal=1 starved=1 capped=0
    summary terminal=2 starved=1 capped=0

    """

  with_config(concat(["{start}# A frame lasts 125 ", micro, "s\n{forty_assured}\n"]), () => {
    expect run_command("--pace pon.conf", input: "1:80 2:250\r\n\n2:25")
      == CommandResult { stdout: expected }
  })
}

test "outside a comment, the message for what isn't UTF-8 gives its line" with scenarios {
  expect_refused(
    concat(["# 125 ", latin_1_micro, "s\ncapacity 100 ", latin_1_micro, "\n"]),
    "line 2: only a comment may have bytes that aren't UTF-8",
  )
}

// Each of these lines affects the output for the frame `1:99`.
const config_lines: List<Text> = [
  "capacity 100",
  "ranging 40 every 1",
  "terminal 1 assured 30 maximum 50 weight 1",
]

// Returns those lines, with `bytes` put into one of them at `column`.
fn config_with(bytes: [u8], index: Size, column: Size) -> List<u8> {
  var lines = config_lines.map(line => concat([line, "\n"]))
  lines[index] = concat([lines[index][..column], bytes, lines[index][column..]])
  lines.join([])
}

test "whatever bytes a comment holds, the output is the same" (drawn: List<u8>) with scenarios {
  comment = drawn.filter(byte => byte is not '\n' | '\r')
  index = Sim.below(config_lines.size)
  expected = """
    frame=1 grants=1:50 unused=10 starved= capped=1
    summary frames=1
    summary terminal=1 starved=0 capped=1

    """

  with_config(config_with(concat(["#", comment]), index, config_lines[index].size), () => {
    expect run_command("pon.conf", input: "1:99\n") == CommandResult { stdout: expected }
  })
}

test "a stray byte is refused by its line, anywhere outside a comment" (_run: u8) with scenarios {
  index = Sim.below(config_lines.size)
  column = Sim.below(config_lines[index].size + 1)
  expect_refused(
    config_with([u8(0x80 + Sim.below(0x80))], index, column),
    "line {index + 1}: only a comment may have bytes that aren't UTF-8",
  )
}
