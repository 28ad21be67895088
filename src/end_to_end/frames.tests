// A plain replay: what makes a frame, what it's granted, and what a bad one does.
import server/scenarios { CommandResult, run_command }
import ../main { expect_output, three_terminals, two_terminals, with_config }

test "each line is a frame, even an empty one" with scenarios {
  expected = """
    frame=1 grants=1:50,2:20,7:5 unused=25 starved= capped=1
    frame=2 grants=1:0,2:0,7:0 unused=100 starved= capped=
    frame=3 grants=1:42,2:46,7:12 unused=0 starved=1,2,7 capped=
    summary frames=3
    summary terminal=1 starved=1 capped=1
    summary terminal=2 starved=1 capped=0
    summary terminal=7 starved=1 capped=0

    """

  expect_output(three_terminals, "pon.conf", "1:80 2:20 7:5\r\n\n7:99 2:99 1:99", expected)
}

test "a byte order mark is skipped, and a lone carriage return is a space" with scenarios {
  expected = """
    frame=1 grants=1:5,2:7 unused=88 starved= capped=
    frame=2 grants=1:0,2:1 unused=99 starved= capped=
    summary frames=2
    summary terminal=1 starved=0 capped=0
    summary terminal=2 starved=0 capped=0

    """

  expect_output(two_terminals, "pon.conf", "\u{feff}1:5\r2:7\r\n2:1\n", expected)
}

test "the lowest id wins a tie in every frame, however the reports are written" with scenarios {
  configuration = """
    capacity 11
    terminal 9 assured 0 maximum 10 weight 1
    terminal 3 assured 4 maximum 10 weight 1
    terminal 5 assured 0 maximum 10 weight 1
    """

  expected = """
    frame=1 grants=3:7,5:2,9:2 unused=0 starved=3,5,9 capped=
    frame=2 grants=3:7,5:2,9:2 unused=0 starved=3,5,9 capped=
    frame=3 grants=3:2,5:5,9:4 unused=0 starved=5,9 capped=
    summary frames=3
    summary terminal=3 starved=2 capped=0
    summary terminal=5 starved=3 capped=0
    summary terminal=9 starved=3 capped=0

    """

  expect_output(configuration, "pon.conf", "9:9\t5:009  3:9\n3:9 5:9 9:9\n3:2 9:9 5:9\n", expected)
}

test "a network may have no terminals, and a recording no frames" with scenarios {
  with_config("capacity 5", () => {
    expect run_command("pon.conf") == CommandResult { stdout: "summary frames=0\n" }
    expect run_command("pon.conf", input: "\n")
      == CommandResult { stdout: "frame=1 grants= unused=5 starved= capped=\nsummary frames=1\n" }
  })
}

test "a bad frame stops the run, after the frames before it" with scenarios {
  with_config(three_terminals, () => {
    expect run_command("pon.conf", input: "1:5\n1:5 3:5\n1:5\n") == CommandResult {
      exit_code: 1,
      stdout: "frame=1 grants=1:5,2:0,7:0 unused=95 starved= capped=\n",
      stderr: "grants: frame 2: terminal 3 isn't in the configuration\n",
    }
  })
}

test "a bad frame stops a paced run too" with scenarios {
  with_config(two_terminals, () => {
    result = run_command("--pace --period 1ms pon.conf", input: "1:5\n1:5 3:5\n1:5\n")
    expect result == CommandResult {
      exit_code: 1,
      stdout: "frame=1 grants=1:5,2:0 unused=95 starved= capped=\n",
      stderr: "grants: frame 2: terminal 3 isn't in the configuration\n",
    }
  })
}

test "a recording has no comments" with scenarios {
  with_config(two_terminals, () => {
    expect run_command("pon.conf", input: "\n1:5 # busy\n") == CommandResult {
      exit_code: 1,
      stdout: "frame=1 grants=1:0,2:0 unused=100 starved= capped=\n",
      stderr: "grants: frame 2: expected ID:UNITS at column 5, with whole numbers from 0 to 4294967295\n",
    }
  })
}
