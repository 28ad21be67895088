// A plain replay: what makes a frame, what it's granted, and what a bad one does.
import server/scenarios { CommandResult, run_command }
import ../main { expect_output, three_terminals, with_config }

test "each line is a frame, even an empty one" with scenarios {
  expected = """
    frame=1 grants=1:50,2:20,7:5 unused=25 starved= capped=1
    frame=2 grants=1:0,2:0,7:0 unused=100 starved= capped=
    frame=3 grants=1:42,2:46,7:12 unused=0 starved=1,2,7 capped=
    summary frames=3
    summary terminal=1 starved=1 capped=1
    summary terminal=2 starved=1 capped=0
    summary terminal=7 starved=1 capped=0

    """

  expect_output(three_terminals, "pon.conf", "1:80 2:20 7:5\r\n\n7:99 2:99 1:99", expected)
}

test "a network may have no terminals, and a recording no frames" with scenarios {
  with_config("capacity 5", () => {
    expect run_command("pon.conf") == CommandResult { stdout: "summary frames=0\n" }
    expect run_command("pon.conf", input: "\n")
      == CommandResult { stdout: "frame=1 grants= unused=5 starved= capped=\nsummary frames=1\n" }
  })
}

test "a bad frame stops the run, after the frames before it" with scenarios {
  with_config(three_terminals, () => {
    expect run_command("pon.conf", input: "1:5\n1:5 3:5\n1:5\n") == CommandResult {
      exit_code: 1,
      stdout: "frame=1 grants=1:5,2:0,7:0 unused=95 starved= capped=\n",
      stderr: "grants: frame 2: terminal 3 isn't in the configuration\n",
    }
  })
}
