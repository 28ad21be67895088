// These tests run the real main on a simulated machine.
import tasks
import server/scenarios { CommandResult, run_command, start_command }

const three_terminals = """
  capacity 100
  terminal 7 assured 0 maximum 100 weight 1
  terminal 1 assured 30 maximum 50 weight 1
  terminal 2 assured 10 maximum 90 weight 3
  """

fn with_config(text: Str, scene: fn()) {
  scenarios.run(main, autostart: false, files: [("pon.conf", text)], scene)
}

test "each line is a frame, even an empty one" with scenarios {
  expected = """
    frame=1 grants=1:50,2:20,7:5 unused=25 starved= capped=1
    frame=2 grants=1:0,2:0,7:0 unused=100 starved= capped=
    frame=3 grants=1:42,2:46,7:12 unused=0 starved=1,2,7 capped=
    summary frames=3
    summary terminal=1 starved=1 capped=1
    summary terminal=2 starved=1 capped=0
    summary terminal=7 starved=1 capped=0

    """

  with_config(three_terminals, () => {
    expect run_command("pon.conf", input: "1:80 2:20 7:5\r\n\n7:99 2:99 1:99")
      == CommandResult { stdout: expected }
  })
}

test "a network may have no terminals, and a recording no frames" with scenarios {
  with_config("capacity 5", () => {
    expect run_command("pon.conf") == CommandResult { stdout: "summary frames=0\n" }
    expect run_command("pon.conf", input: "\n")
      == CommandResult { stdout: "frame=1 grants= unused=5 starved= capped=\nsummary frames=1\n" }
  })
}

test "an overbooked configuration is refused before the first frame" with scenarios {
  with_config(three_terminals + "\nterminal 8 assured 61 maximum 61 weight 1", () => {
    expect run_command("pon.conf", input: "1:1\n") == CommandResult {
      exit_code: 2,
      stderr: "grants: pon.conf: the assured rates add up to 101, which is more than the capacity of 100\n",
    }
  })
}

test "a configuration that's missing or malformed is refused" with scenarios {
  with_config("\ncapacity lots", () => {
    expect run_command("other.conf")
      == CommandResult { exit_code: 2, stderr: "grants: other.conf: no such file or folder\n" }

    result = run_command("pon.conf")
    expect result.exit_code == 2 and result.stderr.starts_with("grants: pon.conf: line 2: ")
  })
}

test "a buffer and a deadline have no effect without --queues" with scenarios {
  expected = """
    frame=1 grants=1:50 unused=50 starved= capped=1
    frame=2 grants=1:0 unused=100 starved= capped=
    summary frames=2
    summary terminal=1 starved=0 capped=1

    """

  with_config("capacity 100\nterminal 1 assured 30 maximum 50 weight 1 buffer 5 deadline 3", () => {
    expect run_command("pon.conf", input: "1:130\n\n") == CommandResult { stdout: expected }
  })
}

test "the message for a bad buffer or deadline names it" with scenarios {
  (field, most) = each(("buffer", 4_294_967_295), ("deadline", 1000))
  with_config("capacity 100\nterminal 1 assured 30 maximum 50 weight 1 {field} {most + 1}", () => {
    expect run_command("pon.conf", input: "1:5\n") == CommandResult {
      exit_code: 2,
      stderr: "grants: pon.conf: line 2: a {field} has to be a whole number from 0 to {most}\n",
    }
  })
}

test "a bad frame stops the run, after the frames before it" with scenarios {
  with_config(three_terminals, () => {
    expect run_command("pon.conf", input: "1:5\n1:5 3:5\n1:5\n") == CommandResult {
      exit_code: 1,
      stdout: "frame=1 grants=1:5,2:0,7:0 unused=95 starved= capped=\n",
      stderr: "grants: frame 2: terminal 3 isn't in the configuration\n",
    }
  })
}

test "paced output is the same, and comes one frame in each period" with scenarios {
  input = "1:80\n2:99 7:99\n\n"
  with_config(three_terminals, () => {
    process = start_command("--pace --period 1s pon.conf", piped_input: input)
    _ = tasks.sleep(500ms)
    expect process.stdout().count("frame=") == 1
    _ = tasks.sleep(1s)
    expect process.stdout().count("frame=") == 2
    expect process.wait_for_exit(1s) == 0
    expect process.stdout() == run_command("pon.conf", input: input).stdout
  })
}

test "the real frame rate is 8,000 a second" with scenarios {
  with_config(three_terminals, () => {
    process = start_command("--pace pon.conf", piped_input: "\n".repeat(1000))
    _ = tasks.sleep(10ms)  // The simulated program takes a few milliseconds to start.
    earlier = process.stdout().count("frame=")
    _ = tasks.sleep(100ms)
    expect process.stdout().count("frame=") - earlier == 800
  })
}

test "a frame's grants don't wait for the next frame's reports" with scenarios {
  with_config(three_terminals, () => {
    process = start_command(each("pon.conf", "--pace pon.conf"))
    process.type_text("1:5\n")
    _ = tasks.sleep(1s)
    expect process.stdout() == "frame=1 grants=1:5,2:0,7:0 unused=95 starved= capped=\n"
  })
}

test "a period has to be positive, and needs --pace" with scenarios {
  with_config(three_terminals, () => {
    result = run_command(each("--pace --period 0s pon.conf", "--period 1s pon.conf"))
    expect result.exit_code == 2 and result.stdout == "" and result.stderr.contains("--period")
  })
}
