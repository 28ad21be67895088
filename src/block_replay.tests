// Compares a replay in blocks with one that takes the same file a line at a time.
import sim
import server/scenarios { CommandResult, run_command }
import ./config

// With a ranging window, the grants depend on each core knowing its frames' numbers.
const two_terminals = """
  capacity 100
  ranging 40 every 3
  terminal 1 assured 30 maximum 50 weight 1
  terminal 2 assured 10 maximum 90 weight 3
  """

pub fn new_replay() -> Replay {
  Replay(config.parse(two_terminals) catch e { panic("{e}") })
}

fn exit_code_of(replay_frames: fn() fails BadFrame | io.Error) -> u8 {
  replay_frames() catch e {
    return match e {
      BadFrame(bad) => io.report(1, "frame {bad.number}")
      io.Error(error) => io.report(2, "{error}")
    }
  }

  0
}

fn replay_by_lines() {
  var replay = new_replay(), out = [u8(0); frame_line.max_bytes]
  io.reader("frames").each_line(line => {
    size = replay.run_frame(line, edit out)
    io.write_stdout(out[..size])
  })

  io.write_stdout(replay.summary())
}

// `missing_bytes` is how much shorter the file is than it was when the replay began.
fn replay_by_blocks(plan: Plan, missing_bytes: Size = 0) {
  file = io.open("frames")
  run(file, file.size() + missing_bytes, new_replay(), plan)
}

fn with_frames(frames: Str, in_blocks: concurrent fn() fails BadFrame | io.Error, scene: fn()) {
  scenarios.run(
    () => exit_code_of(in_blocks),
    autostart: false,
    files: [("frames", frames)],
    other_programs: _ => exit_code_of(replay_by_lines),
    scene,
  )
}

fn expect_same_result(frames: Str, plan: Plan) {
  with_frames(
    frames,
    () => replay_by_blocks(plan),
    () => {
      expected = run_command("", program: "by_lines")
      simulate(only: [], () => { expect run_command("") == expected })
    },
  )
}

fn small_plan(cores: Int, block_bytes: BlockBytes, write_unit: BlockBytes = 16) -> Plan {
  Plan { cores, block_bytes, growth_bytes: 0, write_unit, looks_before_sleep: 1 }
}

test "cores that race each other write every frame once, in order" with scenarios {
  expect_same_result("1:80 2:20\n\n2:99 1:99\r\n1:7\n2:100\n1:51\n", small_plan(3, 7))
}

test "the earliest bad frame stops the run, whichever core meets one first" with scenarios {
  expect_same_result("1:80 2:20\n1:5\n2:5\n3:5\n1:x\n1:5\n2:5\n", small_plan(3, 4))
}

test "it doesn't matter where the blocks are cut" (_run: u8) with scenarios {
  lines = ["", "\r", "1:80 2:99", "2:7", "  1:000000000000000000000051  ", "\u{feff}1:1"]
  frames = List.filled_by(Sim.below(9), _ => sim.one_of(lines)).join("\n") + sim.one_of(["\n", " "])
  plan = small_plan(1 + Sim.below(4), 1 + Sim.below(40), 1 + Sim.below(100))
  with_frames(
    frames,
    () => replay_by_blocks(plan),
    () => {
      expect run_command("") == run_command("", program: "by_lines")
    },
  )
}

test "the first line that's too long stops the run, wherever the blocks are cut" (_run: u8)
    with scenarios {
  max_line_bytes = 12
  var lines =
    List.filled_by(Sim.below(6), _ => " ".repeat(sim.one_of([0, 5, 11, 11, 12, 40])) + "\n")
  lines.push(" ".repeat(sim.one_of([0, 12, 13])))
  plan = Plan { ..small_plan(1 + Sim.below(4), 1 + Sim.below(max_line_bytes)), max_line_bytes }
  with_frames(
    lines.join(""),
    () => replay_by_blocks(plan),
    () => {
      var expected = run_command("", program: "by_lines")
      if lines.find_where(line => line.size > max_line_bytes) is some(good) {
        stdout = expected.stdout.lines()[..good].map(line => "{line}\n").join("")
        expected = CommandResult { exit_code: 1, stdout, stderr: "frame {good + 1}\n" }
      }

      expect run_command("") == expected
    },
  )
}

test "a block's output may be much longer than its buffer" with scenarios {
  with_frames(
    "\n".repeat(200),
    () => replay_by_blocks(small_plan(2, 70)),
    () => {
      expect run_command("") == run_command("", program: "by_lines")
    },
  )
}

test "a file that shrinks is an error, after the frames that were read" with scenarios {
  with_frames(
    "1:5\n2:",
    () => replay_by_blocks(small_plan(2, 4), missing_bytes: 6),
    () => {
      result = run_command("")
      expect result.exit_code == 2 and result.stderr.contains("changed")
      expect result.stdout == "frame=1 grants=1:5,2:0 unused=95 starved= capped=\n"
    },
  )
}
