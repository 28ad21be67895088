// When each frame's line is written, with and without --pace.
import tasks
import server/scenarios { run_command, start_command }
import ../main { three_terminals, with_config }

test "paced output is the same, and comes one frame in each period" with scenarios {
  input = "1:80\n2:99 7:99\n\n"
  with_config(three_terminals, () => {
    process = start_command("--pace --period 1s pon.conf", piped_input: input)
    _ = tasks.sleep(500ms)
    expect process.stdout().count("frame=") == 1
    _ = tasks.sleep(1s)
    expect process.stdout().count("frame=") == 2
    expect process.wait_for_exit(1s) == 0
    expect process.stdout() == run_command("pon.conf", input: input).stdout
  })
}

test "the real frame rate is 8,000 a second" with scenarios {
  with_config(three_terminals, () => {
    command = each("--pace pon.conf", "--queues --pace pon.conf")
    process = start_command(command, piped_input: "\n".repeat(1000))
    _ = tasks.sleep(10ms)  // The simulated program takes a few milliseconds to start.
    earlier = process.stdout().count("frame=")
    _ = tasks.sleep(100ms)
    expect process.stdout().count("frame=") - earlier == 800
  })
}

test "a frame's grants don't wait for the next frame's reports" with scenarios {
  with_config(three_terminals, () => {
    process = start_command(each("pon.conf", "--pace pon.conf"))
    process.type_text("1:5\n")
    _ = tasks.sleep(1s)
    expect process.stdout() == "frame=1 grants=1:5,2:0,7:0 unused=95 starved= capped=\n"
  })
}

test "a period has to be positive, and needs --pace" with scenarios {
  with_config(three_terminals, () => {
    result = run_command(each("--pace --period 0s pon.conf", "--period 1s pon.conf"))
    expect result.exit_code == 2 and result.stdout == "" and result.stderr.contains("--period")
  })
}
