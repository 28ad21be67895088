// Replays with --queues.
import server/scenarios { CommandResult, run_command }
import ../main { expect_output, two_terminals, with_config }

test "a burst is granted over several frames" with scenarios {
  expected = """
    frame=1 grants=1:50,2:0 unused=50 starved= capped=1 queued=1:80,2:0 dropped= expired=
    frame=2 grants=1:50,2:0 unused=50 starved= capped=1 queued=1:30,2:0 dropped= expired=
    frame=3 grants=1:30,2:0 unused=70 starved= capped= queued=1:0,2:0 dropped= expired=
    summary frames=3 arrived=130 granted=130 dropped=0 expired=0 queued=0
    summary terminal=1 starved=0 capped=2 arrived=130 granted=130 dropped=0 expired=0 queued=0 peak=130 mean_wait=0.85 max_wait=2
    summary terminal=2 starved=0 capped=0 arrived=0 granted=0 dropped=0 expired=0 queued=0 peak=0 mean_wait=none max_wait=none

    """

  expect_output(two_terminals, "--queues pon.conf", "1:130\n\n\n", expected)
}

test "queues compete for a full frame, and drop what their buffers can't hold" with scenarios {
  configuration = """
    capacity 10
    terminal 2 assured 0 maximum 10 weight 3
    terminal 1 assured 2 maximum 10 weight 1 buffer 8
    terminal 3 assured 0 maximum 10 weight 9 buffer 0
    """

  expected = """
    frame=1 grants=1:4,2:6,3:0 unused=0 starved=1,2 capped= queued=1:4,2:8,3:0 dropped=1:4,3:7 expired=
    frame=2 grants=1:4,2:6,3:0 unused=0 starved=1,2 capped= queued=1:4,2:2,3:0 dropped=1:1 expired=
    frame=3 grants=1:4,2:2,3:0 unused=4 starved= capped= queued=1:0,2:0,3:0 dropped= expired=
    summary frames=3 arrived=38 granted=26 dropped=12 expired=0 queued=0
    summary terminal=1 starved=2 capped=0 arrived=17 granted=12 dropped=5 expired=0 queued=0 peak=8 mean_wait=0.67 max_wait=1
    summary terminal=2 starved=2 capped=0 arrived=14 granted=14 dropped=0 expired=0 queued=0 peak=14 mean_wait=0.71 max_wait=2
    summary terminal=3 starved=0 capped=0 arrived=7 granted=0 dropped=7 expired=0 queued=0 peak=0 mean_wait=none max_wait=none

    """

  expect_output(configuration, "--queues pon.conf", "1:12 2:14 3:7\n1:5\n\n", expected)
}

test "a light terminal can get no surplus, however long its queue grows" with scenarios {
  configuration = """
    capacity 2
    terminal 1 assured 0 maximum 10 weight 2
    terminal 2 assured 0 maximum 10 weight 1
    """

  expected = """
    frame=1 grants=1:2,2:0 unused=0 starved=2 capped= queued=1:0,2:1 dropped= expired=
    frame=2 grants=1:2,2:0 unused=0 starved=2 capped= queued=1:0,2:2 dropped= expired=
    frame=3 grants=1:2,2:0 unused=0 starved=2 capped= queued=1:0,2:3 dropped= expired=
    summary frames=3 arrived=9 granted=6 dropped=0 expired=0 queued=3
    summary terminal=1 starved=0 capped=0 arrived=6 granted=6 dropped=0 expired=0 queued=0 peak=2 mean_wait=0.00 max_wait=0
    summary terminal=2 starved=3 capped=0 arrived=3 granted=0 dropped=0 expired=0 queued=3 peak=3 mean_wait=none max_wait=none

    """

  expect_output(configuration, "--queues pon.conf", "1:2 2:1\n".repeat(3), expected)
}

test "units expire at their deadline" with scenarios {
  configuration = """
    capacity 100
    terminal 1 assured 3 maximum 3 weight 1 buffer 12 deadline 2
    terminal 2 assured 0 maximum 5 weight 1 deadline 0
    """

  expected = """
    frame=1 grants=1:3,2:5 unused=92 starved= capped=1,2 queued=1:8,2:0 dropped= expired=2:4
    frame=2 grants=1:3,2:0 unused=97 starved= capped=1 queued=1:7,2:0 dropped= expired=
    frame=3 grants=1:3,2:5 unused=92 starved= capped=1 queued=1:7,2:0 dropped=1:1 expired=1:2
    frame=4 grants=1:3,2:0 unused=97 starved= capped=1 queued=1:4,2:0 dropped= expired=
    summary frames=4 arrived=33 granted=22 dropped=1 expired=6 queued=4
    summary terminal=1 starved=0 capped=4 arrived=19 granted=12 dropped=1 expired=2 queued=4 peak=12 mean_wait=1.17 max_wait=2
    summary terminal=2 starved=0 capped=1 arrived=14 granted=10 dropped=0 expired=4 queued=0 peak=9 mean_wait=0.00 max_wait=0

    """

  expect_output(configuration, "--queues pon.conf", "1:11 2:9\n1:2\n1:6 2:5\n\n", expected)
}

test "a paced replay has queues too, and doesn't drain them at the end" with scenarios {
  configuration = """
    capacity 7
    terminal 4 assured 7 maximum 7 weight 1
    terminal 9 assured 0 maximum 0 weight 1
    """

  expected = """
    frame=1 grants=4:7,9:0 unused=0 starved= capped=4,9 queued=4:1,9:40000 dropped= expired=
    frame=2 grants=4:1,9:0 unused=6 starved= capped=9 queued=4:0,9:80000 dropped= expired=
    summary frames=2 arrived=80008 granted=8 dropped=0 expired=0 queued=80000
    summary terminal=4 starved=0 capped=1 arrived=8 granted=8 dropped=0 expired=0 queued=0 peak=8 mean_wait=0.13 max_wait=1
    summary terminal=9 starved=0 capped=2 arrived=80000 granted=0 dropped=0 expired=0 queued=80000 peak=80000 mean_wait=none max_wait=none

    """

  expect_output(configuration, "--queues --pace pon.conf", "4:8 9:40000\n9:40000\n", expected)
}

test "the summary's totals can pass 32 bits" with scenarios {
  configuration = """
    capacity 4294967295
    terminal 4294967295 assured 0 maximum 3000000000 weight 65535 deadline 1000
    """

  expected = """
    frame=1 grants=4294967295:3000000000 unused=1294967295 starved= capped=4294967295 queued=4294967295:1294967295 dropped= expired=
    frame=2 grants=4294967295:3000000000 unused=1294967295 starved= capped=4294967295 queued=4294967295:1294967295 dropped=4294967295:1294967295 expired=
    summary frames=2 arrived=8589934590 granted=6000000000 dropped=1294967295 expired=0 queued=1294967295
    summary terminal=4294967295 starved=0 capped=2 arrived=8589934590 granted=6000000000 dropped=1294967295 expired=0 queued=1294967295 peak=4294967295 mean_wait=0.22 max_wait=1

    """

  expect_output(
    configuration,
    "--queues pon.conf",
    "4294967295:4294967295\n4294967295:4294967295\n",
    expected,
  )
}

test "a network with no terminals has empty lists of queues" with scenarios {
  expected = """
    frame=1 grants= unused=5 starved= capped= queued= dropped= expired=
    summary frames=1 arrived=0 granted=0 dropped=0 expired=0 queued=0

    """

  expect_output("capacity 5\n", "--queues pon.conf", "\n", expected)
}

test "a bad frame stops a replay with queues too" with scenarios {
  with_config("capacity 100\nterminal 1 assured 30 maximum 50 weight 1", () => {
    expect run_command("--queues pon.conf", input: "1:130\n1:5 1:5\n\n") == CommandResult {
      exit_code: 1,
      stdout: "frame=1 grants=1:50 unused=50 starved= capped=1 queued=1:80 dropped= expired=\n",
      stderr: "grants: frame 2: terminal 1 reports twice\n",
    }
  })
}

test "a buffer and a deadline have no effect without --queues" with scenarios {
  expected = """
    frame=1 grants=1:50 unused=50 starved= capped=1
    frame=2 grants=1:0 unused=100 starved= capped=
    summary frames=2
    summary terminal=1 starved=0 capped=1

    """

  expect_output(
    "capacity 100\nterminal 1 assured 30 maximum 50 weight 1 buffer 5 deadline 3",
    "pon.conf",
    "1:130\n\n",
    expected,
  )
}
