// Replays with a ranging window, and then the ranging lines that are refused.
import server/scenarios
import ../main { expect_output, expect_refused, three_terminals, two_terminals }

const one_terminal = "terminal 1 assured 0 maximum 10 weight 1\n"

test "a ranging frame has less to share, even when it's idle" with scenarios {
  configuration = """
    capacity 100
    ranging 40 every 2
    terminal 1 assured 30 maximum 50 weight 1
    terminal 2 assured 10 maximum 90 weight 3
    terminal 7 assured 0 maximum 100 weight 1
    """

  expected = """
    frame=1 grants=1:42,2:46,7:12 unused=0 starved=1,2,7 capped=
    frame=2 grants=1:34,2:22,7:4 unused=0 starved=1,2,7 capped=
    frame=3 grants=1:42,2:46,7:12 unused=0 starved=1,2,7 capped=
    frame=4 grants=1:0,2:0,7:0 unused=60 starved= capped=
    summary frames=4
    summary terminal=1 starved=3 capped=0
    summary terminal=2 starved=3 capped=0
    summary terminal=7 starved=3 capped=0

    """

  expect_output(
    configuration,
    "pon.conf",
    "1:99 2:99 7:99\n1:99 2:99 7:99\n1:99 2:99 7:99\n\n",
    expected,
  )
}

test "the ranging line may come first, and idle frames count toward its interval" with scenarios {
  configuration = """
    ranging 25 every 3  # for new terminals
    terminal 1 assured 30 maximum 50 weight 1
    terminal 2 assured 10 maximum 90 weight 3
    capacity 100
    """

  expected = """
    frame=1 grants=1:50,2:40 unused=10 starved= capped=1
    frame=2 grants=1:0,2:0 unused=100 starved= capped=
    frame=3 grants=1:39,2:36 unused=0 starved=1,2 capped=
    frame=4 grants=1:0,2:0 unused=100 starved= capped=
    frame=5 grants=1:0,2:0 unused=100 starved= capped=
    frame=6 grants=1:50,2:20 unused=5 starved= capped=1
    summary frames=6
    summary terminal=1 starved=1 capped=2
    summary terminal=2 starved=1 capped=0

    """

  expect_output(configuration, "pon.conf", "1:80 2:40\n\n1:80 2:40\n\n\n1:80 2:20\n", expected)
}

test "units arrive, wait and expire in a ranging frame" with scenarios {
  configuration = """
    capacity 10
    terminal 1 assured 0 maximum 10 weight 1
    terminal 2 assured 0 maximum 10 weight 1 deadline 0
    ranging 10 every 2
    """

  expected = """
    frame=1 grants=1:4,2:3 unused=3 starved= capped= queued=1:0,2:0 dropped= expired=
    frame=2 grants=1:0,2:0 unused=0 starved=1,2 capped= queued=1:4,2:0 dropped= expired=2:3
    frame=3 grants=1:7,2:3 unused=0 starved=1 capped= queued=1:1,2:0 dropped= expired=
    summary frames=3 arrived=21 granted=17 dropped=0 expired=3 queued=1
    summary terminal=1 starved=2 capped=0 arrived=12 granted=11 dropped=0 expired=0 queued=1 peak=8 mean_wait=0.36 max_wait=1
    summary terminal=2 starved=1 capped=0 arrived=9 granted=6 dropped=0 expired=3 queued=0 peak=3 mean_wait=0.00 max_wait=0

    """

  expect_output(configuration, "--queues pon.conf", "1:4 2:3\n1:4 2:3\n1:4 2:3\n", expected)
}

test "a paced replay keeps back a window of nearly 32 bits" with scenarios {
  configuration = """
    capacity 4294967295
    ranging 4294967290 every 1
    terminal 70000 assured 1 maximum 4294967295 weight 1
    terminal 80000 assured 2 maximum 4294967295 weight 65535
    """

  expected = """
    frame=1 grants=70000:1,80000:4 unused=0 starved=70000,80000 capped=
    frame=2 grants=70000:3,80000:0 unused=2 starved= capped=
    summary frames=2
    summary terminal=70000 starved=1 capped=0
    summary terminal=80000 starved=1 capped=0

    """

  expect_output(
    configuration,
    "--pace pon.conf",
    "70000:4294967295 80000:4294967295\n70000:3\n",
    expected,
  )
}

test "an empty ranging window changes nothing" with scenarios {
  configuration = """
    capacity 10
    ranging 0 every 1
    terminal 1 assured 0 maximum 10 weight 1
    """

  expected = """
    frame=1 grants=1:10 unused=0 starved= capped=1
    summary frames=1
    summary terminal=1 starved=0 capped=1

    """

  expect_output(configuration, "pon.conf", "1:12\n", expected)
}

test "a ranging window may leave just the assured rates" with scenarios {
  expected = """
    frame=1 grants=1:45,2:55 unused=0 starved=1,2 capped=
    frame=2 grants=1:30,2:10 unused=0 starved=1,2 capped=
    summary frames=2
    summary terminal=1 starved=2 capped=0
    summary terminal=2 starved=2 capped=0

    """

  expect_output(
    "{two_terminals}\nranging 60 every 2",
    "pon.conf",
    "1:99 2:99\n1:99 2:99\n",
    expected,
  )
}

test "a ranging window that's larger than the capacity is refused" with scenarios {
  expect_refused(
    "ranging 11 every 5\ncapacity 10\n{one_terminal}",
    "the ranging window of 11 is more than the capacity of 10",
  )
}

test "a window that takes from the assured rates is refused, even if no ranging frame would come"
    with scenarios {
  expect_refused(
    each("{two_terminals}\nranging 61 every 2", "{three_terminals}\nranging 61 every 8000"),
    "the assured rates add up to 40, but a ranging frame only has 39 to grant",
  )
}

test "the message for a bad or second ranging line says ranging" with scenarios {
  (lines, message) = each(
    (
      "ranging -2 every 5\n{one_terminal}",
      "line 2: a ranging window has to be a whole number from 0 to 4294967295",
    ),
    (
      "ranging 2 every 0\n{one_terminal}",
      "line 2: a ranging interval has to be a whole number from 1 to 4294967295",
    ),
    (
      "ranging 2 every 5\n{one_terminal}ranging 1 every 7\n",
      "line 4: the ranging window was already given",
    ),
    (
      "ranging 2\n{one_terminal}",
      "line 2: expected `capacity N`, `ranging N every N` or `terminal ID assured N maximum N weight N [buffer N] [deadline N]`",
    ),
  )

  expect_refused("capacity 10\n{lines}", message)
}
