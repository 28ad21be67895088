// Configurations that are refused, and their messages. ranging.tests and comments.tests have more.
import server/scenarios { CommandResult, run_command }
import ../main { expect_refused, three_terminals, with_config }

test "an overbooked configuration is refused before the first frame" with scenarios {
  expect_refused(
    "{three_terminals}\nterminal 8 assured 61 maximum 61 weight 1",
    "the assured rates add up to 101, which is more than the capacity of 100",
  )
}

test "a configuration that's missing or malformed is refused" with scenarios {
  with_config("\ncapacity lots", () => {
    expect run_command("other.conf")
      == CommandResult { exit_code: 2, stderr: "grants: other.conf: no such file or folder\n" }

    result = run_command("pon.conf")
    expect result.exit_code == 2 and result.stderr.starts_with("grants: pon.conf: line 2: ")
  })
}

test "the message for a bad buffer or deadline names it" with scenarios {
  (field, most) = each(("buffer", 4_294_967_295), ("deadline", 1000))
  expect_refused(
    "capacity 100\nterminal 1 assured 30 maximum 50 weight 1 {field} {most + 1}",
    "line 2: a {field} has to be a whole number from 0 to {most}",
  )
}

test "a line with several mistakes gets one message" with scenarios {
  expect_refused(
    "capacity 100\nterminal x assured 3 maximum 2 weight 0 buffer y\n",
    "line 2: the assured rate is above the maximum",
  )
}
