// Runs the real main on a simulated machine. The tests that do so are in end_to_end/, with a file
// for each subject, and this has what they share.
import server/scenarios { CommandResult, run_command }

// In both of these, the assured rates add up to 40.
pub const two_terminals = """
  capacity 100
  terminal 1 assured 30 maximum 50 weight 1
  terminal 2 assured 10 maximum 90 weight 3
  """

pub const three_terminals = """
  capacity 100
  terminal 7 assured 0 maximum 100 weight 1
  terminal 1 assured 30 maximum 50 weight 1
  terminal 2 assured 10 maximum 90 weight 3
  """

pub fn with_config(text: [u8], scene: fn()) {
  scenarios.run(main, autostart: false, files: [("pon.conf", text)], scene)
}

pub fn expect_output(configuration: [u8], command: Str, input: Str, expected: Str) {
  with_config(configuration, () => {
    expect run_command(command, input: input) == CommandResult { stdout: expected }
  })
}

pub fn expect_refused(configuration: [u8], message: Str) {
  with_config(configuration, () => {
    expect run_command(each("pon.conf", "--queues pon.conf"), input: "1:5\n")
      == CommandResult { exit_code: 2, stderr: "grants: pon.conf: {message}\n" }
  })
}
