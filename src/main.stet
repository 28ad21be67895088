// grants [--queues] [--pace [--period TIME]] CONFIG < FRAMES
//
// Exits with 1 for a bad frame, and with 2 for a bad command line, a configuration that's refused,
// input that can't be read or output that can't be written.
import cli
import io
import system
import ./config
import ./ledger { BadFrame }
import ./pacer { Period }
import ./recording

const default_period = 125us

// Turns each frame's queue reports into upstream grants. Each line of standard input is one frame,
// such as `1:300 7:45`, where terminal 1 requests 300 units and terminal 7 requests 45.
data Options {
  config: cli.File,  // the capacity, any ranging window, and each terminal's rates and weight
  queues: Bool,      // read the units as arrivals, and queue those that aren't granted
  pace: Bool,        // write the frames at the real frame rate
  period: Period?,   // how long a paced frame lasts, if it isn't 125us
} where pace or period is none, "--period needs --pace"

Options is cli.Cli { config as "CONFIG", period as "--period TIME" }

// Fails if any output was lost, now or earlier.
fn flush_output() {
  io.with_stdout(_ => {})
}

fn report_error(exit_code: u8, message: Str) -> u8 {
  io.report(exit_code, "grants: {system.unquoted_line(message)}")
}

fn main() -> u8 {
  options = cli.read<Options>("grants") catch e { return cli.report(e) }
  path = options.config.path()
  contents = io.read(path, config.max_bytes) catch e {
    if e.reason is not :too_large { return report_error(2, e.unquoted()) }
    return report_error(2, "{path}: a configuration may have up to {config.max_bytes} bytes")
  }

  configured = config.parse(contents) catch e { return report_error(2, "{path}: {e}") }

  period: Period? = if options.pace { options.period else default_period } else { none }
  recording.replay(configured, options.queues, period) catch e {
    // Exiting with 1 says that the earlier frames were written, but some may still be buffered.
    flush_output() catch lost { return report_error(2, lost.unquoted()) }
    return match e {
      BadFrame(bad) => report_error(1, "frame {bad.number}: {bad.report}")
      io.Error { reason: :changed, .. } =>
        report_error(2, "standard input: the recording changed during the replay")
      io.Error(error) => report_error(2, error.unquoted())
    }
  }

  0
}
