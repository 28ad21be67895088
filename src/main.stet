// grants [--queues] [--pace [--period TIME]] CONFIG < FRAMES
//
// Exits with 1 for a bad frame, and with 2 for a bad command line, a configuration that's refused,
// input that can't be read or output that can't be written.
import cli
import io
import system
import ./block_plan { Plan }
import ./block_replay
import ./config
import ./ledger { BadFrame }
import ./network { Network }
import ./pacer { Pacer, Period }
import ./queue_line
import ./queue_replay { QueueReplay }
import ./recording
import ./replay { Replay }
import ./reports

const default_period = 125us

// A smaller file is done before other cores could be started.
const min_parallel_bytes = 256 * 1024

// Turns each frame's queue reports into upstream grants. Each line of standard input is one frame,
// such as `1:300 7:45`, where terminal 1 requests 300 units and terminal 7 requests 45.
data Options {
  config: cli.File,  // the capacity, any ranging window, and each terminal's rates and weight
  queues: Bool,      // read the units as arrivals, and queue those that aren't granted
  pace: Bool,        // write the frames at the real frame rate
  period: Period?,   // how long a paced frame lasts, if it isn't 125us
} where pace or period is none, "--period needs --pace"

Options is cli.Cli { config as "CONFIG", period as "--period TIME" }

type Run = plain(Replay) | queued(QueueReplay)

fn Run.run_frame(edit self, line: [u8], edit out: [u8; queue_line.max_bytes]) -> Size {
  match edit self {
    :plain(run) => run.run_frame(line, edit out)
    :queued(run) => run.run_frame(line, edit out)
  }
}

fn Run.summary(self) -> Text {
  match self {
    :plain(run) => run.summary()
    :queued(run) => run.summary()
  }
}

fn replay_input(network: Network, has_queues: Bool, period: Period?) {
  // With queues each frame depends on the one before, so cores can't share a file.
  if has_queues { return replay_lines(:queued(QueueReplay(network)), period) }

  run = Replay(network)
  size = io.stdin().size() else 0  // A pipe or a terminal has none.
  if period is none and size > min_parallel_bytes and io.open_stdin() is some(file) {
    block_replay.run(file, size, run, Plan.for_file(file, size, run))
  } else {
    replay_lines(:plain(run), period)
  }
}

// Prints each frame's grants before it waits for the next frame's reports.
fn replay_lines(take run: Run, period: Period?) {
  var pacing = period.map(time => Pacer(time)), out = [u8(0); queue_line.max_bytes]
  io.with_stdout(print => {
    recording.each_line(reports.max_line_bytes, line => {
      size = run.run_frame(line, edit out)
      if edit pacing is some(paced) { paced.wait() }
      print(out[..size])
    }) catch io.Error(error) {
      // Only the error for a line that's too long has a line number.
      if error.line_number == 0 { fail error }
      fail BadFrame { number: error.line_number, report: :line_too_long }
    }

    print(run.summary())
  })
}

// Fails if any output was lost, now or earlier.
fn flush_output() {
  io.with_stdout(_ => {})
}

fn report_error(exit_code: u8, message: Str) -> u8 {
  io.report(exit_code, "grants: {system.unquoted_line(message)}")
}

fn main() -> u8 {
  options = cli.read<Options>("grants") catch e { return cli.report(e) }
  path = options.config.path()
  contents = io.read(path, config.max_bytes) catch e {
    if e.reason is not :too_large { return report_error(2, e.unquoted()) }
    return report_error(2, "{path}: a configuration may have up to {config.max_bytes} bytes")
  }

  configured = config.parse(contents) catch e { return report_error(2, "{path}: {e}") }

  period: Period? = if options.pace { options.period else default_period } else { none }
  replay_input(configured, options.queues, period) catch e {
    // Exiting with 1 says that the earlier frames were written, but some may still be buffered.
    flush_output() catch lost { return report_error(2, lost.unquoted()) }
    return match e {
      BadFrame(bad) => report_error(1, "frame {bad.number}: {bad.report}")
      io.Error { reason: :changed, .. } =>
        report_error(2, "standard input: the recording changed during the replay")
      io.Error(error) => report_error(2, error.unquoted())
    }
  }

  0
}
