// A replay that takes a line at a time, on one core. It may have queues, and it may be paced.
import io
import ./network { Network }
import ./pacer { Pacer, Period }
import ./queue_line
import ./queue_replay { QueueReplay }
import ./replay { Replay }

type Run = plain(Replay) | queued(QueueReplay)

pub type LineReplay { run: Run, pacer: Pacer?, out: [u8; queue_line.max_bytes] }

pub fn LineReplay.new(network: Network, has_queues: Bool, period: Period?) -> LineReplay {
  LineReplay {
    run: if has_queues { :queued(QueueReplay(network)) } else { :plain(Replay(network)) },
    pacer: period.map(time => Pacer(time)),
    out: [0; queue_line.max_bytes],
  }
}

// Schedules the next frame, and prints its line of output once that's due.
pub fn LineReplay.run_frame(edit self, report_line: [u8], print: fn([u8]) fails io.Error) {
  size = match edit @run {
    :plain(run) => run.run_frame(report_line, edit @out)
    :queued(run) => run.run_frame(report_line, edit @out)
  }

  if edit @pacer is some(paced) { paced.wait() }
  print(@out[..size])
}

pub fn LineReplay.summary(self) -> Text {
  match @run {
    :plain(run) => run.summary()
    :queued(run) => run.summary()
  }
}
