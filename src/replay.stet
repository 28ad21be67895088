// The per-frame path, from a line of reports to a line of grants.
import ./engine
import ./frame_line { FrameLine }
import ./network { Network }
import ./reports

pub type Replay { network: Network, pub readonly frames_done: Int, line: FrameLine }

pub fn Replay.new(network: Network) -> Replay {
  Replay { network, frames_done: 0, line: FrameLine() }
}

// Schedules the next frame. Its grants are then in `output()`.
pub fn Replay.run_frame(edit self, report_line: [u8]) fails reports.BadReport {
  claim never allocates
  claim never frees

  requests = reports.parse(@network, report_line)
  grants = engine.grant(@network, requests)
  @frames_done += 1
  @line.write(@frames_done, @network, grants)
}

pub fn Replay.output(self) -> [u8] { @line.bytes() }
