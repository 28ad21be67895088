// The per-frame path, from a line of reports to a line of grants.
import chip { VectorWidth }
import ./bids { max_terminals }
import ./engine
import ./frame_line { FrameLine }
import ./network { Network }
import ./outcome { Outcome }
import ./reports
import ./rows
import ./vector_engine { Rates }

// The number of frames in which a terminal was starved, and in which it was capped.
data Tally { starved: Int = 0, capped: Int = 0 }

pub type Replay {
  network: Network,
  rates: Rates?,
  pub readonly frames_done: Int,
  tallies: [Tally; max_terminals],
  line: FrameLine,
}

pub fn Replay.new(network: Network, width: VectorWidth) -> Replay {
  rates = if width is :bytes64 { Rates.of(network) } else { none }
  Replay { network, rates, frames_done: 0, tallies: [Tally {}; max_terminals], line: FrameLine() }
}

// Schedules the next frame. Its grants are then in `output()`.
pub fn Replay.run_frame(edit self, report_line: [u8]) fails reports.BadReport {
  claim never allocates
  claim never frees

  requests = reports.parse(@network, report_line)
  grants = if @rates is some(rates) {
    rows.widen_all(rates.grant(rows.narrow_all(requests)))
  } else {
    engine.grant(@network, requests)
  }

  var outcomes = [Outcome.satisfied; max_terminals]
  for slot, terminal in @network.terminals() {
    outcomes[slot] = Outcome.of(terminal, requests[slot], grants[slot])
    @tallies[slot].starved += Int(outcomes[slot] == :starved)
    @tallies[slot].capped += Int(outcomes[slot] == :capped)
  }

  @frames_done += 1
  @line.write(@frames_done, @network, grants, outcomes)
}

pub fn Replay.output(self) -> [u8] { @line.bytes() }

pub fn Replay.summary(self) -> Text {
  var text = "summary frames={@frames_done}\n"
  for slot, terminal in @network.terminals() {
    tally = @tallies[slot]
    text.add("summary terminal={terminal.id} starved={tally.starved} capped={tally.capped}\n")
  }

  text
}
