// The per-frame path, from a line of reports to a line of grants.
import ./bids { max_terminals }
import ./engine
import ./frame_line { FrameNumber }
import ./network { Network }
import ./outcome { Outcome, Tallies }
import ./reports
import ./vector_engine { Rates }
import ./vector_line { Layout }
import ./vector_reports { Parser }

// What the vector code works out in advance. It only serves a network whose numbers fit in 16 bits.
data Vectors { parser: Parser, rates: Rates, layout: Layout }

spec fn Vectors.are_for(self, network: Network) -> Bool {
  @parser.network == network and @rates.network == network and @layout.network == network
}

fn Vectors.of(network: Network) -> Vectors? {
  Vectors {
    parser: try Parser.of(network),
    rates: try Rates.of(network),
    layout: try Layout.of(network),
  }
}

pub type Replay { network: Network, vectors: Vectors?, frames_done: FrameNumber, tallies: Tallies }
  claim if @vectors is some(vectors) { vectors.are_for(@network) }

pub fn Replay.new(network: Network) -> Replay {
  Replay { network, vectors: Vectors.of(network), frames_done: 0, tallies: Tallies {} }
}

pub data BadFrame { number: Int, report: reports.BadReport }

// Schedules the next frame. Writes its line at the start of `out`, and returns the line's size.
pub fn Replay.run_frame(edit self, report_line: [u8], edit out: [u8]) -> Size fails BadFrame {
  require out.size >= frame_line.max_bytes
  claim never allocates
  claim never frees

  @frames_done += 1
  @run_in_vectors(report_line, edit out) catch report {
    fail BadFrame { number: @frames_done, report }
  }
}

inline fn Replay.run_in_vectors(edit self, report_line: [u8], edit out: [u8]) -> Size {
  edit vectors = @vectors else return @run_generally(report_line, edit out)
  requests =
    vectors.parser.parse(report_line) else vector_reports.parse_generally(@network, report_line)
  schedule = vectors.rates.schedule(requests)
  prove reports.parse(@network, report_line) returns full and schedule.is_for(@network, full)
  vectors.layout.write(edit out, @frames_done, schedule, edit @tallies)
}

fn Replay.run_generally(edit self, report_line: [u8], edit out: [u8]) -> Size
    fails reports.BadReport {
  require out.size >= frame_line.max_bytes

  requests = reports.parse(@network, report_line)
  grants = engine.grant(@network, requests)
  var outcomes = [Outcome.satisfied; max_terminals]
  for slot, terminal in @network.terminals() {
    outcomes[slot] = Outcome.of(terminal, requests[slot], grants[slot])
    @tallies.starved[slot] += Int(outcomes[slot] == :starved)
    @tallies.capped[slot] += Int(outcomes[slot] == :capped)
  }

  frame_line.write(edit out, @frames_done, @network, grants, outcomes)
}

// Goes on from a later place in the recording, when other cores have the frames in between.
pub fn Replay.resume_after(edit self, frames: FrameNumber) { @frames_done = frames }

// Takes in what another core has counted.
pub fn Replay.add_tallies(edit self, other: Replay) {
  @frames_done = max(@frames_done, other.frames_done)
  for slot in 0..max_terminals {
    @tallies.starved[slot] += other.tallies.starved[slot]
    @tallies.capped[slot] += other.tallies.capped[slot]
  }
}

pub fn Replay.summary(self) -> Text {
  var text = "summary frames={@frames_done}\n"
  for slot, terminal in @network.terminals() {
    (starved, capped) = (@tallies.starved[slot], @tallies.capped[slot])
    text.add("summary terminal={terminal.id} starved={starved} capped={capped}\n")
  }

  text
}
