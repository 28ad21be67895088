// The per-frame path, from a line of reports to a line of grants.
import ./amounts { Amounts, max_terminals }
import ./engine
import ./frame_line { FrameNumber }
import ./network { Network }
import ./outcome { Tallies }
import ./reports
import ./vector_engine { Rates }
import ./vector_line { Layout }
import ./vector_reports { Parser }

// What the vector code works out in advance. It only serves a network whose numbers fit in 16 bits.
data Vectors { parser: Parser, rates: Rates, layout: Layout }

spec fn Vectors.are_for(self, network: Network) -> Bool {
  @parser.network == network and @rates.network == network and @layout.network == network
}

fn Vectors.of(network: Network) -> Vectors? {
  Vectors {
    parser: try Parser.of(network),
    rates: try Rates.of(network),
    layout: try Layout.of(network),
  }
}

pub type Replay { network: Network, vectors: Vectors?, frames_done: FrameNumber, tallies: Tallies }
  claim if @vectors is some(vectors) { vectors.are_for(@network) }

pub fn Replay.new(network: Network) -> Replay {
  claim never panics
  claim result.network == network and result.frames_done == 0 and result.tallies == Tallies {}

  Replay { network, vectors: Vectors.of(network), frames_done: 0, tallies: Tallies {} }
}

pub data BadFrame { number: Int, report: reports.BadReport }

// Schedules the next frame. Writes its line at the start of `out`, and returns the line's size.
pub fn Replay.run_frame(edit self, report_line: [u8], edit out: [u8]) -> Size fails BadFrame {
  require out.size >= frame_line.max_bytes
  proved require out.size >= frame_line.max_bytes
  claim never allocates
  claim never frees
  claim never panics except [outcome.too_many_frames]
  claim terminates
  claim @network == old @network and @frames_done == old @frames_done + 1

  // That one panic only comes when a count can go no higher.
  claim if old @frames_done < Int.max_value() and old @tallies.have_room() {
    outcome.too_many_frames never called
  }

  // A bad frame is refused for the general parser's reason, and counts against no terminal.
  claim if reports.parse(old @network, report_line) fails report {
    fails BadFrame(bad)
      and bad == BadFrame { number: @frames_done, report }
      and @tallies == old @tallies
  }

  // Any other is scheduled. Whichever code runs, the line and the tallies are those of the general
  // engine's grants, which keep the rules.
  claim if reports.parse(old @network, report_line) returns requests {
    capacity = @network.capacity_in(@frames_done)
    grants = engine.grant(@network, capacity, requests)
    succeeds
      and engine.keeps_the_rules(@network, capacity, requests, grants[..@network.count])
      and engine.shares_one_at_a_time(@network, capacity, requests, grants)
      and engine.keeps_only_the_window_back(@network, @frames_done, requests, grants)
      and result <= frame_line.max_bytes
      and @records(requests, out[..result], old @tallies)
  }

  @frames_done = @frames_done.checked_add(1) else outcome.too_many_frames()
  @run_in_vectors(report_line, edit out) catch report {
    fail BadFrame { number: @frames_done, report }
  }
}

// Whether the line is the latest frame's, and that frame has been added to the `earlier` tallies.
spec fn Replay.records(self, requests: Amounts, line: [u8], earlier: Tallies) -> Bool {
  capacity = @network.capacity_in(@frames_done)
  grants = engine.grant(@network, capacity, requests)
  starved = outcome.slots(:starved, @network, requests, grants)
  capped = outcome.slots(:capped, @network, requests, grants)
  line == frame_line.text(
    @frames_done,
    @network,
    capacity,
    grants[..@network.count],
    starved,
    capped,
  )
    and outcome.adds_frame(earlier.starved, starved, @tallies.starved)
    and outcome.adds_frame(earlier.capped, capped, @tallies.capped)
}

inline fn Replay.run_in_vectors(edit self, report_line: [u8], edit out: [u8]) -> Size {
  edit vectors = @vectors else return @run_generally(report_line, edit out)
  requests =
    vectors.parser.parse(report_line) else vector_reports.parse_generally(@network, report_line)
  capacity = @network.capacity_in(@frames_done)
  schedule = vectors.rates.schedule(u16(capacity), requests)
  prove reports.parse(@network, report_line) returns full
    and schedule.is_for(@network, capacity, full)
  vectors.layout.write(edit out, @frames_done, proof_only(capacity), schedule, edit @tallies)
}

fn Replay.run_generally(edit self, report_line: [u8], edit out: [u8]) -> Size
    fails reports.BadReport {
  require out.size >= frame_line.max_bytes

  requests = reports.parse(@network, report_line)
  capacity = @network.capacity_in(@frames_done)
  grants = engine.grant(@network, capacity, requests)
  outcomes = outcome.of_frame(@network, requests, grants, edit @tallies)
  frame_line.write(edit out, @frames_done, @network, capacity, grants, outcomes)
}

// Goes on from a later place in the recording, when other cores have the frames in between.
pub fn Replay.resume_after(edit self, frames: FrameNumber) { @frames_done = frames }

// Takes in what another core has counted.
pub fn Replay.add_tallies(edit self, other: Replay) {
  @frames_done = max(@frames_done, other.frames_done)
  for slot in 0..max_terminals {
    @tallies.starved[slot] += other.tallies.starved[slot]
    @tallies.capped[slot] += other.tallies.capped[slot]
  }
}

pub fn Replay.summary(self) -> Text {
  var text = "summary frames={@frames_done}\n"
  for slot, terminal in @network.terminals() {
    (starved, capped) = (@tallies.starved[slot], @tallies.capped[slot])
    text.add("summary terminal={terminal.id} starved={starved} capped={capped}\n")
  }

  text
}
