// The per-frame path, from a line of reports to a line of grants.
import ./frame_line { FrameNumber }
import ./ledger { BadFrame, Ledger }
import ./network { Network }
import ./outcome { Tallies }
import ./reports
import ./rows
import ./vector_engine { Rates }
import ./vector_line { Layout }
import ./vector_reports { Parser }

// What the vector code works out in advance. It only serves a network whose numbers fit in 16 bits.
data Vectors { parser: Parser, rates: Rates, layout: Layout }

spec fn Vectors.are_for(self, network: Network) -> Bool {
  @parser.network == network and @rates.network == network and @layout.network == network
}

fn Vectors.of(network: Network) -> Vectors? {
  Vectors {
    parser: try Parser.of(network),
    rates: try Rates.of(network),
    layout: try Layout.of(network),
  }
}

// Does what `Ledger.parse` and `Ledger.schedule` do, and returns the size of the line in `out`.
inline fn Vectors.run_frame(edit self, edit ledger: Ledger, line: [u8], edit out: [u8]) -> Size {
  proved require @are_for(ledger.network)

  requests = @parser.parse(line) else rows.narrow_all(ledger.parse(line))
  capacity = ledger.capacity()
  schedule = @rates.schedule(u16(capacity), requests)
  @layout.write(edit out, ledger.frame_number, proof_only(capacity), schedule, edit ledger.tallies)
}

pub type Replay { ledger: Ledger, vectors: Vectors? }
  claim if @vectors is some(vectors) { vectors.are_for(@ledger.network) }

pub fn Replay.new(network: Network) -> Replay {
  claim never panics
  claim result.ledger == Ledger { network, frame_number: 0, tallies: Tallies {} }

  Replay { ledger: Ledger { network }, vectors: Vectors.of(network) }
}

// Schedules the next frame. Writes its line at the start of `out`, and returns the line's size.
pub fn Replay.run_frame(edit self, report_line: [u8], edit out: [u8]) -> Size fails BadFrame {
  require out.size >= frame_line.max_bytes
  proved require out.size >= frame_line.max_bytes
  claim never allocates
  claim never frees
  claim never panics except [outcome.too_many_frames]
  claim terminates
  claim @ledger.network == old @ledger.network
    and @ledger.frame_number == old @ledger.frame_number + 1

  // That one panic only comes when a count can go no higher.
  claim if old @ledger.has_room() { outcome.too_many_frames never called }

  // A bad frame is refused for the general parser's reason, and counts against no terminal.
  claim if reports.parse(old @ledger.network, report_line) fails report {
    fails BadFrame(bad)
      and bad == BadFrame { number: @ledger.frame_number, report }
      and @ledger.tallies == old @ledger.tallies
  }

  // Any other is scheduled. Whichever code runs, the line and the tallies are those of the general
  // engine's grants, which keep the rules.
  claim if reports.parse(old @ledger.network, report_line) returns requests {
    succeeds
      and @ledger.keeps_the_rules(requests)
      and @ledger.has_tallied(requests, old @ledger.tallies)
      and result <= frame_line.max_bytes
      and out[..result] == @ledger.line_for(requests)
  }

  @ledger.begin_frame()
  if edit @vectors is some(vectors) {
    return vectors.run_frame(edit @ledger, report_line, edit out)
  }

  (_, size) = @ledger.schedule(@ledger.parse(report_line), edit out)
  size
}

// Goes on from a later place in the recording, when other cores have the frames in between.
pub fn Replay.resume_after(edit self, frames: FrameNumber) { @ledger.frame_number = frames }

pub fn Replay.add_tallies(edit self, other: Replay) { @ledger.merge(other.ledger) }

pub fn Replay.summary(self) -> Text { @ledger.summary("", _ => "") }
