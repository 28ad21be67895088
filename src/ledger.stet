// The bookkeeping of a replay, and the steps of a frame that are the same with or without --queues.
import ./amounts { Amounts, Units, max_terminals }
import ./engine
import ./frame_line { FrameNumber }
import ./network { Network, Slot }
import ./outcome { Tallies }
import ./reports

// `frame_number` is that of the latest frame to begin, so it also counts the frames.
pub data Ledger { network: Network, frame_number: FrameNumber = 0, tallies: Tallies = Tallies {} }

pub data BadFrame { number: Int, report: reports.BadReport }

pub inline fn Ledger.begin_frame(edit self) {
  @frame_number = @frame_number.checked_add(1) else outcome.too_many_frames()
}

// What the terminals share in this frame.
pub inline fn Ledger.capacity(self) -> Units { @network.capacity_in(@frame_number) }

// Reads this frame's reports with the general parser.
pub inline fn Ledger.parse(self, report_line: [u8]) -> Amounts fails BadFrame {
  reports.parse(@network, report_line) catch report {
    fail BadFrame { number: @frame_number, report }
  }
}

// Schedules and tallies this frame with the general code, and writes its line at the start of
// `out`. Returns the grants and the line's size.
pub inline fn Ledger.schedule(edit self, requests: Amounts, edit out: [u8]) -> (Amounts, Size) {
  capacity = @capacity()
  grants = engine.grant(@network, capacity, requests)
  outcomes = outcome.of_frame(@network, requests, grants, edit @tallies)
  size = frame_line.write(edit out, @frame_number, @network, capacity, grants, outcomes)
  (grants, size)
}

// Takes in what another core has counted.
pub fn Ledger.merge(edit self, other: Ledger) {
  @frame_number = max(@frame_number, other.frame_number)
  for slot in 0..max_terminals {
    @tallies.starved[slot] += other.tallies.starved[slot]
    @tallies.capped[slot] += other.tallies.capped[slot]
  }
}

// The first line ends with `network_fields`, and each terminal's with its slot's `terminal_fields`.
pub fn Ledger.summary(self, network_fields: Str, terminal_fields: fn(Slot) -> Text) -> Text {
  var text = "summary frames={@frame_number}{network_fields}\n"
  for slot, terminal in @network.terminals() {
    (starved, capped) = (@tallies.starved[slot], @tallies.capped[slot])
    fields = terminal_fields(slot)
    text.add("summary terminal={terminal.id} starved={starved} capped={capped}{fields}\n")
  }

  text
}

// Whether each count can go up by one.
pub spec fn Ledger.has_room(self) -> Bool {
  @frame_number < Int.max_value() and @tallies.have_room()
}

// The general engine's grants in this frame.
pub spec fn Ledger.grants_for(self, requests: Amounts) -> Amounts {
  engine.grant(@network, @network.capacity_in(@frame_number), requests)
}

// Whether those grants keep every rule of the sharing and of the ranging window.
pub spec fn Ledger.keeps_the_rules(self, requests: Amounts) -> Bool {
  capacity = @network.capacity_in(@frame_number)
  grants = @grants_for(requests)
  engine.keeps_the_rules(@network, capacity, requests, grants[..@network.count])
    and engine.shares_one_at_a_time(@network, capacity, requests, grants)
    and engine.keeps_only_the_window_back(@network, @frame_number, requests, grants)
}

// This frame's line of output, without the fields that --queues adds.
pub spec fn Ledger.line_for(self, requests: Amounts) -> [u8] {
  capacity = @network.capacity_in(@frame_number)
  grants = @grants_for(requests)
  starved = outcome.slots(:starved, @network, requests, grants)
  capped = outcome.slots(:capped, @network, requests, grants)
  frame_line.text(@frame_number, @network, capacity, grants[..@network.count], starved, capped)
}

// Whether this frame has been added to the `earlier` tallies.
pub spec fn Ledger.has_tallied(self, requests: Amounts, earlier: Tallies) -> Bool {
  grants = @grants_for(requests)
  starved = outcome.slots(:starved, @network, requests, grants)
  capped = outcome.slots(:capped, @network, requests, grants)
  outcome.adds_frame(earlier.starved, starved, @tallies.starved)
    and outcome.adds_frame(earlier.capped, capped, @tallies.capped)
}
