// The per-frame path with --queues, from a line of arrivals to a line of grants, backlog and loss.
import ./bids { Units, max_terminals }
import ./engine { Amounts }
import ./frame_line { FrameNumber }
import ./network { Network }
import ./outcome { Tallies }
import ./queue { Queue, Totals }
import ./queue_line { Fields }
import ./replay { BadFrame }
import ./reports

// The queues go by slot.
pub type QueueReplay {
  network: Network,
  queues: List<Queue>,
  frames_done: FrameNumber,
  tallies: Tallies,
}

pub fn QueueReplay.new(network: Network) -> QueueReplay {
  queues = network.terminals().map(terminal => Queue(terminal))
  QueueReplay { network, queues, frames_done: 0, tallies: Tallies {} }
}

// Schedules the next frame. Writes its line at the start of `out`, and returns the line's size.
pub fn QueueReplay.run_frame(edit self, report_line: [u8], edit out: [u8]) -> Size fails BadFrame {
  require out.size >= queue_line.max_bytes

  @frames_done = @frames_done.checked_add(1) else outcome.too_many_frames()
  arrivals = reports.parse(@network, report_line) catch report {
    fail BadFrame { number: @frames_done, report }
  }

  requests = requests_of(@queues, arrivals)
  grants = engine.grant(@network, requests)
  fields = run_queues(edit @queues, arrivals, grants)
  outcomes = outcome.of_frame(@network, requests, grants, edit @tallies)
  size = frame_line.write(edit out, @frames_done, @network, grants, outcomes)
  queue_line.extend(edit out, size, @network, fields)
}

fn requests_of(queues: [Queue], arrivals: Amounts) -> Amounts {
  var requests = [Units(0); max_terminals]
  for slot, queue in queues { requests[slot] = queue.request(arrivals[slot]) }
  requests
}

fn run_queues(edit queues: [Queue], arrivals: Amounts, grants: Amounts) -> Fields {
  var fields = Fields {}
  for slot in 0..queues.size {
    losses = queues[slot].run_frame(arrivals[slot], grants[slot])
    fields.queued[slot] = queues[slot].totals.queued
    fields.dropped[slot] = losses.dropped
    fields.expired[slot] = losses.expired
  }

  fields
}

pub fn QueueReplay.summary(self) -> Text {
  all = @queues.map(queue => queue.totals)
  var text = "summary frames={@frames_done} {unit_counts(all)}\n"
  for slot, terminal in @network.terminals() {
    (starved, capped, totals) = (@tallies.starved[slot], @tallies.capped[slot], all[slot])
    text.add("summary terminal={terminal.id} starved={starved} capped={capped} ")
    text.add("{unit_counts([totals])} peak={totals.peak} {waits(totals)}\n")
  }

  text
}

// Says what became of all the units that arrived at some queues.
fn unit_counts(all: [Totals]) -> Text {
  arrived = all.sum(totals => totals.arrived)
  granted = all.sum(totals => totals.granted)
  dropped = all.sum(totals => totals.dropped)
  expired = all.sum(totals => totals.expired)
  queued = all.sum(totals => Int(totals.queued))
  "arrived={arrived} granted={granted} dropped={dropped} expired={expired} queued={queued}"
}

fn waits(totals: Totals) -> Text {
  if totals.granted == 0 { return "mean_wait=none max_wait=none" }

  mean = mean_in_hundredths(totals.total_wait, totals.granted)
  "mean_wait={mean / 100}.{(mean % 100).zero_pad(2)} max_wait={totals.max_wait}"
}

// A half rounds up.
fn mean_in_hundredths(total: i128, count: i128) -> Int {
  require count > 0

  Int((200 * total + count) / (2 * count))
}
