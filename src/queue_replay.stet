// The per-frame path with --queues, from a line of arrivals to a line of grants, backlog and loss.
import ./amounts { Amounts, Units, max_terminals }
import ./ledger { BadFrame, Ledger }
import ./network { Network }
import ./outcome { Tallies }
import ./queue { Queue, Totals }
import ./queue_line { Fields }
import ./reports

// The queues go by slot.
pub type QueueReplay { ledger: Ledger, queues: List<Queue> }
  claim @queues.size == @ledger.network.count
  claim every slot, queue in @queues {
    terminal = @ledger.network.terminals()[slot]
    queue.buffer == terminal.buffer and queue.deadline == terminal.deadline
  }

  // This is why no total can overflow.
  claim every queue in @queues {
    queue.totals.arrived <= @ledger.frame_number * Units.max_value()
  }

pub fn QueueReplay.new(network: Network) -> QueueReplay {
  claim result.ledger == Ledger { network, frame_number: 0, tallies: Tallies {} }
  claim every queue in result.queues { queue.waits().is_empty() and queue.totals == Totals {} }

  queues = network.terminals().map(terminal => Queue(terminal))
  QueueReplay { ledger: Ledger { network }, queues }
}

// Schedules the next frame. Writes its line at the start of `out`, and returns the line's size.
pub fn QueueReplay.run_frame(edit self, report_line: [u8], edit out: [u8]) -> Size fails BadFrame {
  require out.size >= queue_line.max_bytes
  proved require out.size >= queue_line.max_bytes
  claim never allocates
  claim never frees
  claim never panics except [outcome.too_many_frames]
  claim terminates
  claim @ledger.network == old @ledger.network
    and @ledger.frame_number == old @ledger.frame_number + 1

  // That one panic only comes when a count can go no higher.
  claim if old @ledger.has_room() { outcome.too_many_frames never called }

  // A bad frame is refused as it is without queues, and changes no queue and no tally.
  claim if reports.parse(old @ledger.network, report_line) fails report {
    fails BadFrame(bad)
      and bad == BadFrame { number: @ledger.frame_number, report }
      and @ledger.tallies == old @ledger.tallies
      and @queues == old @queues
  }

  // In any other, each terminal requests its whole queue, and its grant keeps the usual rules.
  claim if reports.parse(old @ledger.network, report_line) returns arrivals {
    requests = requests_of(old @queues, arrivals)
    grants = @ledger.grants_for(requests)
    succeeds
      and (every slot, queue in old @queues {
        requests[slot] == queue.waits_with(arrivals[slot]).size
          and @queues[slot].follows(queue, arrivals[slot], grants[slot])
      })
      and @ledger.keeps_the_rules(requests)
      and @ledger.has_tallied(requests, old @ledger.tallies)
      and result <= queue_line.max_bytes
      and out[..result] == @line_for(requests, old @queues)
  }

  @ledger.begin_frame()
  arrivals = @ledger.parse(report_line)
  (grants, size) = @ledger.schedule(requests_of(@queues, arrivals), edit out)
  fields = run_queues(edit @queues, arrivals, grants)
  queue_line.extend(edit out, size, @ledger.network, fields)
}

// The latest frame's line, if it began with the `earlier` queues.
spec fn QueueReplay.line_for(self, requests: Amounts, earlier: [Queue]) -> [u8] {
  require earlier.size == @queues.size

  queue_line.text(
    @ledger.line_for(requests),
    @ledger.network,
    @queues.map(queue => queue.totals.queued),
    dropped_between(earlier, @queues),
    expired_between(earlier, @queues),
  )
}

spec fn dropped_between(before: [Queue], after: [Queue]) -> [Int] {
  require before.size == after.size

  range_list(0, after.size).map(slot => after[slot].totals.dropped - before[slot].totals.dropped)
}

spec fn expired_between(before: [Queue], after: [Queue]) -> [Int] {
  require before.size == after.size

  range_list(0, after.size).map(slot => after[slot].totals.expired - before[slot].totals.expired)
}

fn requests_of(queues: [Queue], arrivals: Amounts) -> Amounts {
  require queues.size <= max_terminals
  claim never panics
  claim terminates
  claim every slot, queue in queues { result[slot] == queue.request(arrivals[slot]) }

  var requests = [Units(0); max_terminals]
  for slot, queue in queues { requests[slot] = queue.request(arrivals[slot]) }
  requests
}

fn run_queues(edit queues: [Queue], arrivals: Amounts, grants: Amounts) -> Fields {
  require queues.size <= max_terminals
  proved require every slot, queue in queues {
    grants[slot] <= queue.request(arrivals[slot]) and queue.totals.arrived <= 1 << 96
  }

  claim never panics
  claim terminates
  claim queues.size == (old queues).size
  claim every slot, queue in queues {
    has_run(queue, (old queues)[slot], arrivals[slot], grants[slot])
  }

  claim result.queued[..queues.size] == queues.map(queue => queue.totals.queued)
  claim result.dropped[..queues.size] == dropped_between(old queues, queues)
  claim result.expired[..queues.size] == expired_between(old queues, queues)

  var fields = Fields {}
  for slot in 0..queues.size {
    // The earlier queues have had their frame.
    invariant every i in 0..slot { has_run(queues[i], (old queues)[i], arrivals[i], grants[i]) }

    losses = queues[slot].run_frame(arrivals[slot], grants[slot])
    fields.queued[slot] = queues[slot].totals.queued
    fields.dropped[slot] = losses.dropped
    fields.expired[slot] = losses.expired
  }

  fields
}

spec fn has_run(queue: Queue, earlier: Queue, arrivals: Int, grant: Int) -> Bool {
  queue.follows(earlier, arrivals, grant)
    and queue.buffer == earlier.buffer
    and queue.deadline == earlier.deadline
    and queue.totals.arrived == earlier.totals.arrived + arrivals
}

pub fn QueueReplay.summary(self) -> Text {
  all = @queues.map(queue => queue.totals)
  @ledger.summary(" {unit_counts(all)}", slot => {
    totals = all[slot]
    " {unit_counts([totals])} peak={totals.peak} {waits(totals)}"
  })
}

// Says what became of all the units that arrived at some queues.
fn unit_counts(all: [Totals]) -> Text {
  arrived = all.sum(totals => totals.arrived)
  granted = all.sum(totals => totals.granted)
  dropped = all.sum(totals => totals.dropped)
  expired = all.sum(totals => totals.expired)
  queued = all.sum(totals => Int(totals.queued))
  "arrived={arrived} granted={granted} dropped={dropped} expired={expired} queued={queued}"
}

fn waits(totals: Totals) -> Text {
  if totals.granted == 0 { return "mean_wait=none max_wait=none" }

  mean = mean_in_hundredths(totals.total_wait, totals.granted)
  "mean_wait={mean / 100}.{(mean % 100).zero_pad(2)} max_wait={totals.max_wait}"
}

// A half rounds up.
fn mean_in_hundredths(total: i128, count: i128) -> Int {
  require count > 0
  claim if total >= 0 {
    (2 * result - 1) * count <= 200 * total < (2 * result + 1) * count
  }

  Int((200 * total + count) / (2 * count))
}
