// The per-frame path with --queues, from a line of arrivals to a line of grants, backlog and loss.
import ./amounts { Amounts, Units, max_terminals }
import ./engine
import ./frame_line { FrameNumber }
import ./network { Network }
import ./outcome { Tallies }
import ./queue { Queue, Totals }
import ./queue_line { Fields }
import ./replay { BadFrame }
import ./reports

// The queues go by slot.
pub type QueueReplay {
  network: Network,
  queues: List<Queue>,
  frames_done: FrameNumber,
  tallies: Tallies,
}
  claim @queues.size == @network.count
  claim every slot, queue in @queues {
    terminal = @network.terminals()[slot]
    queue.buffer == terminal.buffer and queue.deadline == terminal.deadline
  }

  // This is why no total can overflow.
  claim every queue in @queues { queue.totals.arrived <= @frames_done * Units.max_value() }

pub fn QueueReplay.new(network: Network) -> QueueReplay {
  claim result.network == network and result.frames_done == 0 and result.tallies == Tallies {}
  claim every queue in result.queues { queue.waits().is_empty() and queue.totals == Totals {} }

  queues = network.terminals().map(terminal => Queue(terminal))
  QueueReplay { network, queues, frames_done: 0, tallies: Tallies {} }
}

// Schedules the next frame. Writes its line at the start of `out`, and returns the line's size.
pub fn QueueReplay.run_frame(edit self, report_line: [u8], edit out: [u8]) -> Size fails BadFrame {
  require out.size >= queue_line.max_bytes
  proved require out.size >= queue_line.max_bytes
  claim never allocates
  claim never frees
  claim never panics except [outcome.too_many_frames]
  claim terminates
  claim @network == old @network and @frames_done == old @frames_done + 1

  // That one panic only comes when a count can go no higher.
  claim if old @frames_done < Int.max_value() and old @tallies.have_room() {
    outcome.too_many_frames never called
  }

  // A bad frame is refused as it is without queues, and changes no queue and no tally.
  claim if reports.parse(old @network, report_line) fails report {
    fails BadFrame(bad)
      and bad == BadFrame { number: @frames_done, report }
      and @tallies == old @tallies
      and @queues == old @queues
  }

  // In any other, each terminal requests its whole queue, and its grant keeps the usual rules.
  claim if reports.parse(old @network, report_line) returns arrivals {
    requests = requests_of(old @queues, arrivals)
    capacity = @network.capacity_in(@frames_done)
    grants = engine.grant(@network, capacity, requests)
    succeeds
      and (every slot, queue in old @queues {
        requests[slot] == queue.waits_with(arrivals[slot]).size
          and @queues[slot].follows(queue, arrivals[slot], grants[slot])
      })
      and engine.keeps_the_rules(@network, capacity, requests, grants[..@network.count])
      and engine.shares_one_at_a_time(@network, capacity, requests, grants)
      and engine.keeps_only_the_window_back(@network, @frames_done, requests, grants)
      and result <= queue_line.max_bytes
      and @records(requests, out[..result], old self)
  }

  @frames_done = @frames_done.checked_add(1) else outcome.too_many_frames()
  arrivals = reports.parse(@network, report_line) catch report {
    fail BadFrame { number: @frames_done, report }
  }

  requests = requests_of(@queues, arrivals)
  capacity = @network.capacity_in(@frames_done)
  grants = engine.grant(@network, capacity, requests)
  fields = run_queues(edit @queues, arrivals, grants)
  outcomes = outcome.of_frame(@network, requests, grants, edit @tallies)
  size = frame_line.write(edit out, @frames_done, @network, capacity, grants, outcomes)
  queue_line.extend(edit out, size, @network, fields)
}

// Whether the line is the latest frame's, and that frame has been added to the `earlier` tallies.
spec fn QueueReplay.records(self, requests: Amounts, line: [u8], earlier: QueueReplay) -> Bool {
  require earlier.network == @network

  capacity = @network.capacity_in(@frames_done)
  grants = engine.grant(@network, capacity, requests)
  starved = outcome.slots(:starved, @network, requests, grants)
  capped = outcome.slots(:capped, @network, requests, grants)
  line == queue_line.text(
    frame_line.text(@frames_done, @network, capacity, grants[..@network.count], starved, capped),
    @network,
    @queues.map(queue => queue.totals.queued),
    dropped_between(earlier.queues, @queues),
    expired_between(earlier.queues, @queues),
  )
    and outcome.adds_frame(earlier.tallies.starved, starved, @tallies.starved)
    and outcome.adds_frame(earlier.tallies.capped, capped, @tallies.capped)
}

spec fn dropped_between(before: [Queue], after: [Queue]) -> [Int] {
  require before.size == after.size

  range_list(0, after.size).map(slot => after[slot].totals.dropped - before[slot].totals.dropped)
}

spec fn expired_between(before: [Queue], after: [Queue]) -> [Int] {
  require before.size == after.size

  range_list(0, after.size).map(slot => after[slot].totals.expired - before[slot].totals.expired)
}

fn requests_of(queues: [Queue], arrivals: Amounts) -> Amounts {
  require queues.size <= max_terminals
  claim never panics
  claim terminates
  claim every slot, queue in queues { result[slot] == queue.request(arrivals[slot]) }

  var requests = [Units(0); max_terminals]
  for slot, queue in queues { requests[slot] = queue.request(arrivals[slot]) }
  requests
}

fn run_queues(edit queues: [Queue], arrivals: Amounts, grants: Amounts) -> Fields {
  require queues.size <= max_terminals
  proved require every slot, queue in queues {
    grants[slot] <= queue.request(arrivals[slot]) and queue.totals.arrived <= 1 << 96
  }

  claim never panics
  claim terminates
  claim queues.size == (old queues).size
  claim every slot, queue in queues {
    has_run(queue, (old queues)[slot], arrivals[slot], grants[slot])
  }

  claim result.queued[..queues.size] == queues.map(queue => queue.totals.queued)
  claim result.dropped[..queues.size] == dropped_between(old queues, queues)
  claim result.expired[..queues.size] == expired_between(old queues, queues)

  var fields = Fields {}
  for slot in 0..queues.size {
    invariant every i in slot..queues.size { queues[i] == (old queues)[i] }

    // The earlier queues have had their frame.
    invariant every i in 0..slot { has_run(queues[i], (old queues)[i], arrivals[i], grants[i]) }

    losses = queues[slot].run_frame(arrivals[slot], grants[slot])
    fields.queued[slot] = queues[slot].totals.queued
    fields.dropped[slot] = losses.dropped
    fields.expired[slot] = losses.expired
  }

  fields
}

spec fn has_run(queue: Queue, earlier: Queue, arrivals: Int, grant: Int) -> Bool {
  queue.follows(earlier, arrivals, grant)
    and queue.buffer == earlier.buffer
    and queue.deadline == earlier.deadline
    and queue.totals.arrived == earlier.totals.arrived + arrivals
}

pub fn QueueReplay.summary(self) -> Text {
  all = @queues.map(queue => queue.totals)
  var text = "summary frames={@frames_done} {unit_counts(all)}\n"
  for slot, terminal in @network.terminals() {
    (starved, capped, totals) = (@tallies.starved[slot], @tallies.capped[slot], all[slot])
    text.add("summary terminal={terminal.id} starved={starved} capped={capped} ")
    text.add("{unit_counts([totals])} peak={totals.peak} {waits(totals)}\n")
  }

  text
}

// Says what became of all the units that arrived at some queues.
fn unit_counts(all: [Totals]) -> Text {
  arrived = all.sum(totals => totals.arrived)
  granted = all.sum(totals => totals.granted)
  dropped = all.sum(totals => totals.dropped)
  expired = all.sum(totals => totals.expired)
  queued = all.sum(totals => Int(totals.queued))
  "arrived={arrived} granted={granted} dropped={dropped} expired={expired} queued={queued}"
}

fn waits(totals: Totals) -> Text {
  if totals.granted == 0 { return "mean_wait=none max_wait=none" }

  mean = mean_in_hundredths(totals.total_wait, totals.granted)
  "mean_wait={mean / 100}.{(mean % 100).zero_pad(2)} max_wait={totals.max_wait}"
}

// A half rounds up.
fn mean_in_hundredths(total: i128, count: i128) -> Int {
  require count > 0
  claim if total >= 0 {
    (2 * result - 1) * count <= 200 * total < (2 * result + 1) * count
  }

  Int((200 * total + count) / (2 * count))
}
