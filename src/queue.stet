// One terminal's queue, which carries units from frame to frame.
part proofs/queue

import ./amounts { Units }
import ./network { Terminal, Wait, max_deadline }
import ./ring { Ring }

// The units that a queue lost in one frame.
pub data Losses { dropped: Units, expired: Units }

// The sums have 128 bits, since one terminal can outgrow an Int in three days of traffic.
pub data Totals {
  arrived: i128 = 0,
  granted: i128 = 0,
  dropped: i128 = 0,
  expired: i128 = 0,
  queued: Units = 0,
  peak: Units = 0,

  // These cover the granted units.
  total_wait: i128 = 0,
  max_wait: Wait = 0,
}

// A batch is what's left of one frame's arrivals. Every frame adds one, even if it's empty, so a
// batch has waited as many frames as there are batches behind it.
pub type Queue {
  pub readonly buffer: Units,
  pub readonly deadline: Wait,
  batches: Ring,
  pub readonly totals: Totals,
}
  // No unit is lost uncounted or counted twice.
  claim @totals.arrived == @totals.granted + @totals.dropped + @totals.expired + @totals.queued
  claim @totals.queued == waits_of(@batches.items()).size

  // It never outgrows its buffer, and nothing outstays its deadline.
  claim @totals.queued <= @totals.peak <= @buffer
  claim @batches.count <= @deadline and @totals.max_wait <= @deadline

  // These keep the other totals from overflowing before `arrived` is huge.
  claim @totals.granted >= 0 and @totals.dropped >= 0 and @totals.expired >= 0
  claim 0 <= @totals.total_wait <= max_deadline * @totals.granted

pub fn Queue.new(terminal: Terminal) -> Queue {
  claim result.buffer == terminal.buffer and result.deadline == terminal.deadline
  claim result.waits().is_empty() and result.totals == Totals {}

  Terminal { buffer, deadline, .. } = terminal
  Queue { buffer, deadline, batches: Ring(), totals: Totals {} }
}

// The size of the whole queue, once as many of the arrivals as fit have joined it.
pub fn Queue.request(self, arrivals: Units) -> Units {
  claim result == @waits_with(arrivals).size

  @totals.queued + min(arrivals, @buffer - @totals.queued)
}

// `grant` is what the terminal got for its `request` with these arrivals.
pub fn Queue.run_frame(edit self, arrivals: Units, grant: Units) -> Losses {
  proved require grant <= @request(arrivals) and @totals.arrived <= 1 << 96
  claim never panics
  claim terminates
  claim @follows(old self, arrivals, grant)
  claim result.dropped == @totals.dropped - old @totals.dropped
  claim result.expired == @totals.expired - old @totals.expired
  claim @totals.arrived == old @totals.arrived + arrivals
  claim @buffer == old @buffer and @deadline == old @deadline

  request = @request(arrivals)
  admitted = request - @totals.queued
  dropped = arrivals - admitted
  proof new_batch_ages_the_rest(@batches.items(), admitted)
  @batches.push(admitted)

  // Adding the batch has also made every earlier unit a frame older.
  prove waits_of(@batches.items()) == (old self).waits_with(arrivals)
  (total_wait, max_wait) = take_oldest(edit @batches, grant)
  expired = expire(edit @batches, @deadline)

  @totals = Totals {
    arrived: @totals.arrived + arrivals,
    granted: @totals.granted + grant,
    dropped: @totals.dropped + dropped,
    expired: @totals.expired + expired,
    queued: request - grant - expired,
    peak: max(@totals.peak, request),
    total_wait: @totals.total_wait + total_wait,
    max_wait: max(@totals.max_wait, max_wait),
  }

  Losses { dropped, expired }
}

// Returns the sum of the units' waits, and the longest. It also clears empty batches from the
// front, so that they don't pile up in an idle queue and slow the frame that ends the lull.
fn take_oldest(edit batches: Ring, units: Units) -> (Int, Wait) {
  spec waits = waits_of((old batches).items())
  proved require units <= waits_of(batches.items()).size
  claim never panics
  claim terminates
  claim waits_of(batches.items()) == waits[units..] and batches.count <= old batches.count
  claim result.0 == waits[..units].sum() and 0 <= result.0 <= max_deadline * units
  claim result.1 == if units > 0 { waits[0] } else { 0 }

  var left = units, total_wait = 0, max_wait: Wait = 0
  while batches.count > 0 {
    invariant left <= units and batches.count <= old batches.count
    invariant waits_of(batches.items()) == waits[units - left..]
    invariant total_wait == waits[..units - left].sum()
    invariant 0 <= total_wait <= max_deadline * (units - left)
    invariant max_wait == if left < units { waits[0] } else { 0 }
    decreases batches.count

    (oldest, wait) = (batches.first(), batches.count - 1)
    taken = min(oldest, left)
    proof oldest_batch_comes_first(batches.items(), taken)
    prove waits[..units - left + taken] == waits[..units - left] + repeated(wait, taken)
    left -= taken
    total_wait += taken * wait
    if taken > 0 { max_wait = max(max_wait, wait) }
    if taken < oldest {
      batches.set_first(oldest - taken)
      break
    }

    batches.remove_first()
  }

  (total_wait, max_wait)
}

// This runs in every frame, so only the oldest batch can have reached the deadline.
fn expire(edit batches: Ring, deadline: Wait) -> Units {
  spec waits = waits_of((old batches).items())
  proved require batches.count <= deadline + 1
  claim waits_of(batches.items()) == waits.filter(wait => wait < deadline)
  claim result == waits.count(wait => wait >= deadline) and batches.count <= deadline
  claim waits_of(batches.items()).size + result == waits.size

  if batches.count <= deadline { return 0 }

  expired = batches.first()
  proof only_the_oldest_batch_is_due(batches.items())
  batches.remove_first()
  expired
}

// How long each queued unit has waited, from the front of the queue to the back.
pub spec fn Queue.waits(self) -> [Int] { waits_of(@batches.items()) }

// The same in the next frame, once as many of its arrivals as fit have joined the back.
pub spec fn Queue.waits_with(self, arrivals: Int) -> [Int] {
  @waits().map(wait => wait + 1) + repeated(0, min(arrivals, @buffer - @waits().size))
}

// Whether this is the `earlier` queue a frame later, by the rules for a list of single units.
pub spec fn Queue.follows(self, earlier: Queue, arrivals: Int, grant: Int) -> Bool {
  opaque

  joined = earlier.waits_with(arrivals)
  if not (0 <= grant <= joined.size) { return false }

  (granted, rest) = (joined[..grant], joined[grant..])
  (before, after) = (earlier.totals, @totals)
  @waits() == rest.filter(wait => wait < earlier.deadline)
    and after.arrived == before.arrived + arrivals
    and after.granted == before.granted + grant
    and after.dropped == before.dropped + arrivals - (joined.size - earlier.waits().size)
    and after.expired == before.expired + rest.count(wait => wait >= earlier.deadline)
    and after.peak == max(before.peak, joined.size)
    and after.total_wait == before.total_wait + granted.sum()
    and after.max_wait >= before.max_wait
    and (every wait in granted { wait <= after.max_wait })
    and (after.max_wait == before.max_wait or granted.has(after.max_wait))
}

// A grant takes from the front. So whatever its size, it takes no unit that's past its deadline,
// and none ahead of an older one.
pub proof fn grants_are_in_time_and_in_order(queue: Queue, arrivals: Units) {
  spec waits = queue.waits_with(arrivals)
  claim every wait in waits { wait <= queue.deadline }
  claim every behind in 0..waits.size {
    every ahead in 0..behind { waits[ahead] >= waits[behind] }
  }
}

// Each unit's wait, for batches that go from the oldest to the newest.
spec fn waits_of(batches: [Units]) -> [Int] {
  claim every wait in result { 0 <= wait < batches.size }
  claim every behind in 0..result.size {
    every ahead in 0..behind { result[ahead] >= result[behind] }
  }

  if batches.is_empty() { return [] }
  repeated(batches.size - 1, batches[0]) + waits_of(batches[1..])
}

spec fn repeated(wait: Int, count: Int) -> [Int] {
  claim result.size == max(count, 0) and every each in result { each == wait }
  claim result.sum() == wait * result.size

  if count <= 0 { [] } else { repeated(wait, count - 1) + [wait] }
}
