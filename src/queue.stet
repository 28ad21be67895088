// One terminal's queue, which carries units from frame to frame.
import ./bids { Units }
import ./network { Terminal, Wait }
import ./ring { Ring }

// The units that a queue lost in one frame.
pub data Losses { dropped: Units, expired: Units }

// The sums have 128 bits, since one terminal can outgrow an Int in three days of traffic.
pub data Totals {
  arrived: i128 = 0,
  granted: i128 = 0,
  dropped: i128 = 0,
  expired: i128 = 0,
  queued: Units = 0,
  peak: Units = 0,

  // These cover the granted units.
  total_wait: i128 = 0,
  max_wait: Wait = 0,
}

// A batch is what's left of one frame's arrivals. Every frame adds one, even if it's empty, so a
// batch has waited as many frames as there are batches behind it.
pub type Queue { buffer: Units, deadline: Wait, batches: Ring, pub readonly totals: Totals }

pub fn Queue.new(terminal: Terminal) -> Queue {
  Terminal { buffer, deadline, .. } = terminal
  Queue { buffer, deadline, batches: Ring(), totals: Totals {} }
}

// The size of the whole queue, once as many of the arrivals as fit have joined it.
pub fn Queue.request(self, arrivals: Units) -> Units {
  @totals.queued + min(arrivals, @buffer - @totals.queued)
}

// `grant` is what the terminal got for its `request` with these arrivals.
pub fn Queue.run_frame(edit self, arrivals: Units, grant: Units) -> Losses {
  request = @request(arrivals)
  admitted = request - @totals.queued
  dropped = arrivals - admitted
  @batches.push(admitted)
  (total_wait, max_wait) = take_oldest(edit @batches, grant)
  expired = expire(edit @batches, @deadline)

  @totals = Totals {
    arrived: @totals.arrived + arrivals,
    granted: @totals.granted + grant,
    dropped: @totals.dropped + dropped,
    expired: @totals.expired + expired,
    queued: request - grant - expired,
    peak: max(@totals.peak, request),
    total_wait: @totals.total_wait + total_wait,
    max_wait: max(@totals.max_wait, max_wait),
  }

  Losses { dropped, expired }
}

// Returns the sum of the units' waits, and the longest. It also clears empty batches from the
// front, so that they don't pile up in an idle queue and slow the frame that ends the lull.
fn take_oldest(edit batches: Ring, units: Units) -> (Int, Wait) {
  var left = units, total_wait = 0, max_wait: Wait = 0
  while batches.count > 0 {
    (oldest, wait) = (batches.first(), batches.count - 1)
    taken = min(oldest, left)
    left -= taken
    total_wait += taken * wait
    if taken > 0 { max_wait = max(max_wait, wait) }
    if taken < oldest {
      batches.set_first(oldest - taken)
      break
    }

    batches.remove_first()
  }

  (total_wait, max_wait)
}

// This runs in every frame, so only the oldest batch can have reached the deadline.
fn expire(edit batches: Ring, deadline: Wait) -> Units {
  if batches.count <= deadline { return 0 }

  expired = batches.first()
  batches.remove_first()
  expired
}
