fn queue_with(buffer: Units, deadline: Wait) -> Queue {
  Queue(Terminal { id: 1, assured: 0, maximum: 0, weight: 1, buffer, deadline })
}

const nothing_lost = Losses { dropped: 0, expired: 0 }

test "arrivals are dropped before the grant makes room for them" {
  var queue = queue_with(buffer: 8, deadline: 5)
  expect queue.run_frame(arrivals: 6, grant: 1) == nothing_lost
  expect queue.request(arrivals: 7) == 8
  expect queue.run_frame(arrivals: 7, grant: 8) == Losses { dropped: 4, expired: 0 }
  expect queue.totals.queued == 0 and queue.totals.peak == 8
}

test "a grant takes the oldest units, and idle frames count toward their wait" {
  var queue = queue_with(buffer: 100, deadline: 5)
  for arrivals in [Units(3), 0, 4] { _ = queue.run_frame(arrivals, grant: 0) }
  _ = queue.run_frame(arrivals: 9, grant: 5)
  expect queue.totals == Totals {
    arrived: 16,
    granted: 5,
    queued: 11,
    peak: 16,
    total_wait: 3 * 3 + 2 * 1,
    max_wait: 3,
  }
}

test "a unit can be granted at its deadline, and otherwise expires then" {
  deadline = each(0, 1, 999, 1000)
  var queue = queue_with(buffer: 100, deadline)
  for frame in 0..deadline {
    expect queue.run_frame(if frame == 0 { 7 } else { 0 }, grant: 0) == nothing_lost
  }

  last = queue.run_frame(if deadline == 0 { 7 } else { 0 }, grant: 2)
  expect last == Losses { dropped: 0, expired: 5 }
  expect queue.totals.queued == 0 and queue.totals.max_wait == deadline
}

test "a queue that's as long as it can be keeps its order, frame after frame" {
  var queue = queue_with(buffer: Units.max_value(), deadline: 1000)
  for frame in 1..=3500 {
    expect queue.run_frame(Units(frame), grant: 0).expired == max(frame - 1000, 0)
  }

  queued = queue.totals.queued
  expect queue.run_frame(arrivals: 0, grant: queued) == nothing_lost
  expect queue.totals.total_wait == List.filled_by(1001, wait => (3501 - wait) * wait).sum()
}

test "totals are exact beyond 64 bits" {
  most = Units.max_value()
  start = i128(Int.max_value())
  var queue = queue_with(buffer: most, deadline: 1)
  queue.totals = Totals { arrived: start, granted: start, total_wait: start, max_wait: 1 }
  _ = queue.run_frame(arrivals: most, grant: 0)
  _ = queue.run_frame(arrivals: most, grant: most)
  expect queue.totals.arrived == start + most + most
  expect queue.totals.granted == start + most and queue.totals.total_wait == start + most
}
