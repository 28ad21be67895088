fn terminal(id: Id, assured: Units) -> Terminal {
  Terminal { id, assured, maximum: Units.max_value(), weight: 1 }
}

test "the assured rates may fill the frame, but not exceed it" {
  listed = [terminal(1, 60), terminal(2, 40)]
  expect Network(100, listed) succeeds
  expect Network(99, listed) fails :overbooked(100, 99)
}

test "assured rates that add up to more than 32 bits are refused" {
  most = Units.max_value()
  expect Network(most, [terminal(1, most), terminal(2, 1)]) fails :overbooked(4_294_967_296, _)
}

test "there's room for 128 terminals" {
  listed = List.filled_by(129, id => terminal(Id(id), 0))
  expect Network(10, listed[..128]).count == 128
  expect Network(10, listed) fails :too_many_terminals
}

test "an id can't be used twice" {
  expect Network(10, [terminal(7, 0), terminal(3, 0), terminal(7, 1)]) fails :repeated_id(7)
}

test "terminals are kept in order of id, and found whatever the guess" {
  network = Network(10, [terminal(900, 1), terminal(4, 2), terminal(31, 3)])
  expect network.terminals() == [terminal(4, 2), terminal(31, 3), terminal(900, 1)]

  guess = each(0..5)
  expect network.slot_of(4, guess) == 0 and network.slot_of(900, guess) == 2
  expect network.slot_of(each(0, 5, 901), guess) is none
}

fn ranged(window: Units, interval: Interval, assured: Units = 0) -> Network fails Refusal {
  Network(100, [terminal(1, assured)], Ranging { window, interval })
}

test "a ranging window may fill the frame, but not exceed it" {
  expect ranged(100, 5) succeeds
  expect ranged(101, 5, each(0, 101)) fails :window_too_large(101, 100)
  expect ranged(Units.max_value(), 5) fails :window_too_large(_, 100)
}

test "a ranging window has to leave room for the assured rates" {
  expect ranged(60, 5, assured: 40) succeeds
  expect ranged(61, 5, assured: 40) fails :window_takes_assured(40, 39)
}

fn capacity_with_40_kept(interval: Interval, frame_number: Int) -> Units {
  ranged(40, interval).capacity_in(frame_number)
}

test capacity_with_40_kept {
  1, 1                         => 60
  8000, 1                      => 100
  8000, 7999                   => 100
  8000, 8000                   => 60
  8000, 8001                   => 100
  8000, 16_000                 => 60
  8000, 4_294_975_296          => 100
  4_294_967_295, 4_294_967_295 => 60
  4_294_967_295, 4_294_967_296 => 100
  4_294_967_295, 8_589_934_590 => 60
}
