// Why a terminal got less than it asked for.
import ./amounts { Amounts, Units, max_terminals }
import ./network { Network, Terminal }

pub type Outcome =
  | satisfied  // It got all that it asked for.
  | capped     // It got its maximum, and had asked for more.
  | starved    // The frame was full before it reached its request or its maximum.

pub fn Outcome.of(terminal: Terminal, requested: Units, granted: Units) -> Outcome {
  claim if granted <= min(requested, terminal.maximum) {
    (result == :starved) == (granted < requested and granted < terminal.maximum)
      and (result == :capped) == (granted == terminal.maximum and requested > granted)
  }

  if granted == requested {
    :satisfied
  } else if granted == terminal.maximum {
    :capped
  } else {
    :starved
  }
}

// Whether each of the outcomes is the `wanted` one.
pub spec fn flags(outcomes: [Outcome], wanted: Outcome) -> [Bool] {
  outcomes.map(each => each == wanted)
}

// Whether each slot has a terminal with the `wanted` outcome.
pub spec fn slots(wanted: Outcome, network: Network, requests: Amounts, grants: Amounts) -> [Bool] {
  range_list(0, max_terminals).map(slot => {
    slot < network.count
      and Outcome.of(network.terminals()[slot], requests[slot], grants[slot]) == wanted
  })
}

// For each terminal, the number of frames in which it was starved, and in which it was capped.
pub data Tallies {
  starved: [Int; max_terminals] = [0; max_terminals],
  capped: [Int; max_terminals] = [0; max_terminals],
}

// Whether each count can go up by one.
pub spec fn Tallies.have_room(self) -> Bool {
  every slot in 0..max_terminals { max(@starved[slot], @capped[slot]) < Int.max_value() }
}

// Returns each terminal's outcome, and adds them to the tallies.
pub inline fn of_frame(
  network: Network,
  requests: Amounts,
  grants: Amounts,
  edit tallies: Tallies,
) -> [Outcome; max_terminals] {
  spec starved = slots(:starved, network, requests, grants)
  spec capped = slots(:capped, network, requests, grants)
  claim flags(result, :starved) == starved and flags(result, :capped) == capped
  claim adds_frame(old tallies.starved, starved, tallies.starved)
  claim adds_frame(old tallies.capped, capped, tallies.capped)
  claim if old tallies.have_room() { too_many_frames never called }

  var outcomes = [Outcome.satisfied; max_terminals]
  for slot, terminal in network.terminals() {
    outcomes[slot] = Outcome.of(terminal, requests[slot], grants[slot])
    count_frames(edit tallies.starved[slot], Int(outcomes[slot] == :starved))
    count_frames(edit tallies.capped[slot], Int(outcomes[slot] == :capped))
  }

  outcomes
}

// Each count has gone up by one if its slot is listed.
pub spec fn adds_frame(before: [Int], is_listed: [Bool], after: [Int]) -> Bool {
  after.size == before.size
    and is_listed.size == before.size
    and every slot, count in before { after[slot] == count + Int(is_listed[slot]) }
}

pub inline fn count_frames(edit count: Int, frames: Int) {
  claim count == old count + frames

  count = count.checked_add(frames) else too_many_frames()
}

// At 8,000 frames a second, this takes 36 million years.
pub fn too_many_frames() -> never { panic("a count of frames doesn't fit in 64 bits") }

test "a terminal is capped only if its maximum is what held it back" {
  terminal = Terminal { id: 1, assured: 10, maximum: 50, weight: 1 }
  expect Outcome.of(terminal, 0, 0) == :satisfied
  expect Outcome.of(terminal, 50, 50) == :satisfied
  expect Outcome.of(terminal, 51, 50) == :capped
  expect Outcome.of(terminal, 51, 49) == :starved
  expect Outcome.of(terminal, 11, 10) == :starved
}
