// A network that the scheduler can serve: its frame capacity, any ranging window, and its terminals
// in order of id.
import ./amounts { Amounts, Units, max_terminals }
import ./bids { Weight }

pub type Id = u32

// A terminal's position in its network.
pub type Slot = Int where 0 <= it < max_terminals

type Count = Int where 0 <= it <= max_terminals

pub const max_buffer = Units.max_value()
pub const max_deadline = 1000

// How long a unit has been in its queue, in frames.
pub type Wait = Int where 0 <= it <= max_deadline

// The rates are in grant units per frame. The buffer and the deadline only matter with --queues.
pub data Terminal {
  id: Id,
  assured: Units,
  maximum: Units,
  weight: Weight,
  buffer: Units = max_buffer,
  deadline: Wait = max_deadline,
} where assured <= maximum

pub type Interval = u32 where it >= 1

// Keeps `window` units back in each frame whose number is a multiple of `interval`.
pub data Ranging { window: Units, interval: Interval }

pub fn window_of(ranging: Ranging?) -> Units { ranging?.window else 0 }

pub type Network {
  pub readonly capacity: Units,
  pub readonly ranging: Ranging?,
  pub readonly count: Count,
  slots: [Terminal; max_terminals],
}
  claim total_assured(@slots[..@count]) + window_of(@ranging) <= @capacity
  claim ids_ascend(@slots[..@count])

pub type Refusal =
  | too_many_terminals
  | repeated_id(Id)
  | overbooked(assured: Int, capacity: Units)
  | window_too_large(window: Units, capacity: Units)
  | window_takes_assured(assured: Int, left: Units)

Refusal is Shown {
  fn text(self) -> Text {
    match self {
      :too_many_terminals => "there are more than {max_terminals} terminals"
      :repeated_id(id) => "terminal {id} is listed twice"
      :overbooked(assured, capacity) =>
        "the assured rates add up to {assured}, which is more than the capacity of {capacity}"
      :window_too_large(window, capacity) =>
        "the ranging window of {window} is more than the capacity of {capacity}"
      :window_takes_assured(assured, left) =>
        "the assured rates add up to {assured}, but a ranging frame only has {left} to grant"
    }
  }
}

pub spec fn total_assured(terminals: [Terminal]) -> Int {
  terminals.sum(terminal => terminal.assured)
}

pub spec fn ids_ascend(terminals: [Terminal]) -> Bool {
  every later in 0..terminals.size {
    every earlier in 0..later { terminals[earlier].id < terminals[later].id }
  }
}

spec fn ids_differ(terminals: [Terminal]) -> Bool {
  every later in 0..terminals.size {
    every earlier in 0..later { terminals[earlier].id != terminals[later].id }
  }
}

pub fn Network.new(capacity: Units, listed: [Terminal], ranging: Ranging? = none) -> Network
    fails Refusal {
  claim succeeds
    == (listed.size <= max_terminals
      and ids_differ(listed)
      and total_assured(listed) + window_of(ranging) <= capacity)
  claim if succeeds {
    result.capacity == capacity
      and result.ranging == ranging
      and is_permutation(result.terminals(), listed)
  }

  if listed.size > max_terminals { fail Refusal.too_many_terminals }

  sorted = listed.sorted_by(terminal => terminal.id)
  for at in 1..sorted.size {
    if sorted[at - 1].id == sorted[at].id { fail Refusal.repeated_id(sorted[at].id) }
  }

  window = window_of(ranging)
  if window > capacity { fail Refusal.window_too_large(window, capacity) }

  assured = listed.sum(terminal => Int(terminal.assured))
  if assured > capacity { fail Refusal.overbooked(assured, capacity) }
  if assured > capacity - window {
    fail Refusal.window_takes_assured(assured, capacity - window)
  }

  var slots = [Terminal { id: 0, assured: 0, maximum: 0, weight: 1 }; max_terminals]
  slots[..sorted.size].copy_from(sorted)
  prove slots[..sorted.size] == sorted
  Network { capacity, ranging, count: sorted.size, slots }
}

pub fn Network.terminals(self) -> [Terminal] { @slots[..@count] }

// Whether the slots after the last terminal request nothing.
pub spec fn Network.has_terminals_for(self, requests: Amounts) -> Bool {
  every slot in @count..max_terminals { requests[slot] == 0 }
}

// What the terminals share in the frame with this number.
pub fn Network.capacity_in(self, frame_number: Int) -> Units {
  claim @can_have_frame(result)
  claim if @ranging is some(kept) and frame_number % kept.interval == 0 {
    result + kept.window == @capacity
  } else {
    result == @capacity
  }

  ranging = @ranging else return @capacity
  if frame_number % ranging.interval == 0 { @capacity - ranging.window } else { @capacity }
}

// Whether a frame of this size can meet every assured rate, and is no larger than the network's.
pub spec fn Network.can_have_frame(self, capacity: Int) -> Bool {
  total_assured(@terminals()) <= capacity <= @capacity
}

// Reports usually come in order of id, so a good `guess` saves the search.
pub fn Network.slot_of(self, id: Id, guess: Size) -> Slot? {
  claim (result is not none) == @terminals().any(terminal => terminal.id == id)
  claim if result is some(found) { found < @count and @terminals()[found].id == id }

  if guess < @count and @slots[guess].id == id { return guess }

  slot = @terminals().partition_point(terminal => terminal.id < id)
  if slot < @count and @slots[slot].id == id { slot } else { none }
}
