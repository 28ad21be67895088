// Writes a frame's line of output into a fixed buffer.
import ./amounts { Amounts, Units, max_terminals }
import ./digits { put_number }
import ./network { Network, Terminal }
import ./outcome { Outcome }

pub type FrameNumber = Int where it >= 0

// A terminal takes up to 22 bytes for its grant, and 11 if it's starved or capped. The labels, the
// frame's number and the unused units take fewer than 80.
pub const max_bytes = max_terminals * (22 + 11) + 80

// A frame's line. The last three lists go by slot.
pub spec fn text(
  frame_number: Int,
  network: Network,
  capacity: Int,
  grants: [Units],
  starved: [Bool],
  capped: [Bool],
) -> [u8] {
  opaque

  require grants.size == network.count, starved.size >= network.count, capped.size >= network.count

  terminals = network.terminals()
  "frame="
    + signed_decimal(frame_number)
    + " grants="
    + amount_list(terminals, grants, network.count)
    + " unused="
    + signed_decimal(capacity - grants.sum())
    + " starved="
    + id_list(terminals, starved, network.count)
    + " capped="
    + id_list(terminals, capped, network.count)
    + "\n"
}

// The first `count` terminals' amounts, as in `1:50,7:5`.
pub spec fn amount_list(terminals: [Terminal], amounts: [Units], count: Int) -> [u8] {
  opaque

  require 0 <= count <= terminals.size <= amounts.size

  if count == 0 { return [] }
  amount_list(terminals, amounts, count - 1)
    + amount_prefix(count - 1, terminals[count - 1].id)
    + signed_decimal(amounts[count - 1])
}

pub spec fn amount_prefix(slot: Int, id: Int) -> [u8] {
  if slot == 0 { signed_decimal(id) + ":" } else { "," + signed_decimal(id) + ":" }
}

// The ids that are listed among the first `count` terminals, as in `1,7`.
pub spec fn id_list(terminals: [Terminal], is_listed: [Bool], count: Int) -> [u8] {
  opaque

  require 0 <= count <= terminals.size <= is_listed.size

  if count == 0 { return [] }
  earlier = id_list(terminals, is_listed, count - 1)
  if not is_listed[count - 1] { return earlier }
  id = signed_decimal(terminals[count - 1].id)
  if earlier.is_empty() { id } else { earlier + "," + id }
}

// Returns the size of the line, which is at the start of `out`.
pub fn write(
  edit out: [u8],
  frame_number: FrameNumber,
  network: Network,
  capacity: Units,
  grants: Amounts,
  outcomes: [Outcome; max_terminals],
) -> Size {
  require out.size >= max_bytes
  proved require grants[..network.count].sum() <= capacity
  claim never panics
  claim terminates
  claim result <= max_bytes and out.size == (old out).size
  claim out[..result] == text(
    frame_number,
    network,
    capacity,
    grants[..network.count],
    outcome.flags(outcomes, :starved),
    outcome.flags(outcomes, :capped),
  )

  var at: Size = 0
  put(edit out, edit at, "frame=")
  put_number(edit out, edit at, frame_number)

  put(edit out, edit at, " grants=")
  put_amounts(edit out, edit at, network, grants[..network.count])
  put(edit out, edit at, " unused=")
  put_number(edit out, edit at, capacity - grants[..network.count].sum())
  put(edit out, edit at, " starved=")
  put_ids(edit out, edit at, network, outcomes, :starved)
  put(edit out, edit at, " capped=")
  put_ids(edit out, edit at, network, outcomes, :capped)
  put(edit out, edit at, "\n")
  at
}

// Writes an amount for each terminal, such as its grant or the length of its queue.
pub inline fn put_amounts(edit out: [u8], edit at: Size, network: Network, amounts: [Units]) {
  require amounts.size == network.count
  proved require at + 22 * max_terminals <= out.size
  claim at <= old at + 22 * max_terminals and out.size == (old out).size
  claim out[..at] == (old out)[..old at] + amount_list(network.terminals(), amounts, network.count)

  for slot, terminal in network.terminals() {
    invariant at <= old at + 22 * slot

    // The earlier terminals' amounts have been written.
    invariant out[..at] == (old out)[..old at] + amount_list(network.terminals(), amounts, slot)

    proof unfold amount_list(network.terminals(), amounts, slot + 1)
    if slot > 0 { put(edit out, edit at, ",") }
    put_number(edit out, edit at, terminal.id)
    put(edit out, edit at, ":")
    put_number(edit out, edit at, amounts[slot])
  }
}

inline fn put_ids(
  edit out: [u8],
  edit at: Size,
  network: Network,
  outcomes: [Outcome; max_terminals],
  listed: Outcome,
) {
  spec is_listed = outcome.flags(outcomes, listed)
  proved require at + 11 * outcomes.count(each => each == listed) <= out.size
  claim at <= old at + 11 * outcomes.count(each => each == listed) and out.size == (old out).size
  claim out[..at] == (old out)[..old at] + id_list(network.terminals(), is_listed, network.count)

  start = at
  proof unfold id_list(network.terminals(), is_listed, 0)
  for slot, terminal in network.terminals() {
    invariant at <= start + 11 * outcomes[..slot].count(each => each == listed)
    invariant out[..at] == (old out)[..start] + id_list(network.terminals(), is_listed, slot)

    proof unfold id_list(network.terminals(), is_listed, slot + 1)
    if outcomes[slot] != listed { continue }
    if at > start { put(edit out, edit at, ",") }
    put_number(edit out, edit at, terminal.id)
  }
}

pub inline fn put(edit out: [u8], edit at: Size, label: [u8]) {
  claim at == old at + label.size and out[..at] == (old out)[..old at] + label

  out[at..at + label.size].copy_from(label)
  at += label.size
}
