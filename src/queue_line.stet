// Writes the fields that --queues adds to a frame's line of output.
import ./amounts { Amounts, Units, max_terminals }
import ./digits { put_number }
import ./frame_line { amount_list, put, put_amounts }
import ./network { Network, Terminal }

// A terminal takes up to 22 bytes in each of three lists, and their labels take fewer than 32.
const max_added_bytes = 3 * 22 * max_terminals + 32

pub const max_bytes = frame_line.max_bytes + max_added_bytes

// What each terminal has left after a frame, and what it lost in that frame.
pub data Fields {
  queued: Amounts = [0; max_terminals],
  dropped: Amounts = [0; max_terminals],
  expired: Amounts = [0; max_terminals],
}

// The frame's `line` with the fields added. The three lists go by slot.
pub spec fn text(
  line: [u8],
  network: Network,
  queued: [Units],
  dropped: [Int],
  expired: [Int],
) -> [u8] {
  opaque

  require queued.size == network.count, dropped.size == network.count, expired.size == network.count

  terminals = network.terminals()
  line[..max(line.size - 1, 0)]
    + " queued="
    + amount_list(terminals, queued, network.count)
    + " dropped="
    + loss_list(terminals, dropped, network.count)
    + " expired="
    + loss_list(terminals, expired, network.count)
    + "\n"
}

// The losses among the first `count` terminals, as in `1:4,7:5`.
spec fn loss_list(terminals: [Terminal], losses: [Int], count: Int) -> [u8] {
  opaque

  require 0 <= count <= terminals.size <= losses.size

  if count == 0 { return [] }
  earlier = loss_list(terminals, losses, count - 1)
  if losses[count - 1] == 0 { return earlier }
  loss = signed_decimal(terminals[count - 1].id) + ":" + signed_decimal(losses[count - 1])
  if earlier.is_empty() { loss } else { earlier + "," + loss }
}

// Adds the fields to the line in `out[..size]`, ahead of its ending. Returns the line's new size.
pub fn extend(edit out: [u8], size: Size, network: Network, fields: Fields) -> Size {
  require out.size >= max_bytes, 0 < size <= frame_line.max_bytes
  claim never panics
  claim terminates
  claim result <= max_bytes and out.size == (old out).size
  claim out[..result] == text(
    (old out)[..size],
    network,
    fields.queued[..network.count],
    fields.dropped[..network.count],
    fields.expired[..network.count],
  )

  var at: Size = size - 1
  put(edit out, edit at, " queued=")
  put_amounts(edit out, edit at, network, fields.queued[..network.count])
  put(edit out, edit at, " dropped=")
  put_losses(edit out, edit at, network, fields.dropped[..network.count])
  put(edit out, edit at, " expired=")
  put_losses(edit out, edit at, network, fields.expired[..network.count])
  put(edit out, edit at, "\n")
  at
}

fn put_losses(edit out: [u8], edit at: Size, network: Network, losses: [Units]) {
  require losses.size == network.count
  proved require at + 22 * max_terminals <= out.size
  claim never panics
  claim at <= old at + 22 * max_terminals and out.size == (old out).size
  claim out[..at] == (old out)[..old at] + loss_list(network.terminals(), losses, network.count)

  start = at
  for slot, terminal in network.terminals() {
    invariant at <= start + 22 * slot

    if losses[slot] == 0 { continue }
    if at > start { put(edit out, edit at, ",") }
    put_number(edit out, edit at, terminal.id)
    put(edit out, edit at, ":")
    put_number(edit out, edit at, losses[slot])
  }
}
