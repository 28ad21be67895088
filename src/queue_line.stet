// Writes the fields that --queues adds to a frame's line of output.
import ./bids { Units, max_terminals }
import ./digits { put_number }
import ./engine { Amounts }
import ./frame_line { put, put_grants }
import ./network { Network }

// A terminal takes up to 22 bytes in each of three lists, and their labels take fewer than 32.
const max_added_bytes = 3 * 22 * max_terminals + 32

pub const max_bytes = frame_line.max_bytes + max_added_bytes

// What each terminal has left after a frame, and what it lost in that frame.
pub data Fields {
  queued: Amounts = [0; max_terminals],
  dropped: Amounts = [0; max_terminals],
  expired: Amounts = [0; max_terminals],
}

// Adds the fields to the line in `out[..size]`, ahead of its ending. Returns the line's new size.
pub fn extend(edit out: [u8], size: Size, network: Network, fields: Fields) -> Size {
  require out.size >= max_bytes, 0 < size <= frame_line.max_bytes

  var at: Size = size - 1
  put(edit out, edit at, " queued=")
  put_grants(edit out, edit at, network, fields.queued[..network.count])
  put(edit out, edit at, " dropped=")
  put_losses(edit out, edit at, network, fields.dropped[..network.count])
  put(edit out, edit at, " expired=")
  put_losses(edit out, edit at, network, fields.expired[..network.count])
  put(edit out, edit at, "\n")
  at
}

fn put_losses(edit out: [u8], edit at: Size, network: Network, losses: [Units]) {
  require losses.size == network.count

  start = at
  for slot, terminal in network.terminals() {
    if losses[slot] == 0 { continue }
    if at > start { put(edit out, edit at, ",") }
    put_number(edit out, edit at, terminal.id)
    put(edit out, edit at, ":")
    put_number(edit out, edit at, losses[slot])
  }
}
