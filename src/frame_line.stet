// Writes a frame's line of output into a fixed buffer.
import ./bids { max_terminals }
import ./engine { Amounts }
import ./network { Network }
import ./outcome { Outcome }

// A terminal takes up to 22 bytes for its grant, and 11 if it's starved or capped. The labels, the
// frame's number and the unused units take fewer than 80.
pub const max_bytes = max_terminals * (22 + 11) + 80

// Returns the size of the line, which is at the start of `out`.
pub fn write(
  edit out: [u8],
  frame_number: Int,
  network: Network,
  grants: Amounts,
  outcomes: [Outcome; max_terminals],
) -> Size {
  require out.size >= max_bytes

  var at: Size = 0
  put(edit out, edit at, "frame=")
  put_number(edit out, edit at, frame_number)

  put(edit out, edit at, " grants=")
  var unused = Int(network.capacity)
  for slot, terminal in network.terminals() {
    if slot > 0 { put(edit out, edit at, ",") }
    put_number(edit out, edit at, terminal.id)
    put(edit out, edit at, ":")
    put_number(edit out, edit at, grants[slot])
    unused -= grants[slot]
  }

  put(edit out, edit at, " unused=")
  put_number(edit out, edit at, unused)
  put(edit out, edit at, " starved=")
  put_ids(edit out, edit at, network, outcomes, :starved)
  put(edit out, edit at, " capped=")
  put_ids(edit out, edit at, network, outcomes, :capped)
  put(edit out, edit at, "\n")
  at
}

inline fn put_ids(
  edit out: [u8],
  edit at: Size,
  network: Network,
  outcomes: [Outcome; max_terminals],
  listed: Outcome,
) {
  start = at
  for slot, terminal in network.terminals() {
    if outcomes[slot] != listed { continue }
    if at > start { put(edit out, edit at, ",") }
    put_number(edit out, edit at, terminal.id)
  }
}

pub inline fn put(edit out: [u8], edit at: Size, text: [u8]) {
  out[at..at + text.size].copy_from(text)
  at += text.size
}

pub inline fn put_number(edit out: [u8], edit at: Size, number: Int) {
  number.write_digits(10, digit => {
    out[at] = digit
    at += 1
  })
}
