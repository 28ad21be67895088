// Writes a frame's line of output into a fixed buffer.
import ./bids { max_terminals }
import ./engine { Amounts }
import ./network { Network }
import ./outcome { Outcome }

// A terminal takes up to 22 bytes for its grant, and 11 if it's starved or capped. The labels, the
// frame's number and the unused units take fewer than 80.
const max_bytes = max_terminals * (22 + 11) + 80

pub type FrameLine { buffer: [u8; max_bytes], size: Size } where size <= max_bytes

pub fn FrameLine.new() -> FrameLine { FrameLine { buffer: [0; max_bytes], size: 0 } }

pub fn FrameLine.bytes(self) -> [u8] { @buffer[..@size] }

// Replaces the line that was there.
pub fn FrameLine.write(
  edit self,
  frame_number: Int,
  network: Network,
  grants: Amounts,
  outcomes: [Outcome; max_terminals],
) {
  @size = 0
  @add("frame=")
  @add_number(frame_number)

  @add(" grants=")
  var unused = Int(network.capacity)
  for slot, terminal in network.terminals() {
    if slot > 0 { @push(',') }
    @add_number(terminal.id)
    @push(':')
    @add_number(grants[slot])
    unused -= grants[slot]
  }

  @add(" unused=")
  @add_number(unused)
  @add(" starved=")
  @add_ids(network, outcomes, :starved)
  @add(" capped=")
  @add_ids(network, outcomes, :capped)
  @push('\n')
}

fn FrameLine.add_ids(
  edit self,
  network: Network,
  outcomes: [Outcome; max_terminals],
  listed: Outcome,
) {
  start = @size
  for slot, terminal in network.terminals() {
    if outcomes[slot] != listed { continue }
    if @size > start { @push(',') }
    @add_number(terminal.id)
  }
}

fn FrameLine.add(edit self, text: [u8]) {
  for byte in text { @push(byte) }
}

inline fn FrameLine.add_number(edit self, number: Int) {
  number.write_digits(10, digit => @push(digit))
}

inline fn FrameLine.push(edit self, byte: u8) {
  @buffer[@size] = byte
  @size += 1
}
