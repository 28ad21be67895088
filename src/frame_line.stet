// Writes a frame's line of output into a fixed buffer.
import ./bids { max_terminals }
import ./engine { Amounts }
import ./network { Network }

// A terminal takes up to 22 bytes for its grant. The labels, the frame's number and the unused
// units take fewer than 80.
const max_bytes = max_terminals * 22 + 80

pub type FrameLine { buffer: [u8; max_bytes], size: Size } where size <= max_bytes

pub fn FrameLine.new() -> FrameLine { FrameLine { buffer: [0; max_bytes], size: 0 } }

pub fn FrameLine.bytes(self) -> [u8] { @buffer[..@size] }

// Replaces the line that was there.
pub fn FrameLine.write(edit self, frame_number: Int, network: Network, grants: Amounts) {
  @size = 0
  @add("frame=")
  @add_number(frame_number)

  @add(" grants=")
  var unused = Int(network.capacity)
  for slot, terminal in network.terminals() {
    if slot > 0 { @push(',') }
    @add_number(terminal.id)
    @push(':')
    @add_number(grants[slot])
    unused -= grants[slot]
  }

  @add(" unused=")
  @add_number(unused)
  @push('\n')
}

fn FrameLine.add(edit self, text: [u8]) {
  for byte in text { @push(byte) }
}

inline fn FrameLine.add_number(edit self, number: Int) {
  number.write_digits(10, digit => @push(digit))
}

inline fn FrameLine.push(edit self, byte: u8) {
  @buffer[@size] = byte
  @size += 1
}
