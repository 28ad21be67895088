// Scans a block for the ends of its lines, 64 bytes at a time.
import masks

// Replaces `ends` with the position of each LF.
pub simd fn find(bytes: [u8], edit ends: List<u32>) {
  ends.clear()
  var at: Size = 0
  while at + 64 <= bytes.size {
    var found = masks.bitmask_x64(k => bytes[at + k] == '\n')
    while found != 0 {
      ends.push(u32(at + masks.first_set_bit(found)))
      found = masks.clear_first_set_bit(found)
    }

    at += 64
  }

  for i in at..bytes.size {
    if bytes[i] == '\n' { ends.push(u32(i)) }
  }
}
