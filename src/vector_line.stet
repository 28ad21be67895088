// Writes the same line as frame_line.stet, several terminals at a time.
//
// The text around the grants is the same in every frame, so it's laid out once, with a gap for each
// grant. A frame's digits are shuffled into the gaps, and the bytes that stay zero are dropped.
import masks
import cpu/simd512
import ./bids { max_terminals }
import ./frame_line { put, put_number }
import ./network { Network, Slot }
import ./outcome { Tallies }
import ./rows { Rows, SlotSet, row_count, row_size, too_large }
import ./vector_engine { Schedule }

const piece_bytes = 64
const piece_terminals = 8

// A terminal takes at most 12 bytes, so a piece has room for at least five.
const max_pieces = max_terminals / 5 + 1

// A grant's five digits are in three planes, which have two bytes for each terminal. A piece picks
// from a window with 16 bytes of each plane, and then 16 zeros.
const plane_bytes = 2 * (max_terminals + piece_terminals)
const window_part = 2 * piece_terminals
const digit_places = [2 * window_part, window_part, window_part + 1, 0, 1]
const no_digit: u8 = 3 * window_part

data Piece {
  text: [u8; piece_bytes] = [0; piece_bytes],
  picks: [u8; piece_bytes] = [no_digit; piece_bytes],
  first_slot: Slot = 0,
}

// An id and the comma after it, as little-endian bytes.
data Label { text: u64 = 0, size: u8 = 0 }

pub type Layout {
  pieces: [Piece; max_pieces] = [Piece {}; max_pieces],
  piece_count: Size = 0,
  labels: [Label; max_terminals] = [Label {}; max_terminals],
} where piece_count <= max_pieces

// Returns none if an id or the capacity has too many digits.
pub fn Layout.of(network: Network) -> Layout? {
  if network.capacity >= too_large
      or network.terminals().any(terminal => terminal.id >= too_large) {
    return none
  }

  var layout = Layout {}, used = piece_bytes, place = 0
  for slot, terminal in network.terminals() {
    label = "{terminal.id},"
    layout.labels[slot] = Label { text: label.bytes.load_le64_padded(), size: u8(label.size) }

    prefix = if slot == 0 { "{terminal.id}:" } else { ",{terminal.id}:" }
    digit_count = "{min(terminal.maximum, network.capacity)}".size
    if used + prefix.size + digit_count > piece_bytes or place == piece_terminals {
      layout.pieces[layout.piece_count].first_slot = slot
      layout.piece_count += 1
      (used, place) = (0, 0)
    }

    edit piece = layout.pieces[layout.piece_count - 1]
    piece.text[used..used + prefix.size].copy_from(prefix)
    used += prefix.size
    for offset in digit_places.last_items(digit_count) {
      piece.picks[used] = u8(offset + 2 * place)
      used += 1
    }

    place += 1
  }

  layout
}

// Returns the size of the line, which is at the start of `out`. It may overwrite what follows.
// It also counts the terminals that it lists, since visiting them is most of the cost of either
// job.
pub simd fn Layout.write(
  self,
  edit out: [u8],
  frame_number: Int,
  schedule: Schedule,
  edit tallies: Tallies,
) -> Size {
  require out.size >= frame_line.max_bytes

  simd512.enable()

  digits = Digits.of(schedule.grants)
  var at: Size = 0
  put(edit out, edit at, "frame=")
  put_number(edit out, edit at, frame_number)
  put(edit out, edit at, " grants=")
  for piece in @pieces[..@piece_count] { put_piece(edit out, edit at, piece, digits) }

  put(edit out, edit at, " unused=")
  put_number(edit out, edit at, schedule.unused)
  put(edit out, edit at, " starved=")
  @put_ids(edit out, edit at, schedule.starved, edit tallies.starved)
  put(edit out, edit at, " capped=")
  @put_ids(edit out, edit at, schedule.capped, edit tallies.capped)
  put(edit out, edit at, "\n")
  at
}

// The grants in ASCII, with zero bytes in place of leading zeros.
data Digits {
  ones: [u8; plane_bytes] = [0; plane_bytes],
  hundreds: [u8; plane_bytes] = [0; plane_bytes],
  ten_thousands: [u8; plane_bytes] = [0; plane_bytes],
}

inline fn Digits.of(grants: Rows) -> Digits {
  var digits = Digits {}
  for r in 0..row_count {
    for k in 0..row_size {
      (grant, at) = (grants[r][k], 2 * (r * row_size + k))
      hundreds = grant / 4 / 25  // This takes fewer instructions than dividing by 100.
      top = hundreds / 4 / 25
      digits.ones.store_le16(at, two_digits(grant - hundreds * 100, grant >= 10, true))
      digits.hundreds.store_le16(at, two_digits(hundreds - top * 100, grant >= 1000, grant >= 100))
      digits.ten_thousands.store_le16(at, if top > 0 { top | '0' } else { 0 })
    }
  }

  digits
}

inline fn two_digits(number: u16, shows_first: Bool, shows_second: Bool) -> u16 {
  zeros: u16 = if shows_first { 0x3030 } else if shows_second { 0x3000 } else { 0 }
  tens = rows.high_product(number, 6554)  // This divides a number below 100 by 10.
  tens | ((number - tens * 10) << 8) | zeros
}

inline fn put_piece(edit out: [u8], edit at: Size, piece: Piece, digits: Digits) {
  from = 2 * piece.first_slot
  var window = [u8(0); piece_bytes]
  for k in 0..window_part { window[k] = digits.ones[from + k] }
  for k in 0..window_part { window[window_part + k] = digits.hundreds[from + k] }
  for k in 0..window_part { window[2 * window_part + k] = digits.ten_thousands[from + k] }

  var text = simd512.permute_u8x64(window, piece.picks)
  for k in 0..piece_bytes { text[k] |= piece.text[k] }
  kept = masks.bitmask_x64(k => text[k] != 0)
  out[at..at + piece_bytes].copy_from(simd512.compress_u8x64(text, kept))
  at += kept.count_ones()
}

inline fn Layout.put_ids(
  self,
  edit out: [u8],
  edit at: Size,
  listed: SlotSet,
  edit tally: [Int; max_terminals],
) {
  start = at
  listed.for_each(slot => {
    out.store_le64(at, @labels[slot].text)
    at += @labels[slot].size
    tally[slot] += 1
  })

  at = max(start, at - 1)  // Drops the last comma.
}
