// Reads the usual kind of line 56 bytes at a time, and leaves any other to reports.stet.
//
// The usual line lists known terminals in order of id, with one space between reports, and has no
// number of more than five digits.
import masks
import cpu/simd
import cpu/simd512
import ./bids { max_terminals }
import ./network { Network }
import ./reports
import ./rows { Row, Rows, row_count, row_size, too_large }

const max_line_bytes = max_terminals * 12
const max_numbers = max_terminals * 2

// A number is read in the window that has the separator after it. Windows overlap, so that its
// digits are there too.
const window_bytes = 64
const overlap = 8
const stride = window_bytes - overlap
const padded_bytes = overlap + max_line_bytes + window_bytes

type Window = [u8; window_bytes]
type Digit = u8 where it < 10
type Pair = u16 where it < 100

pub type Parser {
  ids: Rows,  // The lanes after the last terminal have `too_large`.

  // These two are scratch space, which is kept so that it needn't be cleared for each line.
  text: [u8; padded_bytes] = [' '; padded_bytes],
  numbers: [u16; max_numbers + row_size] = [0; max_numbers + row_size],
}

// Returns none if an id is too large for a lane.
pub fn Parser.of(network: Network) -> Parser? {
  terminals = network.terminals()
  if terminals.any(terminal => terminal.id >= too_large) { return none }
  Parser { ids: rows.filled_by((r, k) => u16(terminals.get(r * row_size + k)?.id else too_large)) }
}

// States what this module promises. A replay takes the same steps, but makes its Parser only once.
pub fn parse(network: Network, line: [u8]) -> Rows fails reports.BadReport {
  tested claim same as parse_generally

  var parser = Parser.of(network) else return parse_generally(network, line)
  parser.parse(line) else parse_generally(network, line)
}

pub fn parse_generally(network: Network, line: [u8]) -> Rows fails reports.BadReport {
  rows.narrow_all(reports.parse(network, line))
}

// Returns each terminal's request, or none if the line is unusual or bad.
pub simd fn Parser.parse(edit self, line: [u8]) -> Rows? {
  simd512.enable()

  words = line.trim()
  if words.is_empty() { return rows.all_zero }
  if words.size > max_line_bytes { return none }

  // The space ends the last number, and the digits after it never end.
  @text[overlap..][..words.size].copy_from(words)
  @text[overlap + words.size..][..window_bytes].copy_from(line_end)

  var count: Size = 0
  for at in 0..=words.size by stride {
    var window = [u8(0); window_bytes]
    window.copy_from(@text[at..][..window_bytes])
    (numbers, found) = try read_numbers(window, count)
    if count + found > max_numbers { return none }
    @numbers[count..][..row_size].copy_from(numbers)
    count += found
  }

  @match_reports(count / 2)
}

fn window_of(byte: fn(Int) -> Int) -> Window {
  var window = [u8(0); window_bytes]
  for k in 0..window_bytes { window[k] = u8(byte(k)) }
  window
}

const line_end = window_of(k => if k == 0 { ' ' } else { '0' })
const positions = window_of(k => k)
const each_twice = window_of(k => k / 2)

// Returns the numbers that end in the window, and how many there are. `earlier` is how many came
// before them, which tells whether the first is an id.
inline fn read_numbers(window: Window, earlier: Size) -> (Row, Size)? {
  is_digit = masks.bitmask_x64(k => window[k].is_digit())
  ends = ~is_digit >> overlap << overlap
  count = ends.count_ones()

  // A bit is set in these if at least that many digits come just before it.
  after_1 = is_digit <<% 1
  after_3 = after_1 & (after_1 <<% 1) & (after_1 <<% 2)
  after_5 = after_3 & (after_3 <<% 2)

  // Colons and spaces have to take turns.
  id_ends = simd.deposit_bits(u64(0x5555_5555) << (earlier & 1), ends)
  colons = masks.bitmask_x64(k => window[k] == ':')
  spaces = masks.bitmask_x64(k => window[k] == ' ')
  well_ended = (id_ends & colons) | (~id_ends & spaces)
  if ends & ~(well_ended & after_1) != 0 { return none }

  // A separator counts as 0, so only whole pairs of digits have to be left out of a short number.
  var digits = [Digit(0); window_bytes]
  for k in 0..window_bytes {
    digits[k] = if window[k].is_digit() { window[k] - '0' } else { 0 }
  }

  end_positions = simd512.permute_u8x64(simd512.compress_u8x64(positions, ends), each_twice)
  ones = pairs_before(digits, end_positions, 0)
  hundreds = pairs_before(digits, end_positions, 2)
  has_3 = simd.extract_bits(after_3, ends)
  var numbers = [u16(0); row_size]
  for k in 0..row_size {
    numbers[k] = ones[k] + if (has_3 >> k) & 1 != 0 { hundreds[k] * 100 } else { 0 }
  }

  if ends & after_5 == 0 { return (numbers, count) }
  if ends & after_5 & (after_5 <<% 1) != 0 { return none }

  ten_thousands = pairs_before(digits, end_positions, 4)
  has_5 = simd.extract_bits(after_5, ends)
  for k in 0..row_size {
    top = if (has_5 >> k) & 1 != 0 { ten_thousands[k] } else { 0 }
    numbers[k] = if top > 6 { too_large } else { numbers[k].saturating_add(top * 10_000) }
  }

  (numbers, count)
}

// For each number, reads the two digits that come before its last `skipped` ones.
inline fn pairs_before(
  digits: [Digit; window_bytes],
  end_positions: Window,
  skipped: u8,
) -> [Pair; row_size] {
  var picked = [Digit(0); window_bytes], pairs = [Pair(0); row_size]
  for k in 0..window_bytes {
    picked[k] = digits[end_positions[k].saturating_sub(skipped + 2 - u8(k % 2)) % window_bytes]
  }

  for k in 0..row_size { pairs[k] = u16(picked[2 * k]) * 10 + u16(picked[2 * k + 1]) }
  pairs
}

// Has each terminal look for its id among the first `count` reports. Terminals have different ids,
// so if that many find one, no report is unknown or repeated.
inline fn Parser.match_reports(self, count: Size) -> Rows? {
  require count <= max_terminals

  var ids = [too_large; max_terminals + row_size], units = [u16(0); max_terminals + row_size]
  for r in 0..row_count {
    for k in 0..row_size {
      at = r * row_size + k
      id = @numbers[2 * at]
      ids[at] = if u16(at) < u16(count) { id } else { too_large }
      units[at] = @numbers[2 * at + 1]
    }
  }

  var requests = rows.all_zero, matched = 0
  for r in 0..row_count {
    // If the reports are in order, this row's are among the 32 that follow the earlier rows'.
    var first = 0
    for before in 0..r {
      first += masks.bitmask_x32(k => ids[before * row_size + k] < @ids[r][0]).count_ones()
    }

    (near_ids, near_units) = (row_at(ids, first), row_at(units, first))
    places = search(near_ids, @ids[r])
    (found_ids, found_units) = (pick(near_ids, places), pick(near_units, places))
    found = masks.bitmask_x32(k => (found_ids[k] == @ids[r][k]) & (found_ids[k] != too_large))
    for k in 0..row_size {
      requests[r][k] = if (found >> k) & 1 != 0 { found_units[k] } else { 0 }
    }

    matched += found.count_ones()
  }

  if matched == count { requests } else { none }
}

// Bisects for the last place in `sorted` that isn't above each of the ids.
inline fn search(sorted: Row, ids: Row) -> Row {
  var places = [u16(0); row_size]
  for step in [u16(16), 8, 4, 2, 1] {
    var further = [u16(0); row_size]
    for k in 0..row_size { further[k] = places[k] | step }
    there = pick(sorted, further)
    for k in 0..row_size {
      places[k] = if there[k] <= ids[k] { further[k] } else { places[k] }
    }
  }

  places
}

inline fn pick(row: Row, places: Row) -> Row { simd512.permute_u16x32(row, places) }

inline fn row_at(numbers: [u16], at: Int) -> Row {
  var row = [u16(0); row_size]
  row.copy_from(numbers[at..][..row_size])
  row
}
