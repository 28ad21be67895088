// Reads the usual kind of line 56 bytes at a time, and leaves any other to reports.stet.
//
// The usual line lists known terminals in order of id, with one space between reports, and has no
// number of more than five digits.
part proofs/usual_line, proofs/vector_reports

import masks
import ./amounts { max_terminals }
import ./network { Network }
import ./proofs/bits
import ./reports { Report }
import ./rows { Row, Rows, lanes, row_count, row_size, too_large }

const max_usual_line_bytes = max_terminals * 12  // As in `65534:99999 `.
const max_numbers = max_terminals * 2

// A number is read in the chunk that has the separator after it. Chunks overlap, so that its
// digits are there too.
const chunk_bytes = 64
const overlap = 8
const stride = chunk_bytes - overlap
const own_bytes = u64.max_value() <<% overlap

// Few chunks have more numbers than this.
const usual_numbers = 19

// A number's tail is the four bytes before its end.
const tail_bytes = 4

const padded_bytes = overlap + max_usual_line_bytes + chunk_bytes + tail_bytes
const line_end = " " + "0".repeat(chunk_bytes - 1)

pub type Parser {
  ids: Rows,  // The lanes after the last terminal have `too_large`.
  pub readonly network: ProofOnly<Network>,

  // The rest is scratch space, which is kept so that it needn't be cleared for each line.
  text: [u8; padded_bytes] = [' '; padded_bytes],
  tails: [u32; max_numbers + chunk_bytes] = [0; max_numbers + chunk_bytes],
}
  claim every terminal in @network.terminals() { terminal.id < too_large }
  claim every slot, id in lanes(@ids) {
    id == if slot < @network.count { @network.terminals()[slot].id } else { too_large }
  }

  claim every at in 0..overlap { @text[at] == ' ' }

// Returns none if an id is too large for a lane.
pub fn Parser.of(network: Network) -> Parser? {
  claim if result is some(parser) { parser.network == network }

  terminals = network.terminals()
  if terminals.any(terminal => terminal.id >= too_large) { return none }
  ids = rows.filled_by((r, k) => u16(terminals.get(r * row_size + k)?.id else too_large))
  Parser { ids, network: proof_only(network) }
}

// Returns each terminal's request, or none if the line is unusual or bad.
pub simd fn Parser.parse(edit self, line: [u8]) -> Rows? {
  claim never panics
  claim terminates
  claim @network == old @network

  // Whatever earlier lines left in the scratch space, this only takes a line that the general
  // parser does, and reads the same requests.
  claim if result is some(requests) { rows.narrows(reports.parse(@network, line), requests) }

  words = line.trim()
  spec lead = reports.spaces_end(line, 0)
  if words.is_empty() { return rows.all_zero }
  if words.size > max_usual_line_bytes { return none }

  // The space ends the last number, and the digits after it never end.
  @text[overlap..][..words.size].copy_from(words)
  @text[overlap + words.size..][..chunk_bytes].copy_from(line_end)
  spec last = overlap + words.size
  prove every at in last + 1..last + chunk_bytes { @text[at].is_digit() }

  var count: Size = 0, fifth_digits = [u8(0); max_numbers], at: Size = 0
  while at <= words.size {
    // Each number that ends before this chunk has been noted, over any earlier line's.
    invariant is_scanned(@text, at + overlap, count, fifth_digits, @tails)

    count = try scan_chunk(@text, at, count, edit fifth_digits, edit @tails)
    at += stride
  }

  var numbers = [u16(0); max_numbers]
  for i in 0..max_numbers { numbers[i] = read_number(fifth_digits[i], @tails[i]) }
  proof digits_end_no_numbers(@text, last + 1, at + overlap)
  proof reads_the_noted(@text, last, at + overlap, count, fifth_digits, @tails, numbers)
  proof reads_reports(line, @text, lead - overlap, last, numbers, overlap, 0)
  requests = try @match_reports(numbers, count / 2)
  proof if reports.reports_from(line, 0) is some(listed) {
    @has_the_requests(line, numbers, listed, requests)
  }

  requests
}

// Notes the digits of each number that ends in the chunk at `at`, after the `count` earlier ones.
// Returns the new count.
inline fn scan_chunk(
  text: [u8; padded_bytes],
  at: Size,
  count: Size,
  edit fifth_digits: [u8; max_numbers],
  edit tails: [u32; max_numbers + chunk_bytes],
) -> Size? {
  require at <= max_usual_line_bytes, count <= max_numbers
  proved require is_scanned(text, at + overlap, count, fifth_digits, tails)
  proved require every i in count..max_numbers { fifth_digits[i] == 0 }
  claim if result is some(total) {
    total <= max_numbers
      and is_scanned(text, at + chunk_bytes, total, fifth_digits, tails)
      and every i in total..max_numbers { fifth_digits[i] == 0 }
  }

  chunk = text[at..][..chunk_bytes + tail_bytes]
  (ends, long_ends) = try find_ends(chunk, count)
  found = ends.count_ones()
  if count + found > max_numbers { return none }
  copy_tails(chunk, ends, edit tails[count..][..chunk_bytes])

  proof bits.counts_rise(ends)
  var rest = long_ends
  while rest != 0 {
    invariant every k in 0..chunk_bytes {
      if has_bit(rest, k) { has_bit(long_ends, k) }
    }

    invariant every k in overlap..chunk_bytes {
      if has_bit(ends, k) {
        fifth_digits[count + bits.below(ends, k)]
          == if has_bit(rest, k) { 0 } else { fifth_digit_before(chunk, k) }
      }
    }

    invariant every i in 0..max_numbers {
      count <= i < count + found or fifth_digits[i] == (old fifth_digits)[i]
    }

    end = masks.first_set_bit(rest)
    proof bits.counts_from(ends, end)
    fifth_digits[count + found - (ends >> end).count_ones()] = chunk[end - 5] - '0'
    rest = masks.clear_first_set_bit(rest)
  }

  proof counts_the_chunk(text, at, ends)
  prove every end in at + overlap..at + chunk_bytes {
    if not text[end].is_digit() {
      index = count + bits.below(ends, end - at)
      index < count + found and is_noted(text, end, index, fifth_digits, tails)
    }
  } by {
    prove has_bit(ends, end - at)
    prove chunk.load_le32(end - at - tail_bytes) == text.load_le32(end - tail_bytes)
  }

  count + found
}

// Returns a mask of the separators that end numbers, and one of those that end five digits.
// `earlier` is how many numbers came before the chunk, which tells whether its first is an id.
inline fn find_ends(chunk: [u8], earlier: Size) -> (u64, u64)? {
  require chunk.size >= chunk_bytes
  claim if result is some((ends, long_ends)) {
    are_ends(chunk, ends) and every k in 0..chunk_bytes {
      has_bit(long_ends, k) == (has_bit(ends, k) and has_five_digits(chunk, k))
        and if has_bit(ends, k) { is_usual_end(chunk, k, earlier + bits.below(ends, k)) }
    }
  }

  digits = masks.bitmask_x64(k => chunk[k].is_digit())
  colons = masks.bitmask_x64(k => chunk[k] == ':') & own_bytes
  spaces = masks.bitmask_x64(k => chunk[k] == ' ') & own_bytes
  ends = ~digits & own_bytes

  // A bit is set in these if at least that many digits come just before it.
  after_1 = digits <<% 1
  after_3 = after_1 & (after_1 <<% 1) & (after_1 <<% 2)
  after_5 = after_3 & (after_3 <<% 2)
  after_6 = after_3 & (after_3 <<% 3)

  // If colons and spaces take turns, each colon borrows from the next space, which sets the bits
  // from it up to that space.
  in_units = spaces -% colons -% (u64(earlier & 1) << overlap)
  faults = ((in_units & ends) ^ colons) | (ends & ~((colons | spaces) & after_1 & ~after_6))
  if faults != 0 { return none }

  prove every k in 0..64 {
    has_bit(digits, k) == chunk[k].is_digit()
      and has_bit(colons, k) == (k >= overlap and chunk[k] == ':')
      and has_bit(spaces, k) == (k >= overlap and chunk[k] == ' ')
  }

  prove every k in 0..64 {
    has_bit(ends, k) == (k >= overlap and not has_bit(digits, k))
  } by bits

  prove every k in 8..64 {
    has_bit(after_5, k)
      == (has_bit(digits, k - 1)
        and has_bit(digits, k - 2)
        and has_bit(digits, k - 3)
        and has_bit(digits, k - 4)
        and has_bit(digits, k - 5))
  } by bits

  prove every k in 8..64 {
    if has_bit(ends, k) {
      has_bit(digits, k - 1)
        and not (has_bit(after_5, k) and has_bit(digits, k - 6))
        and (has_bit(colons, k) or has_bit(spaces, k))
    }
  } by bits

  prove colons & spaces == 0 and (colons | spaces) & digits == 0
  prove ends == colons | spaces
  proof separators_take_turns(colons, spaces, earlier)
  (ends, ends & after_5)
}

// Copies the numbers' tails. It goes on past the last end, since that's quicker than a
// loop whose length can't be predicted.
inline fn copy_tails(chunk: [u8], ends: u64, edit tails: [u32]) {
  require chunk.size >= chunk_bytes + tail_bytes, tails.size >= chunk_bytes
  proved require are_ends(chunk, ends)
  claim every k in overlap..chunk_bytes {
    if has_bit(ends, k) {
      tails[bits.below(ends, k)] == chunk.load_le32(k - tail_bytes)
    }
  }

  starts = ends >> tail_bytes
  var rest = starts
  for i in 0..usual_numbers {
    // Pass i copies the tail of the chunk's number i, if it has that many.
    invariant bits.is_rest(starts, i, rest) and has_tails(chunk, starts, tails, i)

    proof bits.visits_in_order(starts, i, rest)
    tails[i] = chunk.load_le32(masks.first_set_bit(rest))
    rest = masks.clear_first_set_bit(rest)
  }

  for i in usual_numbers..ends.count_ones() {
    invariant bits.is_rest(starts, i, rest) and has_tails(chunk, starts, tails, i)

    proof bits.visits_in_order(starts, i, rest)
    tails[i] = chunk.load_le32(masks.first_set_bit(rest))
    rest = masks.clear_first_set_bit(rest)
  }

  proof bits.shift_keeps_counts(ends, tail_bytes)
  proof bits.counts_rise(ends)
}

// A short number's tail begins with a separator, or with the end of the number before that.
inline fn read_number(fifth_digit: u8, tail: u32) -> u16 {
  spec ones_byte = u8(tail >> 24)
  claim if ones_byte.is_digit() {
    result == min(
      fifth_digit * 10_000
        + tail_value(u8.wrap(tail), u8.wrap(tail >> 8), u8.wrap(tail >> 16), ones_byte),
      too_large,
    )
  }

  (first_two, last_two) = (u16(tail & 0xffff) ^ 0x3030, u16(tail >> 16) ^ 0x3030)
  (thousands, hundreds) = (first_two & 0xff, first_two >> 8)
  (tens, ones) = (last_two & 0xff, last_two >> 8)
  from_thousands: u16 = if thousands < 10 { thousands * 1000 } else { 0 }
  from_hundreds: u16 = if hundreds < 10 { hundreds * 100 + from_thousands } else { 0 }
  from_tens: u16 = if tens < 10 { tens * 10 + from_hundreds } else { 0 }
  if fifth_digit > 6 { return too_large }
  (from_tens + ones).saturating_add(u16(fifth_digit) * 10_000)
}

// Has each terminal look for its id among the first `count` reports. Terminals have different ids,
// so if that many find one, no report is unknown or repeated.
inline fn Parser.match_reports(self, numbers: [u16; max_numbers], count: Size) -> Rows? {
  require count <= max_terminals
  claim if result is some(requests) { are_matched(lanes(@ids), numbers, count, lanes(requests)) }

  var ids = [too_large; max_terminals + row_size], units = [u16(0); max_terminals + row_size]
  for r in 0..row_count {
    for k in 0..row_size {
      at = r * row_size + k
      id = numbers[2 * at]
      ids[at] = if u16(at) < u16(count) { id } else { too_large }
      units[at] = numbers[2 * at + 1]
    }
  }

  prove every i in 0..ids.size {
    if i < count {
      ids[i] == numbers[2 * i] and units[i] == numbers[2 * i + 1]
    } else {
      ids[i] == too_large
    }
  }

  var requests = rows.all_zero, matched = 0
  spec var all_places = List<Int>()
  for r in 0..row_count {
    invariant all_places.size == r * row_size and matched == all_places.count(place => place >= 0)
    invariant every slot, place in all_places {
      is_place(
        numbers,
        count,
        @ids[slot / row_size][slot % row_size],
        requests[slot / row_size][slot % row_size],
        place,
      )
    }

    // If the reports are in order, this row's are among the 32 that follow the earlier rows'.
    var first = 0
    for before in 0..r {
      first += masks.bitmask_x32(k => ids[before * row_size + k] < @ids[r][0]).count_ones()
    }

    (near_ids, near_units) = (row_at(ids, first), row_at(units, first))
    places = search(near_ids, @ids[r])
    (found_ids, found_units) = (pick(near_ids, places), pick(near_units, places))
    found = masks.bitmask_x32(k => (found_ids[k] == @ids[r][k]) & (found_ids[k] != too_large))
    for k in 0..row_size {
      requests[r][k] = if (found >> k) & 1 != 0 { found_units[k] } else { 0 }
    }

    spec row_places = range_list(0, row_size)
      .map(k => if has_bit(found, k) { first + places[k] % row_size } else { -1 })
    prove every k, place in row_places {
      is_place(numbers, count, @ids[r][k], requests[r][k], place)
    }

    proof counts_the_found(found, row_places)
    spec all_places += row_places
    matched += found.count_ones()
  }

  proof if matched == count {
    every_pair_is_found(lanes(@ids), numbers, count, lanes(requests), all_places)
  }

  if matched == count { requests } else { none }
}

// Bisects for the last place in `sorted` that isn't above each of the ids.
inline fn search(sorted: Row, ids: Row) -> Row {
  var places = [u16(0); row_size]
  for step in [u16(16), 8, 4, 2, 1] {
    var further = [u16(0); row_size]
    for k in 0..row_size { further[k] = places[k] | step }
    there = pick(sorted, further)
    for k in 0..row_size {
      places[k] = if there[k] <= ids[k] { further[k] } else { places[k] }
    }
  }

  places
}

inline fn pick(row: Row, places: Row) -> Row {
  claim every k in 0..row_size { result[k] == row[places[k] % row_size] }

  var picked = [u16(0); row_size]
  for k in 0..row_size { picked[k] = row[places[k] % row_size] }
  picked
}

inline fn row_at(numbers: [u16], at: Int) -> Row {
  var row = [u16(0); row_size]
  row.copy_from(numbers[at..][..row_size])
  row
}
