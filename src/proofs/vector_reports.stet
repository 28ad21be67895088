// What the vector parser finds in one chunk, and how it matches reports to terminals.
part of vector_reports

// A number is followed by a colon if it's an id, and otherwise by a space.
spec fn separator(index: Int) -> u8 {
  if index % 2 == 0 { ':' } else { ' ' }
}

spec fn has_five_digits(text: [u8], end: Int) -> Bool {
  require overlap <= end <= text.size

  text[end - 1].is_digit()
    and text[end - 2].is_digit()
    and text[end - 3].is_digit()
    and text[end - 4].is_digit()
    and text[end - 5].is_digit()
}

// Whether a number of one to five digits ends here, with the right separator for its index.
spec fn is_usual_end(text: [u8], end: Int, index: Int) -> Bool {
  require overlap <= end < text.size

  text[end] == separator(index)
    and text[end - 1].is_digit()
    and not (has_five_digits(text, end) and text[end - 6].is_digit())
}

// The mask has the chunk's own bytes that aren't digits.
spec fn are_ends(chunk: [u8], ends: u64) -> Bool {
  require chunk.size >= chunk_bytes

  every k in 0..chunk_bytes {
    has_bit(ends, k) == (k >= overlap and not chunk[k].is_digit())
  }
}

// The borrow into each bit of the subtraction flips at each separator, so it counts them.
proof fn separators_take_turns(colons: u64, spaces: u64, earlier: Size) {
  spec ends = colons | spaces

  require colons & spaces == 0, ends & ~own_bytes == 0
  require (spaces -% colons -% (u64(earlier & 1) << overlap)) & ends == colons

  claim every k in overlap..chunk_bytes {
    if has_bit(ends, k) {
      has_bit(colons, k) == ((earlier + bits.below(ends, k)) % 2 == 0)
    }
  }

  odd = u64(earlier & 1)
  borrows = (spaces -% colons -% u64(odd << overlap)) ^ ends
  borrows_flip(colons, spaces, odd, borrows)
  prove every k in 0..overlap + 1 { bits.below(ends, k) == 0 }
  prove every k in overlap..chunk_bytes {
    has_bit(borrows, k) == ((earlier + bits.below(ends, k)) % 2 == 1)
  } by {
    unfold bits.below(ends, k)
  }
}

proof fn borrows_flip(colons: u64, spaces: u64, odd: u64, borrows: u64) {
  spec ends = colons | spaces

  require odd <= 1, colons & spaces == 0, ends & ~own_bytes == 0
  require borrows == (spaces -% colons -% (odd <<% overlap)) ^ ends,
    (borrows ^ ends) & ends == colons

  claim has_bit(borrows, overlap) == (odd == 1) by bits
  claim every k in 0..overlap { not has_bit(ends, k) } by bits
  claim every k in 9..64 {
    has_bit(borrows, k) == (has_bit(borrows, k - 1) != has_bit(ends, k - 1))
  } by bits

  claim every k in 8..64 {
    has_bit(colons, k) == (has_bit(ends, k) and not has_bit(borrows, k))
  } by bits
}

// The number that four bytes end with.
spec fn tail_value(thousands: u8, hundreds: u8, tens: u8, ones: u8) -> Int {
  if not tens.is_digit() { return ones - '0' }
  two_digits = (tens - '0') * 10 + (ones - '0')
  if not hundreds.is_digit() { return two_digits }
  three_digits = (hundreds - '0') * 100 + two_digits
  if thousands.is_digit() { (thousands - '0') * 1000 + three_digits } else { three_digits }
}

spec fn has_tails(chunk: [u8], starts: u64, tails: [u32], count: Int) -> Bool {
  require chunk.size >= chunk_bytes + tail_bytes, tails.size >= chunk_bytes

  every k in 0..chunk_bytes {
    if has_bit(starts, k) and bits.below(starts, k) < count {
      tails[bits.below(starts, k)] == chunk.load_le32(k)
    }
  }
}

// Numbers come in pairs of an id and its units. Each of the first `count` pairs is from a different
// terminal, and each terminal has the units of its pair, or none.
spec fn are_matched(ids: [u16], numbers: [u16; max_numbers], count: Int, requests: [u16]) -> Bool {
  require 0 <= count <= max_terminals, requests.size == ids.size

  (every i in 0..count { numbers[2 * i] < too_large and ids.has(numbers[2 * i]) })
    and (every i in 0..count {
      every j in 0..i { numbers[2 * j] != numbers[2 * i] }
    })
    and every slot, id in ids {
      (every i in 0..count {
        if numbers[2 * i] == id { requests[slot] == numbers[2 * i + 1] }
      }) and (requests[slot] == 0 or any i in 0..count { numbers[2 * i] == id })
    }
}

// A terminal's place is the pair that it found, or -1.
spec fn is_place(
  numbers: [u16; max_numbers],
  count: Int,
  id: u16,
  request: u16,
  place: Int,
) -> Bool {
  require count <= max_terminals

  if place < 0 { return request == 0 }
  place < count
    and id < too_large
    and numbers[2 * place] == id
    and numbers[2 * place + 1] == request
}

spec fn ids_differ(ids: [u16]) -> Bool {
  every later, id in ids {
    every earlier in 0..later { id == too_large or ids[earlier] != id }
  }
}

proof fn found_places_differ(places: [Int]) {
  require every later, place in places {
    every earlier in 0..later { place < 0 or places[earlier] != place }
  }

  spec found = places.filter(place => place >= 0)
  claim found.all_distinct(place => place) and found.size == places.count(place => place >= 0)
}

proof fn every_pair_is_found(
  ids: [u16],
  numbers: [u16; max_numbers],
  count: Int,
  requests: [u16],
  places: [Int],
) {
  require 0 <= count <= max_terminals, requests.size == ids.size, places.size == ids.size
  require ids_differ(ids), places.count(place => place >= 0) == count
  require every slot, place in places { is_place(numbers, count, ids[slot], requests[slot], place) }
  claim are_matched(ids, numbers, count, requests)

  found_places_differ(places)
  pigeonhole_in_range(places.filter(place => place >= 0), place => place, 0, count)
  prove every i in 0..count { places.has(i) }
}

proof fn counts_the_found(found: u32, places: [Int]) {
  require places.size == row_size, every k, place in places { (place >= 0) == has_bit(found, k) }
  claim places.count(place => place >= 0) == found.count_ones()

  prove every k in 0..row_size + 1 {
    places[..k].count(place => place >= 0) == count_ones(found, k)
  }
}
