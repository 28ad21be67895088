// Why the vector parser reads what the general one does.
part of vector_reports

// A number is followed by a colon if it's an id, and otherwise by a space.
spec fn separator(index: Int) -> u8 {
  if index % 2 == 0 { ':' } else { ' ' }
}

spec fn has_five_digits(text: [u8], end: Int) -> Bool {
  require overlap <= end <= text.size

  text[end - 1].is_digit()
    and text[end - 2].is_digit()
    and text[end - 3].is_digit()
    and text[end - 4].is_digit()
    and text[end - 5].is_digit()
}

// Whether a number of one to five digits ends here, with the right separator for its index.
spec fn is_usual_end(text: [u8], end: Int, index: Int) -> Bool {
  require overlap <= end < text.size

  text[end] == separator(index)
    and text[end - 1].is_digit()
    and not (has_five_digits(text, end) and text[end - 6].is_digit())
}

// The mask has the window's own bytes that aren't digits.
spec fn are_ends(window: [u8], ends: u64) -> Bool {
  require window.size >= window_bytes

  every k in 0..window_bytes {
    has_bit(ends, k) == (k >= overlap and not window[k].is_digit())
  }
}

// The borrow into each bit of the subtraction flips at each separator, so it counts them.
proof fn separators_take_turns(colons: u64, spaces: u64, earlier: Size) {
  spec ends = colons | spaces

  require colons & spaces == 0, ends & ~own_bytes == 0
  require (spaces -% colons -% (u64(earlier & 1) << overlap)) & ends == colons

  claim every k in overlap..window_bytes {
    if has_bit(ends, k) {
      has_bit(colons, k) == ((earlier + bits.below(ends, k)) % 2 == 0)
    }
  }

  odd = u64(earlier & 1)
  borrows = (spaces -% colons -% u64(odd << overlap)) ^ ends
  borrows_flip(colons, spaces, odd, borrows)
  prove every k in 0..overlap + 1 { bits.below(ends, k) == 0 } by { unfold bits.below(ends, k) }
  prove every k in overlap..window_bytes {
    has_bit(borrows, k) == ((earlier + bits.below(ends, k)) % 2 == 1)
  } by {
    unfold bits.below(ends, k)
  }
}

proof fn borrows_flip(colons: u64, spaces: u64, odd: u64, borrows: u64) {
  spec ends = colons | spaces

  require odd <= 1, colons & spaces == 0, ends & ~own_bytes == 0
  require borrows == (spaces -% colons -% (odd <<% overlap)) ^ ends,
    (borrows ^ ends) & ends == colons

  claim has_bit(borrows, overlap) == (odd == 1) by bits
  claim every k in 0..overlap { not has_bit(ends, k) } by bits
  claim every k in 9..64 {
    has_bit(borrows, k) == (has_bit(borrows, k - 1) != has_bit(ends, k - 1))
  } by bits

  claim every k in 8..64 {
    has_bit(colons, k) == (has_bit(ends, k) and not has_bit(borrows, k))
  } by bits
}

// The number that four bytes end with.
spec fn tail_value(thousands: u8, hundreds: u8, tens: u8, ones: u8) -> Int {
  if not tens.is_digit() { return ones - '0' }
  two_digits = (tens - '0') * 10 + (ones - '0')
  if not hundreds.is_digit() { return two_digits }
  three_digits = (hundreds - '0') * 100 + two_digits
  if thousands.is_digit() { (thousands - '0') * 1000 + three_digits } else { three_digits }
}

spec fn has_tails(window: [u8], starts: u64, tails: [u32], count: Int) -> Bool {
  require window.size >= window_bytes + tail_bytes, tails.size >= window_bytes

  every k in 0..window_bytes {
    if has_bit(starts, k) and bits.below(starts, k) < count {
      tails[bits.below(starts, k)] == window.load_le32(k)
    }
  }
}
