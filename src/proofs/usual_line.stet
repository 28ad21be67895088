// Why a line that the vector parser has scanned has the reports that it found.
part of vector_reports

// How many numbers end before `at` in the padded text.
spec fn numbers_before(text: [u8], at: Int) -> Int {
  opaque

  require at <= text.size
  claim result >= 0

  if at <= overlap {
    0
  } else {
    numbers_before(text, at - 1) + Int(not text[at - 1].is_digit())
  }
}

spec fn fifth_digit_before(text: [u8], end: Int) -> Int {
  require overlap <= end <= text.size

  if has_five_digits(text, end) { text[end - 5] - '0' } else { 0 }
}

// The number that ends at `end` is a usual one, and its digits were noted at its index.
spec fn is_noted(text: [u8], end: Int, index: Int, fifth_digits: [u8], tails: [u32]) -> Bool {
  require overlap <= end < text.size, 0 <= index < fifth_digits.size <= tails.size

  is_usual_end(text, end, index)
    and fifth_digits[index] == fifth_digit_before(text, end)
    and tails[index] == text.load_le32(end - tail_bytes)
}

spec fn is_scanned(text: [u8], until: Int, count: Int, fifth_digits: [u8], tails: [u32]) -> Bool {
  require until <= text.size, count <= fifth_digits.size <= tails.size

  count == numbers_before(text, until) and every end in overlap..until {
    if not text[end].is_digit() {
      index = numbers_before(text, end)
      index < count and is_noted(text, end, index, fifth_digits, tails)
    }
  }
}

proof fn counts_the_chunk(text: [u8], at: Int, ends: u64) {
  require 0 <= at, at + chunk_bytes <= text.size
  require every k in 0..chunk_bytes {
    has_bit(ends, k) == (k >= overlap and not text[at + k].is_digit())
  }

  claim every end in at + overlap..at + chunk_bytes + 1 {
    numbers_before(text, end) == numbers_before(text, at + overlap) + bits.below(ends, end - at)
  }
}

proof fn digits_end_no_numbers(text: [u8], from: Int, to: Int) {
  require overlap <= from <= to <= text.size, every at in from..to { text[at].is_digit() }
  claim numbers_before(text, to) == numbers_before(text, from)

  if from < to { digits_end_no_numbers(text, from, to - 1) }
}

spec fn number_before(text: [u8], end: Int) -> Int {
  require overlap <= end <= text.size

  fifth_digit_before(text, end) * 10_000
    + tail_value(text[end - 4], text[end - 3], text[end - 2], text[end - 1])
}

// Every number up to the separator at `last` is a usual one, and was read.
spec fn are_read(text: [u8], last: Int, numbers: [u16]) -> Bool {
  require last < text.size

  every end in overlap..last + 1 {
    if not text[end].is_digit() {
      index = numbers_before(text, end)
      index < numbers.size
        and is_usual_end(text, end, index)
        and numbers[index] == min(number_before(text, end), too_large)
    }
  }
}

proof fn short_number(text: [u8], start: Int, end: Int) {
  require overlap <= start < end <= text.size, end <= start + 5, not text[start - 1].is_digit()
  require every at in start..end { text[at].is_digit() }
  claim value_of_digits(text[start..end], 10) == number_before(text, end)
  claim number_before(text, end) < 100_000
}

// The text has the line without its outer spaces, `shift` bytes earlier, and then a space at
// `last`.
spec fn is_padded(line: [u8], text: [u8], shift: Int, last: Int) -> Bool {
  overlap < last < text.size
    and overlap + shift >= 0
    and last + shift <= line.size
    and text[last] == ' '
    and (every at in overlap..last { text[at] == line[at + shift] })
    and reports.spaces_end(line, last + shift) == line.size
}

proof fn reads_number(line: [u8], text: [u8], shift: Int, last: Int, numbers: [u16], start: Int) {
  require is_padded(line, text, shift, last), are_read(text, last, numbers)
  require overlap <= start <= last, not text[start - 1].is_digit()

  spec (end, index) = (reports.digits_end(text, start), numbers_before(text, start))
  claim start < end <= last and text[end] == separator(index) and index < numbers.size
  claim numbers_before(text, end + 1) == index + 1
  claim reports.number_at(line, start + shift) is some((number, after))
    and after == end + shift
    and numbers[index] == min(number, too_large)

  digits_end_no_numbers(text, start, end)
  short_number(text, start, end)
}

spec fn are_pairs(listed: [Report], numbers: [u16], first: Int) -> Bool {
  0 <= first and first + 2 * listed.size <= numbers.size and every i, report in listed {
    numbers[first + 2 * i] == min(report.id, too_large)
      and numbers[first + 2 * i + 1] == min(report.units, too_large)
  }
}

// The report at `start` in the text is the first that the line has from `at` on.
proof fn reads_reports(
  line: [u8],
  text: [u8],
  shift: Int,
  last: Int,
  numbers: [u16],
  start: Int,
  at: Int,
) {
  require is_padded(line, text, shift, last), are_read(text, last, numbers)
  require overlap <= start <= last,
    not text[start - 1].is_digit(),
    numbers_before(text, start) % 2 == 0
  require 0 <= at <= start + shift, every i in at..start + shift { line[i].is_space() }
  decreases last - start

  spec first = numbers_before(text, start)
  claim reports.reports_from(line, at) is some(listed)
    and are_pairs(listed, numbers, first)
    and first + 2 * listed.size == numbers_before(text, last + 1)

  colon = reports.digits_end(text, start)
  reads_number(line, text, shift, last, numbers, start)
  end = reports.digits_end(text, colon + 1)
  reads_number(line, text, shift, last, numbers, colon + 1)
  prove reports.report_at(line, start + shift) is some((_, after)) and after == end + shift
  if end < last {
    reads_reports(line, text, shift, last, numbers, end + 1, end + shift)
  }
}

proof fn Parser.has_the_requests(
  self,
  line: [u8],
  numbers: [u16; max_numbers],
  listed: [Report],
  requests: Rows,
) {
  require reports.reports_from(line, 0) == listed, are_pairs(listed, numbers, 0)
  require are_matched(lanes(@ids), numbers, listed.size, lanes(requests))
  claim rows.narrows(reports.parse(@network, line), requests)
}

proof fn reads_the_noted(
  text: [u8],
  last: Int,
  until: Int,
  count: Int,
  fifth_digits: [u8],
  tails: [u32],
  numbers: [u16],
) {
  require last < until <= text.size,
    count <= numbers.size,
    numbers.size == fifth_digits.size,
    numbers.size <= tails.size
  require is_scanned(text, until, count, fifth_digits, tails)
  require every i, number in numbers { number == read_number(fifth_digits[i], tails[i]) }
  claim are_read(text, last, numbers)
}
