// Writes numbers in decimal. std's `write_digits` would do, but it makes no claim about the digits.

// The word's low `size` bytes are the text.
pub spec fn spells(word: u64, size: Int, text: [u8]) -> Bool {
  size == text.size and size < 8 and every k in 0..size { u8.wrap(word >> (8 * k)) == text[k] }
}

// The numbers of up to four digits, in little-endian order.
const decimal_count = 10_000
type DecimalSize = u8 where it <= 4

type Decimals { texts: [u32; decimal_count], sizes: [DecimalSize; decimal_count] }
  claim every n in 0..decimal_count { spells(@texts[n], @sizes[n], signed_decimal(n)) }

fn Decimals.new() -> Decimals {
  var texts = [u32(0); decimal_count], sizes = [DecimalSize(0); decimal_count]
  for n in 0..decimal_count {
    digits = "{n}"
    (texts[n], sizes[n]) = (u32(digits.bytes.load_le64_padded()), DecimalSize(digits.size))
  }

  Decimals { texts, sizes }
}

const decimals = Decimals.new()

// It may overwrite the three bytes that follow the number.
pub inline fn put_units(edit out: [u8], edit at: Size, units: u16) {
  proved require at + 5 <= out.size
  claim at == old at + signed_decimal(units).size and at <= old at + 5
  claim out[..at] == (old out)[..old at] + signed_decimal(units)

  if units < decimal_count {
    out.store_le32(at, decimals.texts[units])
    at += decimals.sizes[units]
  } else {
    out.store_le32(at, decimals.texts[units / 10])
    out[at + 4] = '0' + u8(units % 10)
    at += 5
  }
}

pub inline fn put_number(edit out: [u8], edit at: Size, number: Int) {
  require number >= 0
  proved require at + max(signed_decimal(number).size, 5) <= out.size
  claim at == old at + signed_decimal(number).size
  claim out[..at] == (old out)[..old at] + signed_decimal(number)
  claim if number <= u32.max_value() { at <= old at + 10 }

  if u16.of(number) is some(units) { return put_units(edit out, edit at, units) }

  size = digit_count(u64(number))
  fill_digits(edit out[at..][..size], u64(number))
  at += size
}

inline fn fill_digits(edit digits: [u8], number: u64) {
  proved require digits.size == signed_decimal(number).size
  claim digits == signed_decimal(number)

  var rest = number
  for i in reverse 0..digits.size {
    invariant signed_decimal(number)
      == if i == 0 { digits } else { signed_decimal(rest) + digits[i..] }

    digits[i] = '0' + u8(rest % 10)
    rest /= 10
  }
}

inline fn digit_count(number: u64) -> Size {
  claim result == signed_decimal(number).size

  var count: Size = 0, rest = number
  while rest >= decimal_count {
    invariant count + signed_decimal(rest).size == signed_decimal(number).size

    (count, rest) = (count + 4, rest / decimal_count)
  }

  count + decimals.sizes[Int(rest)]
}
