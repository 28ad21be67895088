// Facts about counting a mask's bits.
import masks

pub proof fn counts_the_bits(mask: u64, flags: [Bool]) {
  require flags.size == 64, every k, flag in flags { flag == has_bit(mask, k) }
  claim flags.count(flag => flag) == mask.count_ones()

  counts_the_low_bits(mask, flags)
}

proof fn counts_the_low_bits(mask: u64, flags: [Bool]) {
  require flags.size <= 64, every k, flag in flags { flag == has_bit(mask, k) }
  claim flags.count(flag => flag) == count_ones(mask, flags.size)

  if flags.size > 0 { counts_the_low_bits(mask, flags[..flags.size - 1]) }
}

pub proof fn clearing_takes_one(mask: u64) {
  claim masks.clear_first_set_bit(mask).count_ones() == max(mask.count_ones() - 1, 0)
}

pub proof fn count_without(mask: u64, part: u64, n: Int) {
  require 0 <= n <= 64,
    every k in 0..64 {
      if has_bit(part, k) { has_bit(mask, k) }
    }

  claim count_ones(mask ^ part, n) == count_ones(mask, n) - count_ones(part, n)

  if n > 0 {
    count_without(mask, part, n - 1)
    prove has_bit(mask ^ part, n - 1) == (has_bit(mask, n - 1) != has_bit(part, n - 1)) by bits
  }
}
