// Facts about counting a mask's bits.
import masks

pub proof fn counts_the_bits(mask: u64, flags: [Bool]) {
  require flags.size == 64, every k, flag in flags { flag == has_bit(mask, k) }
  claim flags.count(flag => flag) == mask.count_ones()

  counts_the_low_bits(mask, flags)
}

proof fn counts_the_low_bits(mask: u64, flags: [Bool]) {
  require flags.size <= 64, every k, flag in flags { flag == has_bit(mask, k) }
  claim flags.count(flag => flag) == count_ones(mask, flags.size)

  if flags.size > 0 { counts_the_low_bits(mask, flags[..flags.size - 1]) }
}

pub proof fn clearing_takes_one(mask: u64) {
  claim masks.clear_first_set_bit(mask).count_ones() == max(mask.count_ones() - 1, 0)
}

pub proof fn count_without(mask: u64, part: u64, n: Int) {
  require 0 <= n <= 64,
    every k in 0..64 {
      if has_bit(part, k) { has_bit(mask, k) }
    }

  claim count_ones(mask ^ part, n) == count_ones(mask, n) - count_ones(part, n)

  if n > 0 { count_without(mask, part, n - 1) }
}

// How many of the mask's bits are set below bit `k`.
pub spec fn below(mask: u64, k: Int) -> Int {
  opaque

  require 0 <= k <= 64
  claim 0 <= result <= k

  if k == 0 { 0 } else { below(mask, k - 1) + Int(has_bit(mask, k - 1)) }
}

proof fn below_is_count(mask: u64, k: Int) {
  require 0 <= k <= 64
  claim below(mask, k) == count_ones(mask, k)

  if k > 0 { below_is_count(mask, k - 1) }
}

pub proof fn counts_from(mask: u64, k: Int) {
  require 0 <= k < 64
  claim (mask >> k).count_ones() == mask.count_ones() - below(mask, k)
}

// Each bit that's set has a different number of them below it.
pub proof fn counts_rise(mask: u64) {
  claim below(mask, 64) == mask.count_ones()
  claim every k in 0..65 {
    every j in 0..k { below(mask, j) + Int(has_bit(mask, j)) <= below(mask, k) }
  }

  below_is_count(mask, 64)
}

pub proof fn shift_keeps_counts(mask: u64, shift: Int) {
  require 0 <= shift < 64, every k in 0..shift { not has_bit(mask, k) }
  claim every k in shift..64 { has_bit(mask >> shift, k - shift) == has_bit(mask, k) }
  claim every k in shift..65 { below(mask >> shift, k - shift) == below(mask, k) }

  prove every k in 0..shift + 1 { below(mask, k) == 0 }
}

// `rest` is the mask without the lowest `visited` of its set bits.
pub spec fn is_rest(mask: u64, visited: Int, rest: u64) -> Bool {
  every k in 0..64 {
    has_bit(rest, k) == (has_bit(mask, k) and below(mask, k) >= visited)
  }
}

pub proof fn visits_in_order(mask: u64, visited: Int, rest: u64) {
  require visited >= 0, is_rest(mask, visited, rest)
  claim is_rest(mask, visited + 1, masks.clear_first_set_bit(rest))
  claim every k in 0..64 {
    if has_bit(mask, k) and below(mask, k) == visited { k == masks.first_set_bit(rest) }
  }

  counts_rise(mask)
  first = masks.first_set_bit(rest)
  prove every k in 0..first + 1 { below(mask, k) <= visited } by { unfold below(mask, k) }
}
