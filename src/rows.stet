// A 16-bit number for each terminal, in rows that each fill the widest vector register.
import masks
import ./amounts { Amounts, Units, max_terminals }
import ./network { Network, Terminal }
import ./proofs/bits

pub const row_size = 32
pub const row_count = max_terminals / row_size

pub type RowNumber = Int where 0 <= it < row_count
pub type Row = [u16; row_size]
pub type Rows = [Row; row_count]

// Stands for this number and for every larger one.
pub const too_large: u16 = 65_535

pub const all_zero: Rows = [[0; row_size]; row_count]

// The rows as one list, by slot.
pub spec fn lanes(rows: Rows) -> [u16] {
  opaque

  claim result.size == max_terminals
  claim every slot in 0..max_terminals { result[slot] == rows[slot / row_size][slot % row_size] }

  rows[0][..] + rows[1][..] + rows[2][..] + rows[3][..]
}

pub inline fn narrow(amount: Units) -> u16 { u16(min(amount, too_large)) }

pub inline fn filled_by(lane: fn(RowNumber, masks.Lane32) -> u16) -> Rows {
  claim every slot in 0..max_terminals {
    lanes(result)[slot] == lane(slot / row_size, slot % row_size)
  }

  var rows = all_zero
  for r in 0..row_count {
    for k in 0..row_size { rows[r][k] = lane(r, k) }
  }

  rows
}

// The lanes after the last terminal get zeros.
pub fn of_terminals(network: Network, lane: fn(Terminal) -> u16) -> Rows {
  claim every slot in 0..max_terminals {
    lanes(result)[slot] == if slot < network.count { lane(network.terminals()[slot]) } else { 0 }
  }

  var rows = all_zero
  for slot, terminal in network.terminals() {
    rows[slot / row_size][slot % row_size] = lane(terminal)
  }

  rows
}

pub spec fn narrows(amounts: Amounts, rows: Rows) -> Bool {
  every slot in 0..max_terminals { lanes(rows)[slot] == narrow(amounts[slot]) }
}

pub simd fn narrow_all(amounts: Amounts) -> Rows {
  claim narrows(amounts, result)

  filled_by((r, k) => narrow(amounts[r * row_size + k]))
}

pub inline fn flatten(rows: Rows) -> [u16; max_terminals] {
  claim result == lanes(rows)

  var flat = [u16(0); max_terminals]
  for r in 0..row_count {
    for k in 0..row_size { flat[r * row_size + k] = rows[r][k] }
  }

  flat
}

// A bit for each terminal.
pub data SlotSet { words: [u64; 2] }

// Whether each slot is in the set.
pub spec fn SlotSet.members(self) -> [Bool] {
  opaque

  claim result.size == max_terminals
  claim every slot in 0..max_terminals { result[slot] == has_bit(@words[slot / 64], slot % 64) }

  range_list(0, max_terminals).map(slot => has_bit(@words[slot / 64], slot % 64))
}

pub inline fn SlotSet.of(has: fn(RowNumber, masks.Lane32) -> Bool) -> SlotSet {
  claim every slot in 0..max_terminals {
    result.members()[slot] == has(slot / row_size, slot % row_size)
  }

  var words = [u64(0); 2]
  for r in 0..row_count {
    words[r / 2] |= u64(masks.bitmask_x32(k => has(r, k))) << (r % 2 * row_size)
  }

  SlotSet { words }
}

pub inline fn SlotSet.has(self, r: RowNumber, k: masks.Lane32) -> Bool {
  claim result == @members()[r * row_size + k]

  (@words[r / 2] >> (r % 2 * row_size + k)) & 1 != 0
}

pub inline fn SlotSet.size(self) -> Int {
  claim result == @members().count(is_member => is_member)

  proof bits.counts_the_bits(@words[0], @members()[..64])
  proof bits.counts_the_bits(@words[1], @members()[64..])
  @words[0].count_ones() + @words[1].count_ones()
}

// Returns the lowest `count` slots.
pub inline fn SlotSet.first(self, count: Int) -> SlotSet {
  proved require 0 <= count <= @size()
  claim result.size() == count
  claim every slot in 0..max_terminals {
    if result.members()[slot] { @members()[slot] }
  }

  claim every later in 0..max_terminals {
    every earlier in 0..later {
      if result.members()[later] and @members()[earlier] { result.members()[earlier] }
    }
  }

  var low = @words[0], high = @words[1]
  spec var cutoff = 0
  for taken in 0..count {
    // What's left is the slots from the cutoff on.
    invariant every k in 0..64 { has_bit(low, k) == (has_bit(@words[0], k) and k >= cutoff) }
    invariant every k in 0..64 {
      has_bit(high, k) == (has_bit(@words[1], k) and 64 + k >= cutoff)
    }

    invariant low.count_ones() + high.count_ones() == @size() - taken

    proof bits.clearing_takes_one(low)
    proof bits.clearing_takes_one(high)
    spec cutoff = 1
      + if low == 0 { 64 + masks.first_set_bit(high) } else { masks.first_set_bit(low) }
    high = if low == 0 { masks.clear_first_set_bit(high) } else { high }
    low = masks.clear_first_set_bit(low)
  }

  proof bits.count_without(@words[0], low, 64)
  proof bits.count_without(@words[1], high, 64)
  SlotSet { words: [@words[0] ^ low, @words[1] ^ high] }
}
