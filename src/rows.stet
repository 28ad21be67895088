// A 16-bit number for each terminal, in rows that each fill the widest vector register.
import masks
import ./bids { Units, max_terminals }
import ./engine { Amounts }
import ./network { Network, Slot, Terminal }

pub const row_size = 32
pub const row_count = max_terminals / row_size

pub type RowNumber = Int where 0 <= it < row_count
pub type Row = [u16; row_size]
pub type Rows = [Row; row_count]

// Stands for this number and for every larger one.
pub const too_large: u16 = 65_535

pub const all_zero: Rows = [[0; row_size]; row_count]

pub inline fn narrow(amount: Units) -> u16 { u16(min(amount, too_large)) }

pub inline fn filled_by(lane: fn(RowNumber, masks.Lane32) -> u16) -> Rows {
  var rows = all_zero
  for r in 0..row_count {
    for k in 0..row_size { rows[r][k] = lane(r, k) }
  }

  rows
}

// The lanes after the last terminal get zeros.
pub fn of_terminals(network: Network, lane: fn(Terminal) -> u16) -> Rows {
  var rows = all_zero
  for slot, terminal in network.terminals() {
    rows[slot / row_size][slot % row_size] = lane(terminal)
  }

  rows
}

pub simd fn narrow_all(amounts: Amounts) -> Rows {
  filled_by((r, k) => narrow(amounts[r * row_size + k]))
}

pub inline fn flatten(rows: Rows) -> [u16; max_terminals] {
  var flat = [u16(0); max_terminals]
  for r in 0..row_count {
    for k in 0..row_size { flat[r * row_size + k] = rows[r][k] }
  }

  flat
}

pub fn widen_all(flat: [u16; max_terminals]) -> Amounts {
  var amounts = [Units(0); max_terminals]
  for slot, amount in flat { amounts[slot] = amount }
  amounts
}

// A bit for each terminal.
pub data SlotSet { words: [u64; 2] }

pub inline fn SlotSet.of(has: fn(RowNumber, masks.Lane32) -> Bool) -> SlotSet {
  var words = [u64(0); 2]
  for r in 0..row_count {
    words[r / 2] |= u64(masks.bitmask_x32(k => has(r, k))) << (r % 2 * row_size)
  }

  SlotSet { words }
}

pub inline fn SlotSet.has(self, r: RowNumber, k: masks.Lane32) -> Bool {
  (@words[r / 2] >> (r % 2 * row_size + k)) & 1 != 0
}

pub inline fn SlotSet.size(self) -> Int { @words[0].count_ones() + @words[1].count_ones() }

// Returns the lowest `count` slots.
pub inline fn SlotSet.first(self, count: Int) -> SlotSet {
  var low = @words[0], high = @words[1]
  for _ in 0..count {
    high = if low == 0 { masks.clear_first_set_bit(high) } else { high }
    low = masks.clear_first_set_bit(low)
  }

  SlotSet { words: [@words[0] ^ low, @words[1] ^ high] }
}

// Visits the slots in order.
pub inline fn SlotSet.for_each(self, visit: fn(Slot)) {
  for w in 0..2 {
    var rest = @words[w]
    while rest != 0 {
      visit(64 * w + masks.first_set_bit(rest))
      rest = masks.clear_first_set_bit(rest)
    }
  }
}
