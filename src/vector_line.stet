// Writes the same line as frame_line.stet, for the vector engine's grants.
//
// Ids and grants are copied from tables, a whole word at a time. What spills past the end of one is
// overwritten by the next.
import ./bids { max_terminals }
import ./frame_line { FrameNumber, put, put_number }
import ./network { Network, Slot }
import ./outcome { Tallies }
import ./rows { SlotSet, too_large }
import ./vector_engine { Schedule }

// Texts of up to seven bytes, in little-endian order.
type WordSize = Int where 0 <= it < 8

data Words {
  texts: [u64; max_terminals] = [0; max_terminals],
  sizes: [WordSize; max_terminals] = [0; max_terminals],
}

fn Words.set(edit self, slot: Slot, text: Str) {
  (@texts[slot], @sizes[slot]) = (text.bytes.load_le64_padded(), text.size)
}

// The numbers of up to four digits, in the same form.
const decimal_count = 10_000
type DecimalSize = u8 where it <= 4
const decimal_texts = List.filled_by(decimal_count, n => u32("{n}".bytes.load_le64_padded()))
const decimal_sizes = List.filled_by(decimal_count, n => DecimalSize("{n}".size))

const max_grant_bytes = 12  // As in `,65534:65534`.

// A terminal's prefix comes before its grant, as in `,7:`, and its label is for lists, as in `7,`.
pub type Layout { count: Size, prefixes: Words = Words {}, labels: Words = Words {} }
  where count <= max_terminals

// Returns none if an id has too many digits.
pub fn Layout.of(network: Network) -> Layout? {
  var layout = Layout { count: network.count }
  for slot, terminal in network.terminals() {
    if terminal.id >= too_large { return none }
    layout.prefixes.set(slot, if slot == 0 { "{terminal.id}:" } else { ",{terminal.id}:" })
    layout.labels.set(slot, "{terminal.id},")
  }

  layout
}

// Returns the size of the line, which is at the start of `out`. It may overwrite what follows. It
// also counts the terminals that it lists, since visiting them is most of the cost of either job.
pub fn Layout.write(
  self,
  edit out: [u8],
  frame_number: FrameNumber,
  schedule: Schedule,
  edit tallies: Tallies,
) -> Size {
  require out.size >= frame_line.max_bytes

  var at: Size = 0
  put(edit out, edit at, "frame=")
  put_number(edit out, edit at, frame_number)
  put(edit out, edit at, " grants=")
  at += @write_grants(edit out[at..], schedule.grants)

  put(edit out, edit at, " unused=")
  put_units(edit out, edit at, schedule.unused)
  put(edit out, edit at, " starved=")
  @put_ids(edit out, edit at, schedule.starved, edit tallies.starved)
  put(edit out, edit at, " capped=")
  @put_ids(edit out, edit at, schedule.capped, edit tallies.capped)
  put(edit out, edit at, "\n")
  at
}

inline fn Layout.write_grants(self, edit out: [u8], grants: [u16; max_terminals]) -> Size {
  require out.size >= max_grant_bytes * max_terminals

  var at: Size = 0
  for slot in 0..@count {
    // This is why the stores fit, though each may spill past its text.
    invariant at <= max_grant_bytes * slot

    put_word(edit out, edit at, @prefixes, slot)
    put_units(edit out, edit at, grants[slot])
  }

  at
}

inline fn Layout.put_ids(
  self,
  edit out: [u8],
  edit at: Size,
  listed: SlotSet,
  edit tally: [Int; max_terminals],
) {
  start = at
  listed.for_each(slot => {
    put_word(edit out, edit at, @labels, slot)
    tally[slot] += 1
  })

  at = max(start, at - 1)  // Drops the last comma.
}

inline fn put_word(edit out: [u8], edit at: Size, words: Words, slot: Slot) {
  out.store_le64(at, words.texts[slot])
  at += words.sizes[slot]
}

inline fn put_units(edit out: [u8], edit at: Size, units: u16) {
  if units < decimal_count {
    out.store_le32(at, decimal_texts[units])
    at += decimal_sizes[units]
  } else {
    out.store_le32(at, decimal_texts[units / 10])
    out[at + 4] = '0' + u8(units % 10)
    at += 5
  }
}
