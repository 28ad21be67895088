// Writes the same line as frame_line.stet, for the vector engine's grants.
//
// Ids and grants are copied from tables, a whole word at a time. What spills past the end of one is
// overwritten by the next.
part proofs/vector_line

import masks
import ./amounts { Units, max_terminals }
import ./digits { put_number, put_units, spells }
import ./frame_line { FrameNumber, amount_list, amount_prefix, id_list, put }
import ./network { Network, Slot, Terminal }
import ./outcome { Tallies }
import ./rows { SlotSet, too_large }
import ./vector_engine { Schedule }

// Texts of up to seven bytes, in little-endian order.
type WordSize = Int where 0 <= it < 8

data Words {
  texts: [u64; max_terminals] = [0; max_terminals],
  sizes: [WordSize; max_terminals] = [0; max_terminals],
}

fn Words.set(edit self, slot: Slot, text: Str) {
  (@texts[slot], @sizes[slot]) = (text.bytes.load_le64_padded(), text.size)
}

const max_grant_bytes = 12  // As in `,65534:65534`.
const max_label_bytes = 6

// How far a store can reach past the end of its text.
const max_spill_bytes = 8

// A terminal's prefix comes before its grant, as in `,7:`, and its label is for lists, as in `7,`.
pub type Layout {
  count: Size,
  prefixes: Words,
  labels: Words,
  pub readonly network: ProofOnly<Network>,
} where count <= max_terminals
  claim @count == @network.count and are_laid_out(@network.terminals(), @prefixes, @labels)

// Returns none if an id has too many digits.
pub fn Layout.of(network: Network) -> Layout? {
  claim if result is some(layout) { layout.network == network }

  var prefixes = Words {}, labels = Words {}
  for slot, terminal in network.terminals() {
    invariant are_laid_out(network.terminals()[..slot], prefixes, labels)

    if terminal.id >= too_large { return none }
    prefixes.set(slot, if slot == 0 { "{terminal.id}:" } else { ",{terminal.id}:" })
    labels.set(slot, "{terminal.id},")
  }

  Layout { count: network.count, prefixes, labels, network: proof_only(network) }
}

// Returns the size of the line, which is at the start of `out`. It may overwrite what follows. It
// also counts the terminals that it lists, since visiting them is most of the cost of either job.
pub fn Layout.write(
  self,
  edit out: [u8],
  frame_number: FrameNumber,
  capacity: ProofOnly<Units>,
  schedule: Schedule,
  edit tallies: Tallies,
) -> Size {
  require out.size >= frame_line.max_bytes
  spec starved = schedule.starved.members()
  spec capped = schedule.capped.members()
  spec grants = schedule.grants[..@network.count]
  proved require schedule.unused == capacity - grants.sum()
  proved require every slot in @network.count..max_terminals {
    not starved[slot] and not capped[slot]
  }

  claim never panics except [outcome.too_many_frames]
  claim if old tallies.have_room() { outcome.too_many_frames never called }
  claim terminates
  claim result <= frame_line.max_bytes and out.size == (old out).size
  claim out[..result] == frame_line.text(frame_number, @network, capacity, grants, starved, capped)
  claim outcome.adds_frame(old tallies.starved, starved, tallies.starved)
  claim outcome.adds_frame(old tallies.capped, capped, tallies.capped)

  var at: Size = 0
  put(edit out, edit at, "frame=")
  put_number(edit out, edit at, frame_number)
  put(edit out, edit at, " grants=")
  spec heading = out[..at]
  at += @write_grants(edit out[at..], schedule.grants)
  prove out[..at] == heading + amount_list(@network.terminals(), grants, @count)

  put(edit out, edit at, " unused=")
  put_units(edit out, edit at, schedule.unused)
  put(edit out, edit at, " starved=")
  @put_ids(edit out, edit at, schedule.starved, edit tallies.starved)
  put(edit out, edit at, " capped=")
  @put_ids(edit out, edit at, schedule.capped, edit tallies.capped)
  put(edit out, edit at, "\n")
  at
}

inline fn Layout.write_grants(self, edit out: [u8], grants: [u16; max_terminals]) -> Size {
  require out.size >= max_grant_bytes * max_terminals
  spec terminals = @network.terminals()
  spec granted = grants[..@count]
  claim result <= max_grant_bytes * max_terminals
  claim out[..result] == amount_list(terminals, granted, @count)

  var at: Size = 0
  for slot in 0..@count {
    // This is why the stores fit, though each may spill past its text.
    invariant at <= max_grant_bytes * slot

    // Nothing that has spilled is left in the line.
    invariant out[..at] == amount_list(terminals, granted, slot)

    put_word(
      edit out,
      edit at,
      @prefixes,
      slot,
      proof_only(amount_prefix(slot, terminals[slot].id)),
    )
    put_units(edit out, edit at, grants[slot])
  }

  at
}

inline fn Layout.put_ids(
  self,
  edit out: [u8],
  edit at: Size,
  listed: SlotSet,
  edit tally: [Int; max_terminals],
) {
  spec terminals = @network.terminals()
  spec is_listed = listed.members()
  proved require at + max_label_bytes * max_terminals + max_spill_bytes <= out.size
  proved require every slot in @count..max_terminals { not is_listed[slot] }
  claim at <= old at + max_label_bytes * max_terminals
  claim out[..at] == (old out)[..old at] + id_list(terminals, is_listed, @count)
  claim outcome.adds_frame(old tally, is_listed, tally)

  start = at
  spec var done = 0
  for w in 0..2 {
    invariant 0 <= done <= min(@count, 64 * w) and start <= at <= start + max_label_bytes * done
    invariant every slot in done..64 * w { not is_listed[slot] }
    invariant out[..at] == (old out)[..start] + with_comma(id_list(terminals, is_listed, done))
    invariant are_counted(old tally, is_listed, done, tally)

    var rest = listed.words[w]
    while rest != 0 {
      invariant 0 <= done <= min(@count, 64 * w + 64)
        and start <= at <= start + max_label_bytes * done
      invariant every slot in done..64 * w { not is_listed[slot] }
      invariant every slot in 64 * w..64 * w + 64 {
        has_bit(rest, slot - 64 * w) == (is_listed[slot] and slot >= done)
      }

      invariant out[..at] == (old out)[..start] + with_comma(id_list(terminals, is_listed, done))
      invariant are_counted(old tally, is_listed, done, tally)

      slot = 64 * w + masks.first_set_bit(rest)
      proof skips_unlisted(terminals, is_listed, done, slot)
      proof unfold id_list(terminals, is_listed, slot + 1)
      put_word(edit out, edit at, @labels, slot, proof_only(label(terminals[slot].id)))
      outcome.count_frames(edit tally[slot], 1)
      spec done = slot + 1
      rest = masks.clear_first_set_bit(rest)
    }
  }

  proof skips_unlisted(terminals, is_listed, done, @count)
  at = max(start, at - 1)  // Drops the last comma.
}

inline fn put_word(
  edit out: [u8],
  edit at: Size,
  words: Words,
  slot: Slot,
  text: ProofOnly<List<u8>>,
) {
  proved require at + 8 <= out.size and spells(words.texts[slot], words.sizes[slot], text)
  claim at == old at + text.size and out[..at] == (old out)[..old at] + text

  out.store_le64(at, words.texts[slot])
  at += words.sizes[slot]
}
