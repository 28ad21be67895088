// What the vector writer's tables hold.
part of vector_line

spec fn label(id: Int) -> [u8] { signed_decimal(id) + "," }

spec fn are_laid_out(terminals: [Terminal], prefixes: Words, labels: Words) -> Bool {
  terminals.size <= max_terminals and every slot, terminal in terminals {
    spells(prefixes.texts[slot], prefixes.sizes[slot], amount_prefix(slot, terminal.id))
      and spells(labels.texts[slot], labels.sizes[slot], label(terminal.id))
      and labels.sizes[slot] <= max_label_bytes
  }
}

spec fn with_comma(ids: [u8]) -> [u8] {
  if ids.is_empty() { ids } else { ids + "," }
}

// The listed slots before `done` have been counted.
spec fn are_counted(
  before: [Int; max_terminals],
  is_listed: [Bool],
  done: Int,
  after: [Int; max_terminals],
) -> Bool {
  require is_listed.size == max_terminals

  every slot in 0..max_terminals {
    after[slot] == before[slot] + Int(is_listed[slot] and slot < done)
  }
}

proof fn skips_unlisted(terminals: [Terminal], is_listed: [Bool], from: Int, to: Int) {
  require 0 <= from <= to <= terminals.size <= is_listed.size
  require every slot in from..to { not is_listed[slot] }
  claim id_list(terminals, is_listed, to) == id_list(terminals, is_listed, from)

  if from < to { skips_unlisted(terminals, is_listed, from, to - 1) }
}
