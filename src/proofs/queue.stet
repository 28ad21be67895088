// Why batches can stand in for a list of single units.
part of queue

proof fn new_batch_ages_the_rest(batches: [Units], units: Units) {
  claim waits_of(batches + [units]) == waits_of(batches).map(wait => wait + 1) + repeated(0, units)

  if not batches.is_empty() { new_batch_ages_the_rest(batches[1..], units) }
}

proof fn oldest_batch_comes_first(batches: [Units], taken: Units) {
  require not batches.is_empty(), taken <= batches[0]

  spec waits = waits_of(batches)
  claim taken <= waits.size and waits[..taken] == repeated(batches.size - 1, taken)
  claim waits[taken..] == waits_of([Units(batches[0] - taken)] + batches[1..])
}

proof fn only_the_oldest_batch_is_due(batches: [Units]) {
  require not batches.is_empty()

  spec deadline = batches.size - 1
  claim waits_of(batches).filter(wait => wait < deadline) == waits_of(batches[1..])
  claim waits_of(batches).count(wait => wait >= deadline) == batches[0]

  prove repeated(deadline, batches[0]).filter(wait => wait < deadline) == []
  prove waits_of(batches[1..]).filter(wait => wait < deadline) == waits_of(batches[1..])
}
