import ./network { Terminal }

// Returns the requests of terminals 2, 5 and 4294967295.
fn requests_in(line: [u8]) -> List<Units> {
  ids = [Id(2), 5, Id.max_value()]
  known = Network(10, ids.map(id => Terminal { id, assured: 0, maximum: 9, weight: 1 }))
  copy parse(known, line)[..3]
}

test "reports may come in any order, and a silent terminal requests nothing" {
  expect requests_in("2:10 5:0 4294967295:4294967295") == [10, 0, 4_294_967_295]
  expect requests_in("\t4294967295:1  2:007 ") == [7, 0, 1]
  expect requests_in(each("", "  ")) == [0, 0, 0]
}

test "a malformed report is refused, with its column" {
  report = each("5", "5:", ":1", "5:-1", "5:1x", "5:1:1", "5 :1", "5:4294967296", "4294967301:1")
  expect requests_in("2:1 {report}") fails :malformed(5)
}

test "an unknown terminal and a second report are refused" {
  expect requests_in("2:1 0:1") fails :unknown_terminal(0)
  expect requests_in("5:0 2:1 5:0") fails :repeated_terminal(5)
}

test "any requests are read back as they were written" (a: Units, b: Units, c: Units) {
  expect requests_in("5:{b} 2:{a} 4294967295:{c}") == [a, b, c]
}
