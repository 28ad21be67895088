import ./network { Terminal }

// The grants in a frame of `capacity`, which may be smaller than the network's.
fn grants_for(capacity: Units, terminals: [Terminal], asked: [Units]) -> List<Units> {
  var requests = [Units(0); max_terminals]
  requests[..asked.size].copy_from(asked)
  copy grant(Network(1000, terminals), capacity, requests)[..terminals.size]
}

const light = Terminal { id: 1, assured: 30, maximum: 100, weight: 1 }
const heavy = Terminal { id: 2, assured: 10, maximum: 80, weight: 4 }

test "an assured rate is met however heavy the other terminals are" {
  expect grants_for(40, [light, heavy], [500, 500]) == [30, 10]
  expect grants_for(41, [light, heavy], [500, 500]) == [30, 11]
}

test "only the surplus is shared by weight" {
  expect grants_for(90, [light, heavy], [500, 500]) == [40, 50]
}

test "assured bandwidth that isn't requested joins the surplus" {
  expect grants_for(40, [light, heavy], [5, 500]) == [5, 35]
}

test "a grant stops at the request or the maximum" {
  expect grants_for(1000, [light, heavy], [70, 500]) == [70, 80]
  expect grants_for(1000, [light, heavy], [0, 0]) == [0, 0]
}
