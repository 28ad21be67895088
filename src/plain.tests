import ./bids { Weight }

fn shares_of(wants_and_weights: [(Units, Weight)], surplus: Units) -> List<Units> {
  offers = wants_and_weights.map(((wanted, weight)) => Bid { wanted, weight })
  var shares = List.filled(offers.size, Units(7))  // What was there before mustn't matter.
  share_surplus(offers, surplus, edit shares)
  shares
}

test "the surplus is shared in proportion to weight" {
  expect shares_of([(100, 1), (100, 3), (100, 2)], 60) == [10, 30, 20]
}

test "the first unit goes by weight, and then to the lowest id" {
  expect shares_of([(9, 1), (9, 2), (9, 2)], 1) == [0, 1, 0]
  expect shares_of([(9, 5), (9, 5), (9, 5)], 5) == [2, 2, 1]
}

test "what one terminal doesn't want goes to the others" {
  expect shares_of([(100, 1), (4, 9), (0, 9), (100, 2)], 34) == [10, 4, 0, 20]
}

test "nobody gets more than it wants" {
  expect shares_of([(3, 1), (4, 1)], 50) == [3, 4]
  expect shares_of([], 50) == []
}
