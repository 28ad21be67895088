import sim

fn batched_shares(offers: [Bid], surplus: Units) -> List<Units> {
  var shares = List.filled(offers.size, Units(7))  // What was there before mustn't matter.
  share_surplus(offers, surplus, edit shares)
  shares
}

fn plain_shares(offers: [Bid], surplus: Units) -> List<Units> {
  var shares = List.filled(offers.size, Units(0))
  plain.share_surplus(offers, surplus, edit shares)
  shares
}

test "every small case matches the plain version" {
  choices = [(0, 1), (1, 3), (2, 1), (4, 2), (5, 1), (5, 3)].map(((wanted, weight)) => Bid {
    wanted: Units(wanted),
    weight: Weight(weight),
  })

  offers = [choices[each(0..6)], choices[each(0..6)], choices[each(0..6)]]
  for surplus in 0..=16 {
    expect batched_shares(offers, Units(surplus)) == plain_shares(offers, Units(surplus))
  }
}

test "crowded frames match the plain version" (surplus: u8, lightest: Weight) {
  // Weights that are close together give exact ties and near ones.
  offers = List.filled_by(sim.one_of([2, 9, max_terminals]), _ => Bid {
    wanted: Units(Sim.below(sim.one_of([3, 200]))),
    weight: Weight(min(Int(lightest) + Sim.below(4), 65_535)),
  })

  expect batched_shares(offers, surplus) == plain_shares(offers, surplus)
}

test "the closest two units that aren't tied keep their order" {
  // The second terminal's last unit is due at 65,533 / 65,534 rounds, just before the first's.
  offers = [Bid { wanted: 70_000, weight: 65_535 }, Bid { wanted: 70_000, weight: 65_534 }]
  expect batched_shares(offers, 131_066) == [65_533, 65_533]
}
