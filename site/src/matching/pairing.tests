import ./part { Placement }
import ./pricing
import ./samples { plain_pairing, repaired, tune_of, wild_pairing }

fn clash_list(pairing: Pairing) -> List<Text> {
  pairing.clashes().map(it => "{it.time}: {it.interval().title} {it.points()}")
}

test "only strong beats clash, and a downbeat counts double" {
  pairing = plain_pairing(tune_of("D5 D B D | F:2 G:2"), tune_of("C4:4 C:4"))
  expect clash_list(pairing) == ["0: major second 6", "8: major seventh 4", "16: fourth 2"]
}

test "nothing clashes with a rest, or with a tune that has ended" {
  pairing = plain_pairing(tune_of("D5:4 D:4"), tune_of("r:2 C4:2"))
  expect clash_list(pairing) == ["8: major second 3"]
}

test "tunes in different meters each bring their own strong beats" {
  pairing = plain_pairing(tune_of("F5:6"), tune_of("C4:6", meter: :three_four))
  expect clash_list(pairing) == ["0: fourth 2", "8: fourth 1", "12: fourth 2", "16: fourth 2"]
}

test "the total adds the clashes, the strays and both families' concessions" {
  placement = Placement { shift: -10, is_slow: true, start: 24 }
  var pairing = plain_pairing(tune_of("C5:4 E:4 A:4"), tune_of("C4 E"), placement)
  expect pairing.first.alter(0, 2)

  // The second tune is now D and F sharp, and its D is under an E on its own downbeat.
  expect pairing.costs() == Costs { clashes: 6, strays: 1, first: 2, second: 1 + 2 + 1 }
  expect pairing.total() == 13
}

test "the costs are those of the price list, counted tick by tick" (seed: u32) {
  pairing = repaired(wild_pairing(seed, 96))
  costs = pricing.costs_of(pairing)
  expect pairing.costs() == costs
  expect pairing.total() == costs.clashes + costs.strays + costs.first + costs.second
}

test "moving by octaves isn't a change of key" {
  expect Concessions.of(Part(tune_of("C"), Placement { shift: -12 })).total() == 0
}

test "the shortlist has the five cheapest, with ties in their first order" {
  pairings = [80, 16, 96, 0, 20, 48, 32].map(start => {
    plain_pairing(tune_of("C"), tune_of("C"), Placement { start })
  })

  expect shortlist(pairings).map(it => it.second.placement.start) == [0, 16, 20, 32, 48]
}
