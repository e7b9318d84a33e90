import ./terms { Hundredths, Percent, Quota }

fn split(flats: Flats, percents: [Percent]) -> Places {
  quotas = List.filled_by(percents.size, at => Quota { name: "quota {at}", percent: percents[at] })
  places_of(FlatType { name: "4-room", flats, quotas })
}

test "a spare flat goes to the share that lost the most in rounding" {
  expect split(10, [14, 27]) == Places { reserved: [1, 3], general: 6 }
  expect split(10, [33.33, 33.33, 33.34]) == Places { reserved: [3, 3, 4], general: 0 }
  expect split(3, [5]) == Places { reserved: [0], general: 3 }
}

test "a tie goes to the first quota, and to a quota before the general pool" {
  expect split(1, [50, 50]) == Places { reserved: [1, 0], general: 0 }
  expect split(5, [50]) == Places { reserved: [3], general: 2 }
}

test "no quotas, the smallest and the largest" {
  expect split(7, []) == Places { reserved: [], general: 7 }
  expect split(10_000, [0.01]) == Places { reserved: [1], general: 9_999 }
  expect split(10_000, [100]) == Places { reserved: [10_000], general: 0 }
}

type WholeFlats = Decimal(0)

// Sixteen of these fit in 100 percent. Whole percentages tie often.
type SmallWeight = Int where 1 <= it <= 625
type SmallWeights = List<SmallWeight> where it.size <= 16

test "shares are those of the standard library's largest remainder" (
  flats: Flats,
  drawn: SmallWeights,
  are_whole: Bool,
) {
  weights = drawn.map(weight => if are_whole { (weight % 6 + 1) * 100 } else { Int(weight) })
  places = split(flats, weights.map(weight => Percent(Hundredths.units(weight))))
  expected = WholeFlats.units(flats).split_by_weights(weights + [100_00 - weights.sum()])
  expect expected == (places.reserved + [places.general]).map(share => WholeFlats.units(share))
}
