import ./terms { Flats, Percent, Quota }

fn split(flats: Flats, percents: [Percent]) -> Places {
  quotas = List.filled_by(percents.size, at => Quota { name: "quota {at}", percent: percents[at] })
  places_of(FlatType { name: "4-room", flats, quotas })
}

test "a spare flat goes to the share that lost the most in rounding" {
  expect split(10, [14, 27]) == Places { reserved: [1, 3], general: 6 }
  expect split(10, [33.33, 33.33, 33.34]) == Places { reserved: [3, 3, 4], general: 0 }
  expect split(3, [5]) == Places { reserved: [0], general: 3 }
}

test "a tie goes to the first quota, and to a quota before the general pool" {
  expect split(1, [50, 50]) == Places { reserved: [1, 0], general: 0 }
  expect split(5, [50]) == Places { reserved: [3], general: 2 }
}

test "no quotas, the smallest and the largest" {
  expect split(7, []) == Places { reserved: [], general: 7 }
  expect split(10_000, [0.01]) == Places { reserved: [1], general: 9_999 }
  expect split(10_000, [100]) == Places { reserved: [10_000], general: 0 }
}
