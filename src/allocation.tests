test "a reserved place that nobody can use passes to the general pool" {
  given = allocate(Places { reserved: [2, 1], general: 1 }, [[], [], [], [], [0], []])
  expect given.outcomes == [:general, :general, :general, :waiting(1), :reserved(0), :waiting(2)]
  expect given.released == 2
}

test "a reserved place isn't released if a shift can fill it" {
  given = allocate(Places { reserved: [1, 1], general: 0 }, [[0, 1], [], [0]])
  expect given.outcomes == [:reserved(1), :waiting(1), :reserved(0)]
  expect given.released == 0
}

test "a household whose quota is full keeps its turn in the general pool" {
  given = allocate(Places { reserved: [1], general: 1 }, [[0], [0], []])
  expect given.outcomes == [:reserved(0), :general, :waiting(1)]
}

test "everyone gets a place when there are enough" {
  places = Places { reserved: [5], general: 0 }
  expect allocate(places, [[], []]).outcomes == [:general, :general]
  expect allocate(places, []) == Allocation { outcomes: [], first_seats: [], released: 5 }
}
