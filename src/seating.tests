test "an earlier household shifts when that admits another" {
  expect seat_queue([1, 1], [[0, 1], [0]]) == Seating { seats: [1, 0], first_seats: [0, 0] }
}

test "several households shift in a chain" {
  expect seat_queue([1, 1, 1, 1], [[0, 1], [1, 2], [2, 3], [0]]).seats == [1, 2, 3, 0]
}

test "nobody shifts for a household that has a free place of its own" {
  expect seat_queue([1, 1, 1], [[0, 1], [0, 2]]).seats == [0, 2]
}

test "an earlier household never loses its seat to a later one" {
  expect seat_queue([1, 1], [[0, 1], [0], [1], [0, 1]]).seats == [1, 0, none, none]
}

test "a quota that made room once can make room again" {
  expect seat_queue([2, 2], [[0, 1], [0, 1], [0], [0]]).seats == [1, 1, 0, 0]
}

test "no households, no quotas and no places" {
  expect seat_queue([3], []).seats.is_empty()
  expect seat_queue([], [[]]).seats == [none]
  expect seat_queue([0, 1], [[0], [], [1, 0]]).seats == [none, none, 1]
}

// Tries every way to seat all of these households at once.
fn can_all_sit(places: [Size], households: [List<Size>]) -> Bool {
  first = households.first() else return true
  first.any(quota => {
    if places[quota] == 0 { return false }
    var left = copy places
    left[quota] -= 1
    can_all_sit(left, households[1..])
  })
}

type FewPlaces = Int where 0 <= it <= 2

test "a household is seated just if it fits beside those seated ahead of it" (
  sizes: [FewPlaces; 4],
  households: List<[Bool; 4]>,
) {
  places = sizes.map(size => Size(size))
  quotas: List<Size> = [0, 1, 2, 3]
  eligible = households.map(qualifies => quotas.filter(quota => qualifies[quota]))
  seats = seat_queue(places, eligible).seats
  var admitted = List<List<Size>>()
  for household, wanted in eligible {
    fits = can_all_sit(places, admitted + [wanted])
    expect (seats[household] is not none) == fits
    if fits { admitted.push(wanted) }
  }
}
