import ./brute_force { can_all_sit }

test "an earlier household shifts when that admits another" {
  expect seat_queue([1, 1], [[0, 1], [0]]) == Seating { seats: [1, 0], first_seats: [0, 0] }
}

test "several households shift in a chain" {
  expect seat_queue([1, 1, 1, 1], [[0, 1], [1, 2], [2, 3], [0]]).seats == [1, 2, 3, 0]
}

test "nobody shifts for a household that has a free place of its own" {
  expect seat_queue([1, 1, 1], [[0, 1], [0, 2]]).seats == [0, 2]
}

test "an earlier household never loses its seat to a later one" {
  expect seat_queue([1, 1], [[0, 1], [0], [1], [0, 1]]).seats == [1, 0, none, none]
}

test "a quota that made room once can make room again" {
  expect seat_queue([2, 2], [[0, 1], [0, 1], [0], [0]]).seats == [1, 1, 0, 0]
}

test "no households, no quotas and no places" {
  expect seat_queue([3], []).seats.is_empty()
  expect seat_queue([], [[]]).seats == [none]
  expect seat_queue([0, 1], [[0], [], [1, 0]]).seats == [none, none, 1]
}

type FewPlaces = Int where 0 <= it <= 2

fn quotas_of(qualifies: [Bool; 4]) -> List<Size> {
  quotas: List<Size> = [0, 1, 2, 3]
  quotas.filter(quota => qualifies[quota])
}

test "a household is seated just if it fits beside those seated ahead of it" (
  sizes: [FewPlaces; 4],
  households: List<[Bool; 4]>,
) {
  places = sizes.map(size => Size(size))
  eligible = households.map(quotas_of)
  seats = seat_queue(places, eligible).seats
  var admitted = List<List<Size>>()
  for household, wanted in eligible {
    fits = can_all_sit(places, admitted + [wanted])
    expect (seats[household] is not none) == fits
    if fits { admitted.push(wanted) }
  }
}

// The claims only say that some history explains the first seats. This takes the real one, by
// seating each of the queue's beginnings.
test "a household first sits in the first of its quotas that had room at its turn" (
  sizes: [FewPlaces; 4],
  households: List<[Bool; 4]>,
) {
  (places, eligible) = (sizes.map(size => Size(size)), households.map(quotas_of))
  for household, first in seat_queue(places, eligible).first_seats {
    before = seat_queue(places, eligible[..household]).seats
    after = seat_queue(places, eligible[..household + 1]).seats
    vacant =
      eligible[household].first_where(quota => before.count(seat => seat == quota) < places[quota])
    expect first == after[household]
    if vacant is not none or first is none { expect after == before + [vacant] }
  }
}
