import ./brute_force { can_all_sit }

test "an earlier household shifts when that admits another" {
  expect seat_queue([1, 1], [[0, 1], [0]]) == Seating { seats: [1, 0], first_seats: [0, 0] }
}

test "several households shift in a chain" {
  expect seat_queue([1, 1, 1, 1], [[0, 1], [1, 2], [2, 3], [0]]).seats == [1, 2, 3, 0]
}

test "nobody shifts for a household that has a free place of its own" {
  expect seat_queue([1, 1, 1], [[0, 1], [0, 2]]).seats == [0, 2]
}

test "an earlier household never loses its seat to a later one" {
  expect seat_queue([1, 1], [[0, 1], [0], [1], [0, 1]]).seats == [1, 0, none, none]
}

test "a quota that made room once can make room again" {
  expect seat_queue([2, 2], [[0, 1], [0, 1], [0], [0]]).seats == [1, 1, 0, 0]
}

test "no households, no quotas and no places" {
  expect seat_queue([3], []).seats.is_empty()
  expect seat_queue([], [[]]).seats == [none]
  expect seat_queue([0, 1], [[0], [], [1, 0]]).seats == [none, none, 1]
}

type FewPlaces = Int where 0 <= it <= 2

fn quotas_of(qualifies: [Bool; 4]) -> List<Size> {
  quotas: List<Size> = [0, 1, 2, 3]
  quotas.filter(quota => qualifies[quota])
}

test "a household is seated just if it fits beside those seated ahead of it" (
  sizes: [FewPlaces; 4],
  households: List<[Bool; 4]>,
) {
  places = sizes.map(size => Size(size))
  eligible = households.map(quotas_of)
  seats = seat_queue(places, eligible).seats
  var admitted = List<List<Size>>()
  for household, wanted in eligible {
    fits = can_all_sit(places, admitted + [wanted])
    expect (seats[household] is not none) == fits
    if fits { admitted.push(wanted) }
  }
}

// The claims only say that some history explains the first seats. This takes the real one, by
// seating each of the queue's beginnings.
test "a household first sits in the first of its quotas that had room at its turn" (
  sizes: [FewPlaces; 4],
  households: List<[Bool; 4]>,
) {
  (places, eligible) = (sizes.map(size => Size(size)), households.map(quotas_of))
  for household, first in seat_queue(places, eligible).first_seats {
    before = seat_queue(places, eligible[..household]).seats
    after = seat_queue(places, eligible[..household + 1]).seats
    vacant =
      eligible[household].first_where(quota => before.count(seat => seat == quota) < places[quota])
    expect first == after[household]
    if vacant is not none or first is none { expect after == before + [vacant] }
  }
}

// Seats a household by trying every holder in the queue's order, as each release has.
fn seat_plainly(
  places: [Size],
  eligible: [List<Size>],
  edit seats: List<Seat>,
  edit searched: Set<Int>,
  household: Int,
) -> Bool {
  vacant =
    eligible[household].first_where(quota => seats.count(seat => seat == quota) < places[quota])
  if vacant is some(quota) {
    seats[household] = quota
    return true
  }

  for quota in eligible[household] {
    if searched.has(quota) { continue }
    searched.add(quota)
    for holder in 0..seats.size {
      if seats[holder] == quota
          and seat_plainly(places, eligible, edit seats, edit searched, holder) {
        seats[household] = quota
        return true
      }
    }
  }

  false
}

type SomePlaces = Int where 0 <= it <= 5

// The claims allow any moves that seat a household. But a departure seats everyone anew, so a
// release that chose other moves would shuffle the holders of the launches that were drawn before
// it.
test "the earliest holder that can make room is the one that's moved" (
  sizes: [SomePlaces; 4],
  households: [[Bool; 4]; 24],
) {
  (places, eligible) = (sizes.map(size => Size(size)), households.map(quotas_of))
  var seats = List<Seat>()
  for household in 0..eligible.size {
    var searched = Set<Int>()
    seats.push(none)
    _ = seat_plainly(places, eligible, edit seats, edit searched, household)
  }

  expect seat_queue(places, eligible).seats == seats
}
