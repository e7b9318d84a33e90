// Seats a queue of households in overlapping quotas.
//
// Households and quotas are known by their indexes. `eligible[household]` lists the quotas that a
// household qualifies for, and `places[quota]` is how many a quota can seat.
//
// This is bipartite matching by augmenting paths. Households are taken in the queue's order, and
// one that's seated may later be moved to another quota, but never loses its seat.

// The quota that a household sits in, if any.
pub type Seat = Size?

// `first_seats` is where each household sat at its own turn, before any move.
pub data Seating { seats: List<Seat>, first_seats: List<Seat> }

pub fn seat_queue(places: [Size], eligible: [List<Size>]) -> Seating {
  var hall = Hall { seats: [], free: copy places, searched: List.filled(places.size, false) }
  var seated = List<Size>(), first_seats = List<Seat>()
  for household in 0..eligible.size {
    // What a failed search went through can never make room, so it stays marked as searched.
    dead_ends = copy hall.searched
    hall.seats.push(none)
    if hall.find_seat(eligible, seated, household) {
      hall.searched = dead_ends
      seated.push(household)
    }

    first_seats.push(hall.seats[household])
  }

  Seating { seats: hall.seats, first_seats }
}

// A seating in progress. `seats` covers the households whose turn has come, and the other two lists
// are by quota.
type Hall { seats: List<Seat>, free: List<Size>, searched: List<Bool> }

// Moves the household to a quota that hasn't been searched, shifting others only if it has to.
fn Hall.find_seat(edit self, eligible: [List<Size>], seated: [Size], household: Size) -> Bool {
  if eligible[household].first_where(quota => @free[quota] > 0) is some(vacant) {
    @move(household, vacant)
    return true
  }

  for quota in eligible[household] {
    if not @searched[quota] and @make_room(eligible, seated, quota) {
      @move(household, quota)
      return true
    }
  }

  false
}

// Frees a place in a full quota, by finding one of its households another seat.
fn Hall.make_room(edit self, eligible: [List<Size>], seated: [Size], quota: Size) -> Bool {
  @searched[quota] = true
  for household in seated {
    if @seats[household] == quota and @find_seat(eligible, seated, household) { return true }
  }

  false
}

fn Hall.move(edit self, household: Size, quota: Size) {
  if @seats[household] is some(left) { @free[left] += 1 }
  @free[quota] -= 1
  @seats[household] = quota
}
