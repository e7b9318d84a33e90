// Gives out one flat type's places: first the reserved ones, and then the general pool.
import ./seating { Seat }
import ./shares { Places }

// A household has just one of these, so it can't take two places. `waiting` has its number on the
// waiting list, from 1.
pub type Outcome = reserved(quota: Size) | general | waiting(number: Size)

// The first two lists are in the queue's order. `released` is the number of reserved places that
// passed to the general pool.
pub data Allocation { outcomes: List<Outcome>, first_seats: List<Seat>, released: Size }

pub fn allocate(places: Places, eligible: [List<Size>]) -> Allocation {
  seated = seating.seat_queue(places.reserved, eligible)
  released = Size(places.reserved.sum() - seated.seats.count(seat => seat is not none))
  outcomes = fill_general_pool(seated.seats, places.general + released)
  Allocation { outcomes, first_seats: seated.first_seats, released }
}

// Gives the pool to the first households that have no reserved place.
fn fill_general_pool(seats: [Seat], pool: Size) -> List<Outcome> {
  var outcomes = List<Outcome>(), unseated = 0
  for seat in seats {
    if seat is some(quota) {
      outcomes.push(:reserved(quota))
    } else {
      unseated += 1
      outcomes.push(if unseated <= pool { :general } else { :waiting(unseated - pool) })
    }
  }

  outcomes
}
