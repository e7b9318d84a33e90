// Gives out one flat type's places: first the reserved ones, and then the general pool.
import ./application { Reason }
import ./seating { Seat }
import ./shares { Places }

// A household has just one of these, so it can't take two places. `waiting` has its number on the
// waiting list, from 1. No allocation gives `left`, which comes after the results.
pub type Outcome = reserved(quota: Size) | general | waiting(number: Size) | left(Departure)
pub type Departure = declined | disqualified(reason: Reason) | passed_over

pub fn Outcome.is_place(self) -> Bool { self is :reserved(_) | :general }

// The first two lists are in the queue's order. `released` is the number of reserved places that
// passed to the general pool.
pub data Allocation { outcomes: List<Outcome>, first_seats: List<Seat>, released: Size }

spec fn seat_of(outcome: Outcome) -> Seat {
  if outcome is :reserved(quota) { quota } else { none }
}

spec fn seats_of(outcomes: [Outcome]) -> [Seat] { outcomes.map(outcome => seat_of(outcome)) }
spec fn placed(outcomes: [Outcome]) -> Int { outcomes.count(outcome => outcome is not :waiting(_)) }

spec fn waiting(outcomes: [Outcome]) -> Int { outcomes.count(outcome => outcome is :waiting(_)) }

// The waiting list's numbers run 1, 2, 3 in the queue's order, without a gap.
spec fn is_numbered(outcomes: [Outcome]) -> Bool {
  every at, outcome in outcomes {
    if outcome is :waiting(number) { number == waiting(outcomes[..at]) + 1 }
  }
}

// Whoever is behind a waiting household has no general place, and waits behind it.
spec fn is_in_turn(outcomes: [Outcome]) -> Bool {
  every later, outcome in outcomes {
    every earlier in 0..later {
      if outcomes[earlier] is :waiting(ahead) {
        outcome is :reserved(_) or (outcome is :waiting(behind) and ahead < behind)
      }
    }
  }
}

// All that's promised of a queue's outcomes.
pub spec fn is_fair(
  places: Places,
  eligible: [List<Size>],
  first_seats: [Seat],
  outcomes: [Outcome],
  released: Int,
) -> Bool {
  seats = seats_of(outcomes)
  outcomes.size == eligible.size
    and first_seats.size == eligible.size
    and (every outcome in outcomes { outcome is not :left(_) })
    and seating.is_allowed(places.reserved, eligible, seats)
    and seating.is_always_fullest(places.reserved, eligible, seats)
    and seating.took_turns(places.reserved, eligible, first_seats, seats)
    and seating.refuses_fairly(places.reserved, eligible, seats)
    // Just the empty reserved places are released, and no reshuffling could fill one of them.
    and released == places.reserved.sum() - seating.taken(seats)
    and seating.seats_at_most(
      places.reserved,
      eligible,
      eligible.size,
      places.reserved.sum() - released,
    )
    // No flat is given twice, and none is left over while a household waits.
    and placed(outcomes) == min(eligible.size, places.reserved.sum() + places.general)
    and is_in_turn(outcomes)
    and is_numbered(outcomes)
}

pub fn allocate(places: Places, eligible: [List<Size>]) -> Allocation {
  claim is_fair(places, eligible, result.first_seats, result.outcomes, result.released)

  seated = seating.seat_queue(places.reserved, eligible)
  released = Size(places.reserved.sum() - seated.seats.count(seat => seat is not none))
  outcomes = fill_general_pool(seated.seats, places.general + released)
  Allocation { outcomes, first_seats: seated.first_seats, released }
}

// Gives the pool to the first households that have no reserved place.
fn fill_general_pool(seats: [Seat], pool: Size) -> List<Outcome> {
  claim seats_of(result) == seats and is_in_turn(result) and is_numbered(result)
  claim every outcome in result { outcome is not :left(_) }
  claim placed(result) == min(seats.size, seating.taken(seats) + pool)

  var outcomes = List<Outcome>(), unseated = 0
  for at, seat in seats {
    invariant unseated == at - seating.taken(seats[..at])
    invariant placed(outcomes) == at - max(unseated - pool, 0)
    invariant every outcome in outcomes {
      if outcome is :waiting(number) { 1 <= number <= unseated - pool }
    }

    if seat is some(quota) {
      outcomes.push(:reserved(quota))
    } else {
      unseated += 1
      outcomes.push(if unseated <= pool { :general } else { :waiting(unseated - pool) })
    }
  }

  outcomes
}
