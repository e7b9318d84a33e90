// Works out a flat type's outcomes again after a household has left its queue.
import ./allocation { Allocation }
import ./draw { Placing }
import ./shares { Places }

// A household's id, and its result.
pub data Queued { household: Text, placing: Placing }

// One flat type's households, in the drawn order.
pub type Queue = List<Queued>

// `passed_over` is in the order of the offers. `staying` has the others as they were, and `given`
// is what they now get.
pub data Refill { passed_over: List<Text>, staying: Queue, given: Allocation }

// `queue` has the results from before the departure, without the household that left.
pub fn refill(places: Places, take queue: Queue, is_taken: pure fn(Str) -> Bool) -> Refill {
  claim result.staying == (old queue).filter(queued => not result.passed_over.has(queued.household))
  claim allocation.is_fair(
    places,
    result.staying.map(queued => queued.placing.eligible),
    result.given.first_seats,
    result.given.outcomes,
    result.given.released,
  )

  claim every household in result.passed_over {
    is_taken(household) and any queued in old queue {
      queued.household == household and queued.placing.outcome is :waiting(_)
    }
  }

  var passed_over = List<Text>()
  for at in order_of_offers(places, queue) {
    household = queue[at].household
    if not is_taken(household) { break }
    passed_over.push(household)
  }

  gone = Set.of(passed_over)
  queue.retain(queued => not gone.has(queued.household))
  given = allocation.allocate(places, queue.map(queued => queued.placing.eligible))
  Refill { passed_over, staying: queue, given }
}

// The waiting households' indexes, in the order that the draw would give them the spare flat if
// each were passed over. Asking the draw itself after each one would take hours in the largest
// launch.
//
// A spare reserved place goes to the first household without one that reshuffling can seat. If
// there's none, or that household leaves the general pool for it, the front of the list moves up.
fn order_of_offers(places: Places, queue: Queue) -> List<Size> {
  claim every at in result { at < queue.size and queue[at].placing.outcome is :waiting(_) }

  holders = queue.count(queued => queued.placing.outcome.is_place())
  if holders == places.reserved.sum() + places.general { return [] }

  has_room = quotas_with_room(places, queue)
  pool_makes_way =
    queue.any(queued => queued.placing.outcome is :general and can_sit(queued.placing, has_room))
  var for_quota = List<Size>(), for_pool = List<Size>()
  for at, Queued { placing, .. } in queue {
    if placing.outcome is not :waiting(_) { continue }
    if can_sit(placing, has_room) and not pool_makes_way {
      for_quota.push(at)
    } else {
      for_pool.push(at)
    }
  }

  for_quota + for_pool
}

fn can_sit(placing: Placing, has_room: [Bool]) -> Bool {
  placing.eligible.any(quota => has_room[quota])
}

// Whether each quota has a free place, or a holder who can move to another quota that has room.
fn quotas_with_room(places: Places, queue: Queue) -> List<Bool> {
  var free: List<Int> = places.reserved.map(count => Int(count)), seated = List<(Size, Size)>()
  for at, Queued { placing, .. } in queue {
    :reserved(quota) = placing.outcome else continue
    free[quota] -= 1
    seated.push((at, quota))
  }

  // A chain of moves visits each quota at most once, and each pass follows it one move further.
  var has_room = free.map(count => count > 0)
  for _ in 0..free.size {
    for (at, quota) in seated {
      if not has_room[quota] and can_sit(queue[at].placing, has_room) { has_room[quota] = true }
    }
  }

  has_room
}
