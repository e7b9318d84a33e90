import ./allocation { Outcome }

// A household's id is its index in `wishes`, which is also its place in the queue.
fn drawn_queue(places: Places, wishes: [List<Size>]) -> Queue {
  outcomes = allocation.allocate(places, wishes).outcomes
  List.filled_by(wishes.size, at => {
    placing = Placing {
      flat_type: 0,
      position: at + 1,
      eligible: wishes[at],
      first_seat: none,
      outcome: outcomes[at],
    }

    Queued { household: "{at}", placing }
  })
}

// The rule at its plainest: draw again, and if that places a waiting household that's taken, pass
// it over and go on without it.
fn slow_refill(places: Places, queue: Queue, taken: [Text]) -> Refill {
  var staying = copy queue, passed_over = List<Text>()
  loop {
    given = allocation.allocate(places, staying.map(queued => queued.placing.eligible))
    moving_up = List.filled_by(staying.size, at => at).filter(at => {
      staying[at].placing.outcome is :waiting(_) and given.outcomes[at] is not :waiting(_)
    })

    expect moving_up.size <= 1
    blocked = moving_up.first_where(at => taken.has(staying[at].household))
      else return Refill { passed_over, staying, given }
    passed_over.push(staying.remove(blocked).household)
  }
}

// Has the household at this index leave, and returns those who are passed over.
fn leave(places: Places, edit queue: Queue, leaver: Int, taken: [Text]) -> List<Text> {
  _ = queue.remove(leaver)
  refilled = refill(places, queue, household => taken.has(household))
  expect refilled == slow_refill(places, queue, taken)

  holders = queue.filter(queued => queued.placing.outcome is not :waiting(_))
  queue = refilled.staying
  for at, outcome in refilled.given.outcomes { queue[at].placing.outcome = outcome }
  for holder in holders {
    expect queue.any(
      now => now.household == holder.household and now.placing.outcome is not :waiting(_)
    )
  }

  refilled.passed_over
}

test "a reserved place is offered to those who qualify, and then to the front of the list" {
  places = Places { reserved: [1], general: 0 }
  var queue = drawn_queue(places, [[0], [], [0], [], [0]])
  expect leave(places, edit queue, 0, ["1", "2", "4"]) == ["2", "4", "1"]
  expect queue.map(queued => queued.placing.outcome) == [Outcome.general]
}

test "a chain of moves through sixteen quotas makes room, whichever way it runs" {
  is_reversed = each(false, true)
  places = Places { reserved: List.filled(16, Size(1)), general: 0 }
  var links: List<List<Size>> = List.filled_by(15, at => [at, at + 1])
  if is_reversed { links.reverse() }
  var queue = drawn_queue(places, [[Size(15)]] + links + [[], [Size(0)]])
  expect leave(places, edit queue, 0, ["16", "17"]) == ["17", "16"]
}

fn quotas_in(bits: Int) -> List<Size> {
  all: List<Size> = [0, 1, 2, 3]
  all.filter(quota => ((bits >> quota) & 1) == 1)
}

test "every departure from a queue of five is refilled as the slow model says" {
  set_time_limit(120s)
  places = Places { reserved: [1, 1], general: each(0, 1) }
  ids: List<Text> = ["0", "1", "2", "3", "4"]
  for wishes in 0..1_024 {
    drawn = drawn_queue(places, [0, 2, 4, 6, 8].map(shift => quotas_in((wishes >> shift) & 3)))
    for leaver in 0..5 {
      for taken in [ids[..0], ids[..3], ids[3..], ids[..]] {
        var queue = copy drawn
        _ = leave(places, edit queue, leaver, taken)
      }
    }
  }
}

type FewPlaces = Int where 0 <= it <= 2
type QuotaBits = Int where 0 <= it < 16
type Index = Int where 0 <= it < 14

test "so is a run of departures, and no holder loses its place" (
  sizes: [FewPlaces; 5],
  wishes: [(QuotaBits, QuotaBits); 14],
  departures: List<(Index, [Bool; 14])>,
) {
  places = Places { reserved: sizes[..4].map(size => Size(size)), general: sizes[4] }
  var queue =
    drawn_queue(places, wishes.map(((some_bits, others)) => quotas_in(some_bits & others)))
  for (leaver, is_taken) in departures {
    if queue.is_empty() { return }
    taken = List.filled_by(14, at => at).filter(at => is_taken[at]).map(at => "{at}")
    _ = leave(places, edit queue, leaver % queue.size, taken)
  }
}
