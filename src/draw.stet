// A launch's draw. It depends only on the terms, the seed and the entries, so a draw that was cut
// short can be made again with the same result.
part proofs/draw

import sha256
import ./allocation { Allocation, Outcome }
import ./seating { Seat }
import ./shares { Places }
import ./terms { FlatType, Terms }

// All that the draw knows of an application. Flat types and quotas are indexes into the launch's
// terms, which never change. Their names would take a draw far more memory.
pub data Entry { household: Text, flat_type: Size, eligible: List<Size> }

// One household's result. Each flat type has its own queue, whose first `position` is 1.
// `has_moved_up` says that it was given a place from the waiting list.
pub data Placing {
  flat_type: Size,
  position: Size,
  eligible: List<Size>,
  first_seat: Seat,
  outcome: Outcome,
  has_moved_up: Bool = false,
}

// One flat type's totals. `filled` is by quota. `applicants` includes those who have since
// departed.
pub data Tally {
  applicants: Size,
  places: Places,
  filled: List<Size>,
  released: Size,
  general_filled: Size,
  departed: Size = 0,
}

pub fn Tally.general_pool(self) -> Int { @places.general + @released }

// `placings` has each household's id, and `tallies` is by flat type.
pub data Draw { placings: List<(Text, Placing)> = [], tallies: List<Tally> = [] }

pub fn draw_launch(offered: Terms, seed: Str, entries: [Entry]) -> Draw {
  claim result.tallies.size == offered.flat_types.size
  claim every (_, placing) in result.placings { placing.flat_type < offered.flat_types.size }
  claim every flat_type, kind in offered.flat_types {
    is_drawn_fairly(
      flat_type,
      kind,
      seed,
      entries,
      queue_in(result.placings, flat_type),
      result.tallies[flat_type],
    )
  }

  // No household is lost or placed twice, even across flat types, and none is made up.
  claim every household: Text {
    results_of(result.placings, household)
      == entries_of(entries, offered.flat_types.size, household)
  }

  // The published totals account for every flat.
  claim every flat_type, kind in offered.flat_types {
    result.tallies[flat_type].adds_up(kind.flats)
  }

  var drawn = Draw {}
  for flat_type, kind in offered.flat_types {
    invariant drawn.tallies.size == flat_type
    invariant every done in 0..flat_type {
      is_drawn_fairly(
        done,
        offered.flat_types[done],
        seed,
        entries,
        queue_in(drawn.placings, done),
        drawn.tallies[done],
      )
    }

    invariant every household: Text {
      results_of(drawn.placings, household) == entries_of(entries, flat_type, household)
    }

    (queue, tally) = draw_flat_type(flat_type, kind, seed, entries)
    proof joining_keeps_queues(drawn.placings, queue, flat_type)
    prove every household: Text {
      results_of(drawn.placings + queue, household) == entries_of(entries, flat_type + 1, household)
    } by {
      queue_has_its_entries(flat_type, entries, queue, household)
    }

    drawn.placings.append(queue)
    drawn.tallies.push(tally)
  }

  drawn
}

fn draw_flat_type(
  flat_type: Size,
  kind: FlatType,
  seed: Str,
  entries: [Entry],
) -> (List<(Text, Placing)>, Tally) {
  claim every (_, placing) in result.0 { placing.flat_type == flat_type }
  claim is_drawn_fairly(flat_type, kind, seed, entries, result.0, result.1)
  claim is_queue_of(flat_type, entries, result.0) and result.1.adds_up(kind.flats)

  queue = queue_for(flat_type, seed, entries)
  eligible = queue.map(entry => entry.eligible)
  places = shares.places_of(kind)
  given = allocation.allocate(places, eligible)
  placings = List.filled_by(queue.size, at => {
    placing = Placing {
      flat_type,
      position: at + 1,
      eligible: eligible[at],
      first_seat: given.first_seats[at],
      outcome: given.outcomes[at],
    }

    (queue[at].household, placing)
  })

  prove placings.map(((_, placing)) => placing.eligible) == eligible
  prove placings.map(((_, placing)) => placing.first_seat) == given.first_seats
  prove placings.map(((household, placing)) => (household, placing.eligible))
    == queue.map(entry => (entry.household, entry.eligible))
  proof permutation_map(
    queue,
    entries.filter(entry => entry.flat_type == flat_type),
    entry => (entry.household, entry.eligible),
  )
  tally = tally_of(places, given)
  proof totals_add_up(tally, eligible, given.first_seats, given.outcomes)
  (placings, tally)
}

// The order comes from a hash of the seed and the account's id. The seed isn't chosen until the
// launch has closed, so nothing that a household does can improve its position.
fn ticket(seed: Str, household: Str) -> [u8; 32] { sha256.sha256("{seed}:{household}") }

fn queue_for(flat_type: Size, seed: Str, entries: [Entry]) -> List<Entry> {
  claim is_permutation(result, entries.filter(entry => entry.flat_type == flat_type))
  claim is_in_ticket_order(seed, result.map(entry => entry.household))

  applicants = entries.filter(entry => entry.flat_type == flat_type)
  var tickets = applicants.map(entry => (ticket(seed, entry.household), entry))
  tickets.sort_by(((drawn, _)) => drawn)
  prove every (drawn, entry) in tickets { drawn == ticket(seed, entry.household) }
  tickets.map(((_, entry)) => entry)
}

pub fn tally_of(places: Places, given: Allocation) -> Tally {
  claim result.counts(given.outcomes)
    and result.places == places
    and result.released == given.released

  Tally {
    applicants: given.outcomes.size,
    places,
    filled: List.filled_by(
      places.reserved.size,
      quota => given.outcomes.count(outcome => outcome == :reserved(quota)),
    ),
    released: given.released,
    general_filled: given.outcomes.count(outcome => outcome is :general),
  }
}

// ## What a draw promises

spec fn queue_in(placings: [(Text, Placing)], flat_type: Int) -> [(Text, Placing)] {
  placings.filter(((_, placing)) => placing.flat_type == flat_type)
}

// All that's promised of one flat type's placings, which are in the queue's order, and its totals.
spec fn is_drawn_fairly(
  flat_type: Int,
  kind: FlatType,
  seed: Str,
  entries: [Entry],
  queue: [(Text, Placing)],
  tally: Tally,
) -> Bool {
  opaque
  outcomes = queue.map(((_, placing)) => placing.outcome)
  is_queue_of(flat_type, entries, queue)
    and is_in_ticket_order(seed, queue.map(((household, _)) => household))
    and tally.places.are_rounded_from(kind)
    and allocation.is_fair(
      tally.places,
      queue.map(((_, placing)) => placing.eligible),
      queue.map(((_, placing)) => placing.first_seat),
      outcomes,
      tally.released,
    )
    and tally.counts(outcomes)
}

// The queue has each of the flat type's entries once, with the quotas that it declared, and its
// positions run 1, 2, 3.
spec fn is_queue_of(flat_type: Int, entries: [Entry], queue: [(Text, Placing)]) -> Bool {
  applicants = entries.filter(entry => entry.flat_type == flat_type)
  is_permutation(
    queue.map(((household, placing)) => (household, placing.eligible)),
    applicants.map(entry => (entry.household, entry.eligible)),
  ) and every at, (_, placing) in queue { placing.position == at + 1 }
}

spec fn is_in_ticket_order(seed: Str, households: [Text]) -> Bool {
  every later, household in households {
    every earlier in 0..later { ticket(seed, households[earlier]) <= ticket(seed, household) }
  }
}

spec fn Tally.counts(self, outcomes: [Outcome]) -> Bool {
  @applicants == outcomes.size
    and @filled.size == @places.reserved.size
    and (every quota, filled in @filled {
      filled == outcomes.count(outcome => outcome is :reserved(at) and at == quota)
    })
    and @general_filled == outcomes.count(outcome => outcome is :general)
}

// Each reserved place is filled or released, and the general pool is full if anyone waits.
spec fn Tally.adds_up(self, flats: Int) -> Bool {
  @places.reserved.sum() + @places.general == flats
    and @filled.size == @places.reserved.size
    and (every quota, filled in @filled { filled <= @places.reserved[quota] })
    and @filled.sum() + @released == @places.reserved.sum()
    and @general_filled == min(@applicants - @filled.sum(), @places.general + @released)
}

spec fn results_of(placings: [(Text, Placing)], household: Str) -> Int {
  placings.count(((owner, _)) => owner == household)
}

spec fn entries_of(entries: [Entry], flat_types: Int, household: Str) -> Int {
  entries.count(entry => entry.household == household and entry.flat_type < flat_types)
}
