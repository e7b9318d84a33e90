// Takes a household out of its queue and refills the flat type, all in the caller's one change.
import error
import server/private_rows { Private }
import server/saved_state { Tx }
import ./allocation { Departure, Outcome }
import ./draw { Placing, Tally }
import ./refilling { Queue, Queued, Refill }
import ./seating { Seat }
import ./state { Change, Event, HouseholdKey, Launch, open_row, State }

// This opens the whole queue's rows, whoever the caller is, so it mustn't return any of them.
pub fn leave(edit state: State, tx: Tx, id: Str, household: Str, departure: Departure) {
  // What's refilled is the leaver's own queue, with its own places, and that's what is saved.
  claim before refilling.refill(places, queue, _) {
    any still_in_queue(_, given_id, flat_type) returned found {
      given_id == id
        and queue == found
        and (old state).placings.row((id, household)) is some(stored)
        and flat_type == open_row(stored).flat_type
        and (old state).launches.row(id)?.stage is some(:drawn(_, tallies))
        and tallies.get(flat_type)?.places == places
    }
  }

  claim before save_places(_, given_id, refilled) {
    given_id == id and any refilling.refill(_, _, _) returned found { refilled == found }
  }

  drawn = state.drawn_launch(id)
  if not state.applications.has((id, household)) { fail error.not_found() }

  // Every standing application has a result by now.
  stored = state.placings.get((id, household))
    else fail error.conflict("The application was rejected.", code: "rejected")
  leaver = open_row(stored)
  if leaver.outcome is :left(_) {
    fail error.conflict("The household has already left the queue.", code: "already_left")
  }

  save_departure(edit state, id, household, departure)
  tally = drawn.tallies[leaver.flat_type]
  refilled = refilling.refill(
    tally.places,
    still_in_queue(state, id, leaver.flat_type),
    other => state.is_saved_form_taken((id, other)),
  )

  for other in refilled.passed_over { save_departure(edit state, id, other, :passed_over) }
  save_places(edit state, id, refilled)
  save_changes(edit state, tx, id, leaver.flat_type, events_of(household, departure, refilled))

  var tallies = drawn.tallies
  tallies[leaver.flat_type] = Tally {
    ..draw.tally_of(tally.places, refilled.given),
    applicants: tally.applicants,
    departed: tally.departed + 1 + refilled.passed_over.size,
  }

  state.launches.put(id, Launch { ..state.launch(id), stage: :drawn(drawn.seed, tallies) })
}

fn still_in_queue(state: State, id: Str, flat_type: Size) -> Queue {
  claim every queued in result {
    state.placings.row((id, queued.household)) is some(stored)
      and open_row(stored) == queued.placing
      and queued.placing.flat_type == flat_type
      and queued.placing.outcome is not :left(_)
  }

  claim every (launch, household), stored in state.placings.contents() {
    if launch == id
        and open_row(stored).flat_type == flat_type
        and open_row(stored).outcome is not :left(_) {
      result.any(queued => queued.household == household)
    }
  }

  claim result.map(queued => queued.placing.position).is_sorted()

  // Reading the rows as they're stored and then sorting them is far faster than following an index.
  var queue = Queue()
  for row in state.placings.all().under(id) {
    invariant every (launch, household), stored in state.placings.contents() {
      if launch == id
          and open_row(stored).flat_type == flat_type
          and open_row(stored).outcome is not :left(_) {
        _rest.rows_left().has((launch, household))
          or queue.any(queued => queued.household == household)
      }
    }

    invariant every queued in queue {
      state.placings.row((id, queued.household)) is some(stored)
        and open_row(stored) == queued.placing
        and queued.placing.flat_type == flat_type
        and queued.placing.outcome is not :left(_)
    }

    placing = row.read(stored => copy open_row(stored))
    if placing.flat_type != flat_type or placing.outcome is :left(_) { continue }
    queue.push(Queued { household: row.key().1, placing })
  }

  queue.sort_by_int(queued => queued.placing.position)
  queue
}

fn save_departure(edit state: State, id: Str, household: Str, departure: Departure) {
  stored = state.placings.get((id, household)) else panic("a household in a queue has a result")
  left = Placing { ..open_row(stored), outcome: :left(departure) }
  state.placings.put((id, household), Private(household, left))
}

// Those who still wait aren't saved again, since their numbers are counted as they're read.
fn save_places(edit state: State, id: Str, refilled: Refill) {
  claim every key: HouseholdKey {
    state.placings.row(key) == (old state.placings).row(key) or any at, queued in refilled.staying {
      key == (id, queued.household)
        and state.placings.row(key) is some(stored)
        and refilled.given.outcomes.get(at) == open_row(stored).outcome
        and open_row(stored).position == queued.placing.position
    }
  }

  for at, Queued { household, placing: was } in refilled.staying {
    outcome = refilled.given.outcomes[at]
    if was.outcome is :waiting(_) and outcome is :waiting(_) { continue }
    now = with_place(was, outcome, refilled.given.first_seats[at])
    if now != was { state.placings.put((id, household), Private(household, now)) }
  }
}

// A household is told of its first seat, so that's kept only while it's true both of the draw and
// of the present results.
fn with_place(was: Placing, outcome: Outcome, first_seat: Seat) -> Placing {
  Placing {
    ..was,
    outcome,
    first_seat: if first_seat == was.first_seat { first_seat } else { none },
    has_moved_up: was.has_moved_up or was.outcome is :waiting(_),
  }
}

fn events_of(leaver: Str, departure: Departure, refilled: Refill) -> List<(Text, Event)> {
  var events: List<(Text, Event)> = [(leaver, :left(departure))]
  for household in refilled.passed_over { events.push((household, :left(:passed_over))) }
  for at, Queued { household, placing: was } in refilled.staying {
    if was.outcome is :waiting(_) and refilled.given.outcomes[at].is_place() {
      events.push((household, :placed))
    }
  }

  events
}

// They're numbered, so that they stay in order if the clock is set back.
fn save_changes(edit state: State, tx: Tx, id: Str, flat_type: Size, events: [(Text, Event)]) {
  earlier = state.changes.count_under(id)
  for at, (household, event) in events {
    by = if event is :left(:disqualified(_)) { some(name_of_caller(tx)) } else { none }
    change = Change { at: tx.now, flat_type, event, by }
    state.changes.insert((id, earlier + at), Private(household, change))
  }
}

fn name_of_caller(tx: Tx) -> Text {
  tx.members.get(tx.user_id)?.name else panic("whoever is signed in has an account")
}
