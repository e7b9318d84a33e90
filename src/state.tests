// What the tests in state/ share. They break each rule in `State.rules` on purpose. The routes
// never do, so nothing else would notice if a rule were weakened.
import ./allocation { Outcome }
import ./application { Person, Reason }
import ./shares { Places }
import ./terms { Name, Quota }
import /test/support/made_up { nric_of }

// Returns the name of the rule that refuses this edit by `user`, if any does.
fn refusal(
  before: State,
  user: Str,
  make_edit: fn(edit State),
  now: Moment = Moment.epoch(),
) -> Text? {
  role = if user == "admin" { administrator_role } else { 0 }
  var after = copy before, tx = saved_state.fake_tx(user, now, role)
  make_edit(edit after)
  saved_state.run_rules(before, after, edit tx)
  tx.broken_rule.map(rule => "{rule.text()}")
}

// ## Launches

const closing = Moment.epoch() + 1h

// This is for a launch that has an hour for review.
const draw_time = closing + 1h

fn launch(draws_at: Moment? = none) -> Launch {
  quotas: List<Quota> = [Quota { name: "young", percent: 50 }, Quota { name: "near", percent: 50 }]
  flat_types: List<FlatType> = [
    FlatType { name: "4-room", flats: 2, quotas },
    FlatType { name: "5-room", flats: 1 },
  ]
  Launch { terms: Terms { name: "March", closes_at: closing, draws_at, flat_types } }
}

// It has the launch "march", in which nobody has applied.
fn open_state(draws_at: Moment? = none) -> State {
  var state = State {}
  state.launches.put("march", launch(draws_at))
  state
}

fn set_stage(edit state: State, stage: Stage) {
  saved = state.launches.get("march") else panic("it's been set up")
  state.launches.put("march", Launch { ..saved, stage })
}

// Ann has applied in "march", and has a result if there's an outcome.
fn state_at(stage: Stage, draws_at: Moment? = none, outcome: Outcome? = none) -> State {
  var state = open_state(draws_at)
  add_ann(edit state)
  set_stage(edit state, stage)
  if outcome is some(given) { place(edit state, "ann", outcome: given) }
  state
}

// ## Applications

// It lists Ann's person, whichever household sends it.
fn application_of(
  household: Str,
  name: Name = "Ann",
  rejection: Reason? = none,
) -> Private<Application> {
  form = Form {
    flat_type: "4-room",
    quotas: ["near"],
    people: [Person { name, nric: "S1234567D" }],
  }

  Private(household, Application { form, rejection })
}

fn add_ann(edit state: State) {
  state.applications.put(("march", "ann"), application_of("ann"))
}

fn remove_ann(edit state: State) { state.applications.remove(("march", "ann")) }

fn reject_ann(edit state: State) {
  state.applications.put(("march", "ann"), application_of("ann", rejection: "No."))
}

// That of the household whose id is this number. Each has a person of its own.
fn numbered_application(number: Int, rejection: Reason? = none) -> Private<Application> {
  person = Person { name: "Tan", nric: nric_of(number) }
  form = Form { flat_type: "4-room", people: [person] }
  Private("{number}", Application { form, rejection })
}

fn state_with_applicants(count: Int) -> State {
  var state = open_state()
  for number in 0..count {
    state.applications.put(("march", "{number}"), numbered_application(number))
  }

  state
}

// ## Results

fn place(
  edit state: State,
  household: Str,
  position: Size = 1,
  flat_type: Size = 0,
  outcome: Outcome = :general,
) {
  placing = Placing { flat_type, position, eligible: [], first_seat: none, outcome }
  state.placings.put(("march", household), Private(household, placing))
}

// The totals that count a 4-room queue of these outcomes. The default is for Ann alone, with a
// general place.
fn totals(outcomes: [Outcome] = [:general]) -> List<Tally> {
  filled: List<Size> = [0, 1].map(quota => outcomes.count(outcome => outcome == :reserved(quota)))
  four_room = Tally {
    applicants: outcomes.size,
    places: Places { reserved: [1, 1], general: 0 },
    filled,
    released: max(2 - filled.sum(), 0),
    general_filled: outcomes.count(outcome => outcome is :general),
    departed: outcomes.count(outcome => outcome is :left(_)),
  }

  places = Places { reserved: [], general: 1 }
  [four_room, Tally { applicants: 0, places, filled: [], released: 0, general_filled: 0 }]
}

// ## The indexes

test "a position has one household" {
  state = state_at(:drawing("a"), outcome: :general)
  taken = state.placings.get(("march", "ann")) else panic("Ann has a result")
  expect state.placings.has_conflict(("march", "bo"), taken)
  expect not state.placings.has_conflict(("may", "bo"), taken)
}

test "a waiting number counts those who wait in the same queue, up to that household" {
  var state = state_at(:drawn("a", totals()), outcome: :general)
  place(edit state, "bo", 2, outcome: :waiting(4))
  place(edit state, "cy", 3, outcome: :reserved(1))
  place(edit state, "di", 5, outcome: :waiting(9))
  place(edit state, "ed", 1, flat_type: 1, outcome: :waiting(1))
  fourth = Placing {
    flat_type: 0,
    position: 4,
    eligible: [],
    first_seat: none,
    outcome: :waiting(7),
  }

  for id in ["april", "march"] { state.placings.put((id, "flo"), Private("flo", fourth)) }
  expect state.renumbered("march", fourth) == Placing { ..fourth, outcome: :waiting(2) }
}
