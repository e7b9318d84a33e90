import ../allocation { Outcome }
import ../shares { Places }

const declined = Outcome.left(:declined)
const passed_over = Outcome.left(:passed_over)

// Saves the 4-room results of the households "0", "1" and so on.
fn place_queue(edit state: State, outcomes: [Outcome], first_position: Size = 1) {
  for at, outcome in outcomes {
    place(edit state, "{at}", first_position + at, outcome: outcome)
  }
}

// ## Saving the results

test "an applicant's result is saved during the draw, and changes only with a departure" {
  rule = "an applicant's result is saved during the draw, and changes only with a departure"
  unplaced = state_at(:drawing("a"))
  placed = state_at(each(:drawing("a"), :drawn("a", totals())), outcome: :general)
  expect refusal(unplaced, "", state => place(edit state, "ann")) is none
  expect refusal(unplaced, "", state => place(edit state, "bo")) == rule
  expect refusal(state_at(:open), "ann", state => place(edit state, "ann")) == rule
  expect refusal(placed, "admin", state => place(edit state, "ann", 2)) == rule
  expect refusal(placed, "admin", state => state.placings.remove(("march", "ann"))) == rule
}

const fits_rule = "a result is for a standing application, and for what it asked for"

test "a rejected household's result can't take the place of a standing one's" {
  var drawing = state_at(:drawing("a"))
  drawing.applications.put(("march", "bo"), application_of("bo", rejection: "No."))
  expect refusal(drawing, "", state => place(edit state, "ann")) is none
  expect refusal(drawing, "", state => place(edit state, "bo")) == fits_rule
}

test "a result is for the flat type and a quota that its household asked for" {
  drawing = state_at(:drawing("a"))
  expect refusal(drawing, "", state => place(edit state, "ann", outcome: :reserved(1))) is none
  expect refusal(drawing, "", state => place(edit state, "ann", outcome: :reserved(each(0, 2))))
    == fits_rule
  expect refusal(drawing, "", state => place(edit state, "ann", flat_type: each(1, 2))) == fits_rule
}

// ## Publishing them, with their totals

test "a draw is published only when every household has its result" {
  unfinished = state_at(:drawing("a"))
  expect refusal(unfinished, "", state => set_stage(edit state, :drawn("a", totals())))
    == "a draw is published only when every household has its result"
}

const totals_rule = "the published totals are those of the saved results"

fn refusal_to_publish(drawing: State, tallies: List<Tally>) -> Text? {
  refusal(drawing, "", state => set_stage(edit state, :drawn("a", tallies)), closing)
}

test "the published totals are those of the saved results" {
  (drawing, right) = (state_at(:drawing("a"), outcome: :general), totals())
  expect refusal_to_publish(drawing, right) is none
  expect refusal_to_publish(drawing, each([], right[..1], right + right[1..])) == totals_rule
  for wrong in [
    Tally { ..right[0], applicants: 2 },
    Tally { ..right[0], places: Places { reserved: [2, 0], general: 0 } },
    Tally { ..right[0], filled: [0, 1] },
    Tally { ..right[0], released: 0 },
    Tally { ..right[0], departed: 1 },
    Tally { ..right[0], general_filled: 0 },
  ] {
    expect refusal_to_publish(drawing, [wrong, right[1]]) == totals_rule
  }
}

// Publishes a queue of 4-room results, with totals that count them correctly.
fn refusal_of_queue(outcomes: [Outcome], first_position: Size = 1) -> Text? {
  var drawing = open_state()
  set_stage(edit drawing, :drawing("a"))
  for at in 0..outcomes.size {
    drawing.applications.put(("march", "{at}"), application_of("{at}"))
  }

  place_queue(edit drawing, outcomes, first_position)
  refusal_to_publish(drawing, totals(outcomes))
}

test "no draw is published with a gap, an overfilled quota, or too many places or too few" {
  expect refusal_of_queue([:reserved(1), :general, :waiting(1)]) is none
  expect refusal_of_queue([:reserved(1), :general, :waiting(1)], first_position: 2) == totals_rule
  expect refusal_of_queue([:reserved(1), :reserved(1)]) == totals_rule
  expect refusal_of_queue([:reserved(1), :general, :general]) == totals_rule
  expect refusal_of_queue([:reserved(1), :waiting(1)]) == totals_rule
}

type FewQuotas = Int where 0 <= it <= 2
type Fate = reserved(FewQuotas) | general | waiting | left
type Shift = Int where -1 <= it <= 1

// The 4-room queue has two flats, one in each quota. Its last position may be out by one, and a
// 5-room result and another launch's lie on either side of it in the indexes.
test "the indexes count a queue as reading each of its results would" (
  fates: [Fate; 4],
  last: Shift,
) {
  outcomes = fates[..each(0..=4)].map(fate => match fate {
    :reserved(quota) => Outcome.reserved(quota)
    :general => :general
    :waiting => :waiting(1)
    :left => declined
  })

  var state = open_state()
  for at, outcome in outcomes {
    position = if at + 1 < outcomes.size or last == 0 {
      at + 1
    } else if last < 0 {
      0
    } else {
      at + 2
    }

    place(edit state, "{at}", position, outcome: outcome)
  }

  place(edit state, "ed", flat_type: 1)
  other = state.placings.get(("march", "ed")) else panic("it was just saved")
  state.placings.put(("april", "ed"), other)

  tally = totals(outcomes)[0]
  is_right = (last == 0 or outcomes.is_empty())
    and not outcomes.has(:reserved(2))
    and tally.filled.all(count => count <= 1)
    and outcomes.count(outcome => outcome.is_place()) == min(outcomes.size - tally.departed, 2)
  expect state.has_totals("march", 0, launch().terms.flat_types[0], tally) == is_right
}

// ## Changing them at a departure

fn publish_queue(edit state: State, outcomes: [Outcome]) {
  place_queue(edit state, outcomes)
  set_stage(edit state, :drawn("a", totals(outcomes)))
}

// The second of its five households has already left.
fn published_state() -> State {
  var state = state_with_applicants(5)
  publish_queue(edit state, [:general, declined, :general, :waiting(1), :waiting(2)])
  state
}

fn refusal_of_departure(
  user: Str,
  outcomes: [Outcome],
  before: State = published_state(),
) -> Text? {
  refusal(before, user, state => publish_queue(edit state, outcomes), closing)
}

test "only a household declines, and only an administrator disqualifies" {
  rule = "only a household declines, and only an administrator disqualifies"
  (departure, allowed) = each((declined, "0"), (:left(:disqualified("No.")), "admin"))
  user = each("0", "3", "admin", "")
  expect refusal_of_departure(user, [departure, declined, :general, :general, :waiting(2)])
    == if user == allowed { none } else { some(rule) }
}

test "a place is lost only by declining or disqualification" {
  loss = each(Outcome.waiting(1), passed_over)
  expect refusal_of_departure("0", [declined, declined, loss, :general, :general])
    == "a place is lost only by declining or disqualification"
}

test "a position is final, and so is leaving" {
  rule = "a position is final, and so is leaving"
  expect refusal_of_departure("0", [declined, :general, :general, passed_over, :waiting(2)]) == rule
  expect refusal_of_departure("0", [declined, passed_over, :general, :general, :waiting(2)]) == rule
  expect refusal(published_state(), "0", state => {
    publish_queue(edit state, [declined, declined, :general, :general, :waiting(2)])
    place(edit state, "4", 4)
    place(edit state, "3", 5, outcome: :waiting(1))
  }) == rule
}

test "a departure leaves no flat empty while a household waits, and gives none twice" {
  (fourth, fifth) = each((Outcome.waiting(1), Outcome.waiting(2)), (:general, :general))
  expect refusal_of_departure("0", [declined, declined, :general, fourth, fifth]) == totals_rule
}

test "nobody who is taken moves up" {
  var before = published_state()
  before.launches.put("may", launch())
  (household, person) = each(("3", 9), ("9", 3))
  before.applications.put(("may", household), numbered_application(person))
  expect refusal_of_departure("0", [declined, declined, :general, :general, :waiting(2)], before)
    == "nobody who is taken moves up"
  expect refusal_of_departure("0", [declined, declined, :general, passed_over, :general], before)
    is none
}

test "a listed change is never edited or removed" {
  rule = "a listed change is never edited or removed"
  change = Change { at: closing, flat_type: 0, event: :left(:declined) }
  var before = published_state()
  before.changes.put(("march", 0), Private("1", change))
  row = Private("2", change)
  expect refusal(before, "admin", state => state.changes.put(("march", 1), row)) is none
  expect refusal(before, "admin", state => state.changes.put(("march", 0), row)) == rule
  expect refusal(before, "admin", state => state.changes.remove(("march", 0))) == rule
}
