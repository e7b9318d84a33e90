// These tests break each rule in `State.rules` on purpose. The routes never do, so nothing else
// would notice if a rule were weakened.
import ./allocation { Outcome }
import ./application { Form, Person, Reason }
import ./nric
import ./shares { Places }
import ./terms { FlatType, Name, Quota }

const closing = Moment.epoch() + 1h

fn launch() -> Launch {
  quotas: List<Quota> = [Quota { name: "young", percent: 50 }, Quota { name: "near", percent: 50 }]
  flat_types: List<FlatType> = [
    FlatType { name: "4-room", flats: 2, quotas },
    FlatType { name: "5-room", flats: 1 },
  ]
  Launch { terms: Terms { name: "March", closes_at: closing, flat_types } }
}

fn open_state() -> State {
  var state = State {}
  state.launches.put("march", launch())
  state
}

// Returns the name of the rule that refuses this edit by `user`, if any does.
fn refusal(
  before: State,
  user: Str,
  make_edit: fn(edit State),
  now: Moment = Moment.epoch(),
) -> Text? {
  role = if user == "admin" { administrator_role } else { 0 }
  var after = copy before, tx = saved_state.fake_tx(user, now, role)
  make_edit(edit after)
  saved_state.run_rules(before, after, edit tx)
  tx.broken_rule.map(rule => "{rule.text()}")
}

test "only an administrator adds or removes a launch" {
  rule = "only an administrator adds or removes a launch"
  expect refusal(State {}, "admin", state => state.launches.put("may", launch())) is none
  expect refusal(State {}, "ann", state => state.launches.put("may", launch())) == rule
  expect refusal(open_state(), "ann", state => state.launches.remove("march")) == rule
}

test "a launch's terms never change" {
  var later = launch()
  later.terms.closes_at += 1h
  expect refusal(open_state(), "admin", state => state.launches.put("march", later))
    == "a launch's terms never change"
}

fn application_of(
  household: Str,
  name: Name = "Ann",
  rejection: Reason? = none,
) -> Private<Application> {
  form = Form {
    flat_type: "4-room",
    quotas: ["near"],
    people: [Person { name, nric: "S1234567D" }],
  }

  Private(household, Application { form, rejection })
}

fn add_ann(edit state: State) {
  state.applications.put(("march", "ann"), application_of("ann"))
}

fn remove_ann(edit state: State) { state.applications.remove(("march", "ann")) }

fn applied_state() -> State {
  var state = open_state()
  add_ann(edit state)
  state
}

test "applications change only until closing, or by review until the draw" {
  rule = "applications change only until closing, or by review until the draw"
  expect refusal(open_state(), "ann", add_ann, closing - 1ms) is none
  expect refusal(open_state(), "ann", add_ann, closing) == rule
  expect refusal(applied_state(), "ann", remove_ann, closing) == rule
  expect refusal(State {}, "ann", add_ann) == rule
}

test "an application is only changed by its household, or reviewed" {
  rule = "an application is only changed by its household, or reviewed"
  stranger = each("bo", "admin", "")
  expect refusal(applied_state(), "ann", remove_ann) is none
  expect refusal(applied_state(), stranger, remove_ann) == rule
  expect refusal(open_state(), stranger, add_ann) == rule
  expect refusal(
    open_state(),
    "ann",
    state => state.applications.put(("march", "ann"), application_of("bo")),
  ) == rule
}

test "an administrator may reject an application, but not rewrite it" {
  key: HouseholdKey = ("march", "ann")
  rejected = application_of("ann", rejection: "No.")
  rewritten = application_of("ann", "Anne", "No.")
  expect refusal(applied_state(), "admin", state => state.applications.put(key, rejected)) is none
  expect refusal(applied_state(), "bo", state => state.applications.put(key, rejected)) is not none
  expect refusal(applied_state(), "admin", state => state.applications.put(key, rewritten))
    is not none
}

test "an administrator doesn't apply, but may withdraw what an earlier release accepted" {
  rule = "an administrator doesn't apply"
  key: HouseholdKey = ("march", "admin")
  var before = open_state()
  row = application_of("admin")
  expect refusal(before, "admin", state => state.applications.put(key, row)) == rule
  before.applications.put(key, application_of("admin", "Anne", each(none, some("No."))))
  expect refusal(before, "admin", state => state.applications.put(key, row)) == rule
  expect refusal(before, "admin", state => state.applications.remove(key)) is none
}

test "a standing application asks only for what its launch offers" {
  (flat_type, quota) = each(("6-room", "near"), ("5-room", "near"), ("4-room", "seniors"))
  form = Form { flat_type, quotas: [quota], people: [Person { name: "Ann", nric: "S1234567D" }] }
  row = Private("ann", Application { form })
  expect refusal(open_state(), "ann", state => state.applications.put(("march", "ann"), row))
    == "a standing application asks only for what its launch offers"
}

// That of the household whose id is this number. Each has a person of its own.
fn numbered_application(number: Int, rejection: Reason? = none) -> Private<Application> {
  digits = "T{number.zero_pad(7)}"
  letter = nric.check_letter(digits) else panic("it has seven digits")
  person = Person { name: "Tan", nric: "{digits}{Char(letter)}" }
  form = Form { flat_type: "4-room", people: [person] }
  Private("{number}", Application { form, rejection })
}

fn state_with_applicants(count: Int) -> State {
  var state = open_state()
  for number in 0..count {
    state.applications.put(("march", "{number}"), numbered_application(number))
  }

  state
}

test "a launch has at most 100,000 standing applications" {
  set_time_limit(120s)
  var crowded = state_with_applicants(99_999)
  expect refusal(crowded, "ann", add_ann) is none
  crowded.applications.put(("march", "99999"), numbered_application(99_999))
  expect refusal(crowded, "ann", add_ann) == "The launch can't take more applications."
  reject_ann(edit crowded)
  expect refusal(crowded, "admin", add_ann) == "The launch can't take more applications."
}

test "rejecting an application in a full launch makes room for another" {
  set_time_limit(120s)
  var crowded = state_with_applicants(100_000)
  crowded.applications.put(("march", "0"), numbered_application(0, "Made up."))
  expect refusal(crowded, "ann", add_ann) is none
}

type Applicant = Int where 0 <= it < 4
type Action = apply | withdraw | reject
type Month = march | may

test "a change is over the limit just if that launch would then draw too many households" (
  steps: List<(Month, Applicant, Action)>,
) {
  limit = each(1, 2)
  var state = State {}, to_draw = Set<(Text, Int)>()
  for (month, who, action) in steps {
    key: HouseholdKey = (month.name, "{who}")
    var after = copy state
    match action {
      :apply => after.applications.put(key, numbered_application(who))
      :withdraw => after.applications.remove(key)
      :reject => after.applications.put(key, numbered_application(who, "No."))
    }

    others = to_draw.count(((id, other)) => id == month.name and other != who)
    has_room = action is not :apply or others < limit
    expect is_within_limit(state, after, limit) == has_room
    if not has_room { continue }
    state = after
    if action is :apply { to_draw.add((key.0, who)) } else { to_draw.swap_remove((key.0, who)) }
  }
}

test "a launch with standing applications isn't removed" {
  expect refusal(open_state(), "admin", state => state.launches.remove("march")) is none
  expect refusal(applied_state(), "admin", state => state.launches.remove("march"))
    == "a launch with standing applications isn't removed"
}

test "a rejected application doesn't keep its launch, and only then may a job delete it" {
  var before = applied_state()
  reject_ann(edit before)
  expect refusal(before, "admin", state => state.launches.remove("march")) is none
  expect refusal(before, "", remove_ann) is not none

  before.launches.remove("march")
  expect refusal(before, "", remove_ann) is none
  expect refusal(before, "ann", add_ann) is not none
  add_ann(edit before)
  expect refusal(before, "", remove_ann) is not none
}

fn set_stage(edit state: State, stage: Stage) {
  state.launches.put("march", Launch { ..launch(), stage })
}

fn place(
  edit state: State,
  household: Str,
  position: Size = 1,
  flat_type: Size = 0,
  outcome: Outcome = :general,
) {
  placing = Placing { flat_type, position, eligible: [], first_seat: none, outcome }
  state.placings.put(("march", household), Private(household, placing))
}

fn state_at(stage: Stage, is_placed: Bool) -> State {
  var state = applied_state()
  set_stage(edit state, stage)
  if is_placed { place(edit state, "ann") }
  state
}

// The totals when Ann alone has applied, and has a general place.
fn totals() -> List<Tally> {
  (four, five) = (Places { reserved: [1, 1], general: 0 }, Places { reserved: [], general: 1 })
  [
    Tally { applicants: 1, places: four, filled: [0, 0], released: 2, general_filled: 1 },
    Tally { applicants: 0, places: five, filled: [], released: 0, general_filled: 0 },
  ]
}

fn may_move(was: Stage, next: Stage, now: Moment = closing) -> Bool {
  refusal(state_at(was, is_placed: true), "", state => set_stage(edit state, next), now) is none
}

test "a launch is drawn once, after closing" {
  expect may_move(:open, :drawing("a")) and may_move(:drawing("a"), :drawn("a", totals()))
  expect not may_move(:open, :drawing("a"), closing - 1ms)
  expect not may_move(:open, :drawn("a", totals()))
  expect not may_move(:drawing("a"), each(:open, :drawing("b"), :drawn("b", totals())))
  expect not may_move(:drawn("a", totals()), each(:open, :drawing("a"), :drawn("b", totals())))
}

const draw_time = closing + 1h

fn set_reviewed_stage(edit state: State, stage: Stage) {
  state.launches.put("march", Launch {
    terms: Terms { ..launch().terms, draws_at: draw_time },
    stage,
  })
}

// Ann has applied in a launch that has an hour for review.
fn reviewed_state(stage: Stage) -> State {
  var state = applied_state()
  set_reviewed_stage(edit state, stage)
  state
}

fn may_move_reviewed(was: Stage, next: Stage, now: Moment) -> Bool {
  refusal(reviewed_state(was), "", state => set_reviewed_stage(edit state, next), now) is none
}

test "a time for review doesn't begin or end early, and isn't undone or begun again" {
  expect may_move_reviewed(:open, :closed, closing)
  expect not may_move_reviewed(:open, :closed, closing - 1ms)
  expect not may_move_reviewed(:closed, :open, closing - 1ms)
  expect not may_move_reviewed(:drawing("a"), :closed, closing)

  undrawn: Stage = each(:open, :closed)
  expect may_move_reviewed(undrawn, :drawing("a"), draw_time)
  expect not may_move_reviewed(undrawn, :drawing("a"), draw_time - 1ms)
}

test "a launch is removed only until its draw" {
  (stage, now) = (each(Stage.open, :closed, :drawing("a")), each(draw_time - 1ms, draw_time))
  var before = reviewed_state(stage)
  reject_ann(edit before)
  may_remove = refusal(before, "admin", state => state.launches.remove("march"), now) is none
  expect may_remove == (stage is not :drawing(_) and now < draw_time)
}

fn reject_ann(edit state: State) {
  state.applications.put(("march", "ann"), application_of("ann", rejection: "No."))
}

test "after closing, an application is only reviewed, and only until the draw" {
  rule = "applications change only until closing, or by review until the draw"
  var closed = reviewed_state(:closed)
  expect refusal(closed, "admin", reject_ann, draw_time - 1ms) is none
  expect refusal(closed, "admin", reject_ann, draw_time) == rule
  expect refusal(reviewed_state(each(:open, :drawing("a"))), "admin", reject_ann, closing) == rule

  now = each(closing - 1ms, closing)
  expect refusal(closed, "ann", remove_ann, now) == rule
  expect refusal(closed, "ann", reject_ann, now) == rule
  reject_ann(edit closed)
  expect refusal(closed, "ann", add_ann, now) == rule
}

fn rejected_state(stage: Stage) -> State {
  var state = reviewed_state(stage)
  reject_ann(edit state)
  state
}

test "a rejection is taken back only until the draw, and never once there's a seed" {
  rule = "applications change only until closing, or by review until the draw"
  expect refusal(rejected_state(:open), "admin", add_ann, closing - 1ms) is none
  expect refusal(rejected_state(:open), "admin", add_ann, closing) == rule
  expect refusal(rejected_state(:closed), "admin", add_ann, draw_time) == rule

  now = each(closing - 1ms, closing, draw_time - 1ms)
  seeded: Stage = each(:drawing("a"), :drawn("a", totals()))
  expect refusal(rejected_state(:closed), "admin", add_ann, now) is none
  expect refusal(rejected_state(seeded), "admin", add_ann, now) == rule
}

test "only an administrator takes back a rejection, and can't rewrite the application" {
  rule = "an application is only changed by its household, or reviewed"
  before = rejected_state(:open)
  expect refusal(before, each("bo", ""), add_ann) == rule
  for row in [application_of("ann", "Anne"), application_of("bo")] {
    expect refusal(before, "admin", state => state.applications.put(("march", "ann"), row)) == rule
  }
}

test "an administrator doesn't take back the rejection of their own application" {
  key: HouseholdKey = ("march", "admin")
  var before = open_state()
  before.applications.put(key, application_of("admin"))
  rejected = application_of("admin", rejection: "No.")
  expect refusal(before, "admin", state => state.applications.put(key, rejected)) is none
  before.applications.put(key, rejected)
  expect refusal(before, "admin", state => state.applications.put(key, application_of("admin")))
    == "an administrator doesn't apply"
}

test "a rejection isn't taken back while its account or one of its people is taken" {
  var before = rejected_state(:open)
  before.launches.put("may", launch())
  (id, household, row) = each(
    ("march", "bo", application_of("bo")),
    ("may", "bo", application_of("bo")),
    ("may", "ann", numbered_application(1)),
  )
  before.applications.put((id, household), row)
  expect refusal(before, "admin", add_ann) == taken_rule
}

test "a draw is published only when every household has its result" {
  unfinished = state_at(:drawing("a"), is_placed: false)
  expect refusal(unfinished, "", state => set_stage(edit state, :drawn("a", totals())))
    == "a draw is published only when every household has its result"
}

test "an applicant's result is saved during the draw, and changes only with a departure" {
  rule = "an applicant's result is saved during the draw, and changes only with a departure"
  unplaced = state_at(:drawing("a"), is_placed: false)
  placed = state_at(each(:drawing("a"), :drawn("a", totals())), is_placed: true)
  expect refusal(unplaced, "", state => place(edit state, "ann")) is none
  expect refusal(unplaced, "", state => place(edit state, "bo")) == rule
  expect refusal(applied_state(), "ann", state => place(edit state, "ann")) == rule
  expect refusal(placed, "admin", state => place(edit state, "ann", 2)) == rule
  expect refusal(placed, "admin", state => state.placings.remove(("march", "ann"))) == rule
}

const fits_rule = "a result is for a standing application, and for what it asked for"

test "a rejected household's result can't take the place of a standing one's" {
  var drawing = state_at(:drawing("a"), is_placed: false)
  drawing.applications.put(("march", "bo"), application_of("bo", rejection: "No."))
  expect refusal(drawing, "", state => place(edit state, "ann")) is none
  expect refusal(drawing, "", state => place(edit state, "bo")) == fits_rule
}

test "a result is for the flat type and a quota that its household asked for" {
  drawing = state_at(:drawing("a"), is_placed: false)
  expect refusal(drawing, "", state => place(edit state, "ann", outcome: :reserved(1))) is none
  expect refusal(drawing, "", state => place(edit state, "ann", outcome: :reserved(each(0, 2))))
    == fits_rule
  expect refusal(drawing, "", state => place(edit state, "ann", flat_type: each(1, 2))) == fits_rule
}

// The refusal of an application in a second launch.
fn refusal_in_may(march: State, row: Private<Application>) -> Text? {
  var before = copy march
  before.launches.put("may", launch())
  refusal(before, row.owner, state => state.applications.put(("may", row.owner), row))
}

const taken_rule = "no application is sent for an account or a person that's taken"

test "a standing application takes its account and its people, and a rejected one doesn't" {
  bos = application_of("bo")
  var before = applied_state()
  expect refusal(before, "bo", state => state.applications.put(("march", "bo"), bos)) == taken_rule
  expect refusal_in_may(before, bos) == taken_rule
  expect refusal_in_may(before, application_of("bo", rejection: "No.")) is none
  expect refusal_in_may(before, numbered_application(1)) is none
  reject_ann(edit before)
  expect refusal_in_may(before, application_of(each("ann", "bo"))) is none

  before.applications.put(("march", "1"), application_of("1"))
  expect refusal_in_may(before, numbered_application(1)) == taken_rule
}

test "a result frees a household only if it waits or has left, and only once it's published" {
  outcome: Outcome = each(
    :reserved(1),
    :general,
    :waiting(1),
    :left(:declined),
    :left(:disqualified("No.")),
    :left(:passed_over),
  )
  stage: Stage = each(:drawing("a"), :drawn("a", totals()))
  var before = state_at(stage, is_placed: false)
  place(edit before, "ann", outcome: outcome)
  is_free = outcome is (:waiting(_) | :left(_)) and stage is :drawn(_, _)
  expected = if is_free { none } else { some(taken_rule) }
  expect refusal_in_may(before, application_of("ann")) == expected
  expect refusal_in_may(before, application_of("bo"))
    == if is_free and outcome is :waiting(_) { some(waiting_rule) } else { expected }
}

const waiting_rule = "no other account lists the people of a household that waits"

test "no other account lists the people of a household that waits" {
  var before = state_at(:drawn("a", totals()), is_placed: false)
  place(edit before, "ann", outcome: :waiting(1))
  before.launches.put("may", launch())
  (key, standing): (HouseholdKey, Private<Application>) = (("may", "bo"), application_of("bo"))
  rejected = application_of("bo", rejection: "No.")
  before.applications.put(key, rejected)
  expect refusal(before, each("bo", "admin"), state => state.applications.put(key, standing))
    == waiting_rule

  // One that an earlier release saved can still be rejected or withdrawn.
  before.applications.put(key, standing)
  expect refusal(before, "admin", state => state.applications.put(key, rejected)) is none
  expect refusal(before, "bo", state => state.applications.remove(key)) is none
}

test "two accounts that already wait with one person can't cost each other a turn" {
  var before = state_at(:drawn("a", totals()), is_placed: false)
  before.applications.put(("march", "bo"), application_of("bo"))
  for at, household in ["ann", "bo"] {
    place(edit before, household, at + 1, outcome: :waiting(at + 1))
  }

  expect refusal_in_may(before, application_of(each("ann", "bo"))) == waiting_rule
}

test "a position has one household" {
  state = state_at(:drawing("a"), is_placed: true)
  taken = state.placings.get(("march", "ann")) else panic("Ann has a result")
  expect state.placings.has_conflict(("march", "bo"), taken)
  expect not state.placings.has_conflict(("may", "bo"), taken)
}

const totals_rule = "the published totals are those of the saved results"

fn refusal_to_publish(drawing: State, tallies: List<Tally>) -> Text? {
  refusal(drawing, "", state => set_stage(edit state, :drawn("a", tallies)), closing)
}

test "the published totals are those of the saved results" {
  (drawing, right) = (state_at(:drawing("a"), is_placed: true), totals())
  expect refusal_to_publish(drawing, right) is none
  expect refusal_to_publish(drawing, each([], right[..1], right + right[1..])) == totals_rule
  for wrong in [
    Tally { ..right[0], applicants: 2 },
    Tally { ..right[0], places: Places { reserved: [2, 0], general: 0 } },
    Tally { ..right[0], filled: [0, 1] },
    Tally { ..right[0], released: 0 },
    Tally { ..right[0], departed: 1 },
    Tally { ..right[0], general_filled: 0 },
  ] {
    expect refusal_to_publish(drawing, [wrong, right[1]]) == totals_rule
  }
}

// Publishes a queue of 4-room results, with totals that count them correctly.
fn refusal_of_queue(outcomes: [Outcome], first_position: Size = 1) -> Text? {
  var drawing = open_state(), tallies = totals()
  set_stage(edit drawing, :drawing("a"))
  for at, outcome in outcomes {
    drawing.applications.put(("march", "{at}"), application_of("{at}"))
    place(edit drawing, "{at}", first_position + at, outcome: outcome)
  }

  near = outcomes.count(outcome => outcome is :reserved(_))
  general_filled = outcomes.count(outcome => outcome is :general)
  tallies[0] = Tally {
    ..tallies[0],
    applicants: outcomes.size,
    filled: [0, near],
    released: 2 - near,
    general_filled,
  }

  refusal_to_publish(drawing, tallies)
}

test "no draw is published with a gap, an overfilled quota, or too many places or too few" {
  expect refusal_of_queue([:reserved(1), :general, :waiting(1)]) is none
  expect refusal_of_queue([:reserved(1), :general, :waiting(1)], first_position: 2) == totals_rule
  expect refusal_of_queue([:reserved(1), :reserved(1)]) == totals_rule
  expect refusal_of_queue([:reserved(1), :general, :general]) == totals_rule
  expect refusal_of_queue([:reserved(1), :waiting(1)]) == totals_rule
}

type FewQuotas = Int where 0 <= it <= 2
type Fate = reserved(FewQuotas) | general | waiting | left
type Shift = Int where -1 <= it <= 1

// The 4-room queue has two flats, one in each quota. Its last position may be out by one, and a
// 5-room result and another launch's lie on either side of it in the indexes.
test "the indexes count a queue as reading each of its results would" (
  fates: [Fate; 4],
  last: Shift,
) {
  outcomes = fates[..each(0..=4)].map(fate => match fate {
    :reserved(quota) => Outcome.reserved(quota)
    :general => :general
    :waiting => :waiting(1)
    :left => declined
  })

  var state = open_state()
  for at, outcome in outcomes {
    position = if at + 1 < outcomes.size or last == 0 {
      at + 1
    } else if last < 0 {
      0
    } else {
      at + 2
    }

    place(edit state, "{at}", position, outcome: outcome)
  }

  place(edit state, "ed", flat_type: 1)
  other = state.placings.get(("march", "ed")) else panic("it was just saved")
  state.placings.put(("april", "ed"), other)

  filled: List<Size> = [0, 1].map(quota => outcomes.count(outcome => outcome == :reserved(quota)))
  tally = Tally {
    ..totals()[0],
    applicants: outcomes.size,
    filled,
    released: max(2 - filled.sum(), 0),
    general_filled: outcomes.count(outcome => outcome is :general),
    departed: outcomes.count(outcome => outcome is :left(_)),
  }

  is_right = (last == 0 or outcomes.is_empty())
    and not outcomes.has(:reserved(2))
    and filled.all(count => count <= 1)
    and outcomes.count(outcome => outcome.is_place()) == min(outcomes.size - tally.departed, 2)
  expect state.has_totals("march", 0, launch().terms.flat_types[0], tally) == is_right
}

test "a waiting number counts those who wait in the same queue, up to that household" {
  var state = state_at(:drawn("a", totals()), is_placed: true)
  place(edit state, "bo", 2, outcome: :waiting(4))
  place(edit state, "cy", 3, outcome: :reserved(1))
  place(edit state, "di", 5, outcome: :waiting(9))
  place(edit state, "ed", 1, flat_type: 1, outcome: :waiting(1))
  fourth = Placing {
    flat_type: 0,
    position: 4,
    eligible: [],
    first_seat: none,
    outcome: :waiting(7),
  }

  for id in ["april", "march"] { state.placings.put((id, "flo"), Private("flo", fourth)) }
  expect state.renumbered("march", fourth) == Placing { ..fourth, outcome: :waiting(2) }
}

// ## Departures

// Saves the 4-room results of the households "0", "1" and so on, and totals that count them.
fn set_queue(edit state: State, outcomes: [Outcome]) {
  for at, outcome in outcomes { place(edit state, "{at}", at + 1, outcome: outcome) }
  var tallies = totals()
  tallies[0].applicants = outcomes.size
  tallies[0].general_filled = outcomes.count(outcome => outcome is :general)
  tallies[0].departed = outcomes.count(outcome => outcome is :left(_))
  set_stage(edit state, :drawn("a", tallies))
}

const declined = Outcome.left(:declined)
const passed_over = Outcome.left(:passed_over)

// The second of its five households has already left.
fn published_state() -> State {
  var state = state_with_applicants(5)
  set_queue(edit state, [:general, declined, :general, :waiting(1), :waiting(2)])
  state
}

fn refusal_of_departure(
  user: Str,
  outcomes: [Outcome],
  before: State = published_state(),
) -> Text? {
  refusal(before, user, state => set_queue(edit state, outcomes), closing)
}

test "only a household declines, and only an administrator disqualifies" {
  rule = "only a household declines, and only an administrator disqualifies"
  (departure, allowed) = each((declined, "0"), (:left(:disqualified("No.")), "admin"))
  user = each("0", "3", "admin", "")
  expect refusal_of_departure(user, [departure, declined, :general, :general, :waiting(2)])
    == if user == allowed { none } else { some(rule) }
}

test "a place is lost only by declining or disqualification" {
  loss = each(Outcome.waiting(1), passed_over)
  expect refusal_of_departure("0", [declined, declined, loss, :general, :general])
    == "a place is lost only by declining or disqualification"
}

test "a position is final, and so is leaving" {
  rule = "a position is final, and so is leaving"
  expect refusal_of_departure("0", [declined, :general, :general, passed_over, :waiting(2)]) == rule
  expect refusal_of_departure("0", [declined, passed_over, :general, :general, :waiting(2)]) == rule
  expect refusal(published_state(), "0", state => {
    set_queue(edit state, [declined, declined, :general, :general, :waiting(2)])
    place(edit state, "4", 4)
    place(edit state, "3", 5, outcome: :waiting(1))
  }) == rule
}

test "a departure leaves no flat empty while a household waits, and gives none twice" {
  (fourth, fifth) = each((Outcome.waiting(1), Outcome.waiting(2)), (:general, :general))
  expect refusal_of_departure("0", [declined, declined, :general, fourth, fifth]) == totals_rule
}

test "nobody who is taken moves up" {
  var before = published_state()
  before.launches.put("may", launch())
  (household, person) = each(("3", 9), ("9", 3))
  before.applications.put(("may", household), numbered_application(person))
  expect refusal_of_departure("0", [declined, declined, :general, :general, :waiting(2)], before)
    == "nobody who is taken moves up"
  expect refusal_of_departure("0", [declined, declined, :general, passed_over, :general], before)
    is none
}

test "a listed change is never edited or removed" {
  rule = "a listed change is never edited or removed"
  change = Change { at: closing, flat_type: 0, event: :left(:declined) }
  var before = published_state()
  before.changes.put(("march", 0), Private("1", change))
  row = Private("2", change)
  expect refusal(before, "admin", state => state.changes.put(("march", 1), row)) is none
  expect refusal(before, "admin", state => state.changes.put(("march", 0), row)) == rule
  expect refusal(before, "admin", state => state.changes.remove(("march", 0))) == rule
}
