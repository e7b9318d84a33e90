import ../allocation { Outcome }
import ../application { Person }

// Ann's application has been rejected, in a launch that has an hour for review.
fn rejected_state(stage: Stage) -> State {
  var state = state_at(stage, draws_at: draw_time)
  reject_ann(edit state)
  state
}

// ## When one may change

const in_time_rule = "applications change only until closing, or by review until the draw"

test "applications change only until closing, or by review until the draw" {
  expect refusal(open_state(), "ann", add_ann, closing - 1ms) is none
  expect refusal(open_state(), "ann", add_ann, closing) == in_time_rule
  expect refusal(state_at(:open), "ann", remove_ann, closing) == in_time_rule
  expect refusal(State {}, "ann", add_ann) == in_time_rule
}

test "after closing, an application is only reviewed, and only until the draw" {
  var closed = state_at(:closed, draws_at: draw_time)
  expect refusal(closed, "admin", reject_ann, draw_time - 1ms) is none
  expect refusal(closed, "admin", reject_ann, draw_time) == in_time_rule
  expect refusal(
    state_at(each(:open, :drawing("a")), draws_at: draw_time),
    "admin",
    reject_ann,
    closing,
  ) == in_time_rule

  now = each(closing - 1ms, closing)
  expect refusal(closed, "ann", remove_ann, now) == in_time_rule
  expect refusal(closed, "ann", reject_ann, now) == in_time_rule
  reject_ann(edit closed)
  expect refusal(closed, "ann", add_ann, now) == in_time_rule
}

test "a rejection is taken back only until the draw, and never once there's a seed" {
  expect refusal(rejected_state(:open), "admin", add_ann, closing - 1ms) is none
  expect refusal(rejected_state(:open), "admin", add_ann, closing) == in_time_rule
  expect refusal(rejected_state(:closed), "admin", add_ann, draw_time) == in_time_rule

  now = each(closing - 1ms, closing, draw_time - 1ms)
  seeded: Stage = each(:drawing("a"), :drawn("a", totals()))
  expect refusal(rejected_state(:closed), "admin", add_ann, now) is none
  expect refusal(rejected_state(seeded), "admin", add_ann, now) == in_time_rule
}

// ## Who may change one

const owner_rule = "an application is only changed by its household, or reviewed"

test "an application is only changed by its household, or reviewed" {
  stranger = each("bo", "admin", "")
  expect refusal(state_at(:open), "ann", remove_ann) is none
  expect refusal(state_at(:open), stranger, remove_ann) == owner_rule
  expect refusal(open_state(), stranger, add_ann) == owner_rule
  expect refusal(
    open_state(),
    "ann",
    state => state.applications.put(("march", "ann"), application_of("bo")),
  ) == owner_rule
}

test "an administrator may reject an application, but not rewrite it" {
  key: HouseholdKey = ("march", "ann")
  rejected = application_of("ann", rejection: "No.")
  rewritten = application_of("ann", "Anne", "No.")
  expect refusal(state_at(:open), "admin", state => state.applications.put(key, rejected)) is none
  expect refusal(state_at(:open), "bo", state => state.applications.put(key, rejected)) is not none
  expect refusal(state_at(:open), "admin", state => state.applications.put(key, rewritten))
    is not none
}

test "only an administrator takes back a rejection, and can't rewrite the application" {
  before = rejected_state(:open)
  expect refusal(before, each("bo", ""), add_ann) == owner_rule
  for row in [application_of("ann", "Anne"), application_of("bo")] {
    expect refusal(before, "admin", state => state.applications.put(("march", "ann"), row))
      == owner_rule
  }
}

// ## An administrator's own

const impartial_rule = "an administrator doesn't apply"

test "an administrator doesn't apply, but may withdraw what an earlier release accepted" {
  key: HouseholdKey = ("march", "admin")
  var before = open_state()
  row = application_of("admin")
  expect refusal(before, "admin", state => state.applications.put(key, row)) == impartial_rule
  before.applications.put(key, application_of("admin", "Anne", each(none, some("No."))))
  expect refusal(before, "admin", state => state.applications.put(key, row)) == impartial_rule
  expect refusal(before, "admin", state => state.applications.remove(key)) is none
}

test "an administrator doesn't take back the rejection of their own application" {
  key: HouseholdKey = ("march", "admin")
  var before = open_state()
  before.applications.put(key, application_of("admin"))
  rejected = application_of("admin", rejection: "No.")
  expect refusal(before, "admin", state => state.applications.put(key, rejected)) is none
  before.applications.put(key, rejected)
  expect refusal(before, "admin", state => state.applications.put(key, application_of("admin")))
    == impartial_rule
}

// ## What it asks for

test "a standing application asks only for what its launch offers" {
  (flat_type, quota) = each(("6-room", "near"), ("5-room", "near"), ("4-room", "seniors"))
  form = Form { flat_type, quotas: [quota], people: [Person { name: "Ann", nric: "S1234567D" }] }
  row = Private("ann", Application { form })
  expect refusal(open_state(), "ann", state => state.applications.put(("march", "ann"), row))
    == "a standing application asks only for what its launch offers"
}

// ## Who is taken, and who waits

const taken_rule = "no application is sent for an account or a person that's taken"
const waiting_rule = "no other account lists the people of a household that waits"

// The refusal of an application in a second launch.
fn refusal_in_may(march: State, row: Private<Application>) -> Text? {
  var before = copy march
  before.launches.put("may", launch())
  refusal(before, row.owner, state => state.applications.put(("may", row.owner), row))
}

test "a standing application takes its account and its people, and a rejected one doesn't" {
  bos = application_of("bo")
  var before = state_at(:open)
  expect refusal(before, "bo", state => state.applications.put(("march", "bo"), bos)) == taken_rule
  expect refusal_in_may(before, bos) == taken_rule
  expect refusal_in_may(before, application_of("bo", rejection: "No.")) is none
  expect refusal_in_may(before, numbered_application(1)) is none
  reject_ann(edit before)
  expect refusal_in_may(before, application_of(each("ann", "bo"))) is none

  before.applications.put(("march", "1"), application_of("1"))
  expect refusal_in_may(before, numbered_application(1)) == taken_rule
}

test "a rejection isn't taken back while its account or one of its people is taken" {
  var before = rejected_state(:open)
  before.launches.put("may", launch())
  (id, household, row) = each(
    ("march", "bo", application_of("bo")),
    ("may", "bo", application_of("bo")),
    ("may", "ann", numbered_application(1)),
  )
  before.applications.put((id, household), row)
  expect refusal(before, "admin", add_ann) == taken_rule
}

test "a result frees a household only if it waits or has left, and only once it's published" {
  outcome: Outcome = each(
    :reserved(1),
    :general,
    :waiting(1),
    :left(:declined),
    :left(:disqualified("No.")),
    :left(:passed_over),
  )
  stage: Stage = each(:drawing("a"), :drawn("a", totals()))
  var before = state_at(stage)
  place(edit before, "ann", outcome: outcome)
  is_free = outcome is (:waiting(_) | :left(_)) and stage is :drawn(_, _)
  expected = if is_free { none } else { some(taken_rule) }
  expect refusal_in_may(before, application_of("ann")) == expected
  expect refusal_in_may(before, application_of("bo"))
    == if is_free and outcome is :waiting(_) { some(waiting_rule) } else { expected }
}

test "no other account lists the people of a household that waits" {
  var before = state_at(:drawn("a", totals()))
  place(edit before, "ann", outcome: :waiting(1))
  before.launches.put("may", launch())
  (key, standing): (HouseholdKey, Private<Application>) = (("may", "bo"), application_of("bo"))
  rejected = application_of("bo", rejection: "No.")
  before.applications.put(key, rejected)
  expect refusal(before, each("bo", "admin"), state => state.applications.put(key, standing))
    == waiting_rule

  // One that an earlier release saved can still be rejected or withdrawn.
  before.applications.put(key, standing)
  expect refusal(before, "admin", state => state.applications.put(key, rejected)) is none
  expect refusal(before, "bo", state => state.applications.remove(key)) is none
}

test "two accounts that already wait with one person can't cost each other a turn" {
  var before = state_at(:drawn("a", totals()))
  before.applications.put(("march", "bo"), application_of("bo"))
  for at, household in ["ann", "bo"] {
    place(edit before, household, at + 1, outcome: :waiting(at + 1))
  }

  expect refusal_in_may(before, application_of(each("ann", "bo"))) == waiting_rule
}

// ## How many a launch has

test "a launch has at most 100,000 standing applications" {
  set_time_limit(120s)
  var crowded = state_with_applicants(99_999)
  expect refusal(crowded, "ann", add_ann) is none
  crowded.applications.put(("march", "99999"), numbered_application(99_999))
  expect refusal(crowded, "ann", add_ann) == "The launch can't take more applications."
  reject_ann(edit crowded)
  expect refusal(crowded, "admin", add_ann) == "The launch can't take more applications."
}

test "rejecting an application in a full launch makes room for another" {
  set_time_limit(120s)
  var crowded = state_with_applicants(100_000)
  crowded.applications.put(("march", "0"), numbered_application(0, "Made up."))
  expect refusal(crowded, "ann", add_ann) is none
}

type Applicant = Int where 0 <= it < 4
type Action = apply | withdraw | reject
type Month = march | may

test "a change is over the limit just if that launch would then draw too many households" (
  steps: List<(Month, Applicant, Action)>,
) {
  limit = each(1, 2)
  var state = State {}, to_draw = Set<(Text, Int)>()
  for (month, who, action) in steps {
    key: HouseholdKey = (month.name, "{who}")
    var after = copy state
    match action {
      :apply => after.applications.put(key, numbered_application(who))
      :withdraw => after.applications.remove(key)
      :reject => after.applications.put(key, numbered_application(who, "No."))
    }

    others = to_draw.count(((id, other)) => id == month.name and other != who)
    has_room = action is not :apply or others < limit
    expect is_within_limit(state, after, limit) == has_room
    if not has_room { continue }
    state = after
    if action is :apply { to_draw.add((key.0, who)) } else { to_draw.swap_remove((key.0, who)) }
  }
}
