// These tests run the real server on a simulated network, disk and clock, which starts just after
// 09:00 UTC on 2027-03-01.
import json
import tasks
import time
import server/scenarios {
  TestClient, Reply, anonymous, as_user, becomes_true, checkpoint, consistently, day, kill,
  move_clock, power_loss, start, wait,
}
import /test/support/made_up { nric_of }

const first_officer: [Str] = ["ADMIN_NAME=officer", "ADMIN_PASSWORD=officer password"]

pub fn with_server(scenario: fn()) { scenarios.run(main, settings: first_officer, scenario) }

fn try_password(name: Str, password: Str) -> Reply {
  anonymous().post("/login", json.object().put("name", name).put("password", password).finish())
}

fn log_in(name: Str) -> TestClient {
  as_user(name).with_login(try_password(name, "{name} password"))
}

fn id_of(name: Str) -> Text { try_password(name, "{name} password").text_at("id") }

// ## Launches

const march: Text = `{"name":"March","closes_at":"2027-03-02T09:00:00Z","flat_types":[`
  + `{"name":"4-room","flats":4,"quotas":[{"name":"first-time","percent":25},`
  + `{"name":"near parents","percent":30},{"name":"seniors","percent":20.5}]},`
  + `{"name":"5-room","flats":1}]}`

// Returns the new launch's path.
fn launch(officer: TestClient, terms: Str = march) -> Text {
  "/launches/{officer.post("/launches", terms).text_at("id")}"
}

// A time on the day that the tests start, such as "10:30:00".
fn today_at(clock: Str) -> Moment { time.parse("2027-03-01T{clock}Z") else panic("it's a time") }

fn set_clock(to: Moment) { move_clock(to - Moment.from_ms(checkpoint().at)) }

fn one_flat(closes_at: Str = "10:00:00", draws_at: Str? = none) -> Text {
  draw = if draws_at is some(clock) { "\"draws_at\":\"{today_at(clock)}\"," } else { "" }
  `{"name":"One",`
    + "\"closes_at\":\"{today_at(closes_at)}\",{draw}"
    + `"flat_types":[{"name":"4-room","flats":1}]}`
}

// ## Applications

// These have no limits, so that a test can send a bad form.
data SentPerson { name: Text, nric: Text }
data SentForm is json.Json { flat_type: Text, quotas: List<Text>, people: List<SentPerson> }

fn form(
  people: [Int],
  quotas: List<Text> = [],
  flat_type: Str = "4-room",
  name: Str = "Tan",
) -> Text {
  listed = people.map(person => SentPerson { name, nric: nric_of(person) })
  json.encode(SentForm { flat_type, quotas, people: listed })
}

fn tans_form() -> Text { form([1_234_567]) }
fn lims_form() -> Text { form([7_654_321], name: "Lim") }

fn apply(household: TestClient, path: Str, body: Str) -> Reply {
  household.put("{path}/application", body)
}

fn is_conflict(reply: Reply, code: Str) -> Bool {
  reply.status() == 409 and reply.text_at("error") == code
}

// ## Review

fn reject(
  officer: TestClient,
  path: Str,
  household: Str,
  reason: Str = "Not your number.",
) -> Reply {
  body = json.object().put("reason", reason).finish()
  officer.post("{path}/applications/{household}/rejection", body)
}

fn reject_only_application(officer: TestClient, path: Str) -> Reply {
  reject(officer, path, officer.get("{path}/applications").text_at("items.0.household"))
}

// ## The draw

fn await_draw(path: Str) -> Reply {
  expect becomes_true(15m, () => anonymous().get("{path}/draw").status() == 200)
  anonymous().get("{path}/draw")
}

// ## One place across launches

// The first release saved this in a scene. It had no `draws_at`, and let launches overlap. Tan won
// in each of the first two launches, and Lim has applied in both of the others, which close at
// 10:00.
const first_release_files = embed "../test/first_release/"

fn with_saved_data(files: [(Str, [u8])], clock: Str, scenario: fn()) {
  scenarios.run(main, autostart: false, settings: first_officer, () => {
    for (name, bytes) in files { scenarios.write_file("data/{name}", bytes) }
    set_clock(today_at(clock))
    start([])
    scenario()
  })
}

fn with_first_release_data(scenario: fn([Text])) {
  with_saved_data(first_release_files, "09:10:00", () => {
    listed = anonymous().get("/launches")
    scenario([3, 2, 1, 0].map(at => "/launches/{listed.text_at("items.{at}.id")}"))
  })
}

test "places that an earlier release gave one household stay, and it can't have another"
    with scenarios {
  as_before = `{"household":"m0668a13e0934d0fc7514ae727ffc30d0","flat_type":"4-room","position":1,`
    + `"outcome":"general","explanation":"You drew number 1 of 1 for 4-room flats. You have a `
    + `place in the general pool. You applied under no quota. The general pool had 1 place."}`
  with_first_release_data(paths => {
    tan = log_in("tan")
    for path in paths[..2] { expect tan.get("{path}/result").body == as_before }
    newest = launch(log_in("officer"), one_flat())
    expect is_conflict(apply(tan, newest, tans_form()), "already_applied")
  })
}

test "saved applications that overlap are drawn at closing, but can't be sent again"
    with scenarios {
  with_first_release_data(paths => {
    lim = log_in("lim")
    for path in paths[2..] {
      expect lim.get(path).text_at("draws_at") == "2027-03-01T10:00:00.000Z"
      expect is_conflict(apply(lim, path, lims_form()), "already_applied")
    }

    set_clock(today_at("10:00:00"))
    for path in paths[2..] {
      _ = await_draw(path)
      expect lim.get("{path}/result").text_at("outcome") == "general"
    }
  })
}

test "saved applications that overlap can be withdrawn or rejected" with scenarios {
  is_withdrawn = each(false, true)
  with_first_release_data(paths => {
    lim = log_in("lim")
    ended = if is_withdrawn {
      lim.delete("{paths[2]}/application")
    } else {
      reject_only_application(log_in("officer"), paths[2])
    }

    expect ended.status() == 204
    expect apply(lim, paths[3], lims_form()).status() == 200
  })
}

// ## Leaving a queue

// `person` is the one that it lists.
data Household { client: TestClient, id: Text, person: Int }

fn household_named(name: Str, person: Int) -> Household {
  Household { client: log_in(name), id: id_of(name), person }
}

fn Household.apply(self, path: Str, quotas: List<Text> = []) -> Text {
  answer_in(apply(@client, path, form([@person], quotas)))
}

fn Household.decline(self, path: Str) -> Text { answer_in(@client.post("{path}/decline", "")) }
fn Household.application(self, path: Str) -> Reply { @client.get("{path}/application") }
fn Household.result(self, path: Str) -> Reply { @client.get("{path}/result") }

// Each result's outcome, followed by its quota, waiting number or reason. The administrators' list
// has to have the same, in the drawn order.
fn outcomes_in(officer: TestClient, path: Str, queue: [Household]) -> Text {
  listed = officer.get("{path}/results")
  expect listed.int_at("items.size") == queue.size
  var outcomes = List<Text>()
  for at, household in queue {
    reply = household.result(path)
    expect reply.int_at("position") == at + 1 and reply.body == listed.json_at("items.{at}")
    fields = ["outcome", "quota", "waiting_number", "reason"].filter(
      name => reply.body.contains("\"{name}\":")
    )
    outcomes.push(fields.map(name => reply.json_at(name).replace(`"`, "")).join(" "))
  }

  outcomes.join(", ")
}

fn totals_in(path: Str, names: [Str]) -> List<Int> {
  totals = anonymous().get("{path}/draw")
  names.map(name => totals.int_at("flat_types.0.{name}"))
}

// The launch's changes, with A for the front of the queue. This reads them two to a page.
fn changes_in(officer: TestClient, path: Str, queue: [Household]) -> Text {
  var changes = List<Text>(), cursor = ""
  loop {
    page = officer.get("{path}/changes?limit=2&from={cursor}")
    for item in 0..page.int_at("items.size") {
      who = queue.find_where(household => household.id == page.text_at("items.{item}.household"))
        else panic("it's in the queue")
      changes.push("{Char(u8('A' + who))} {page.text_at("items.{item}.event")}")
    }

    if page.json_at("next") == "null" { return changes.join(", ") }
    cursor = page.text_at("next")
  }
}

const moved_up = "Your place came from the waiting list."

fn expect_winner_can_decline(path: Str, queue: [Household]) {
  [a, b, c] = queue else panic("the queue has three households")
  (officer, seed) = (log_in("officer"), await_draw(path).text_at("seed"))
  other = launch(officer)
  expect a.apply(other) == "already_applied"
  expect a.decline(path) == "204"
  for is_restarted in [false, true] {
    if is_restarted { start([]) }
    expect outcomes_in(officer, path, queue) == "declined, general, waiting 1"
    expect b.result(path).contains(moved_up)
      and c.result(path).contains("number 1 on the waiting list")
    expect totals_in(path, ["applicants", "departed", "general_filled"]) == [3, 1, 1]
    expect await_draw(path).text_at("seed") == seed
    expect a.decline(path) == "already_left"
    expect changes_in(officer, path, queue) == "A declined, B placed"
    expect a.apply(other) == "200" and b.apply(other) == "already_applied"
  }
}

// The second release saved this in a scene. Nobody could leave a queue then. It has drawn one flat
// among Ann, Bo and Cy, in that order, who list the people 0, 1 and 2.
const second_release_files = embed "../test/second_release/"

fn expect_second_release_results(path: Str) {
  pool = "You applied under no quota. The general pool had 1 place."
  expect log_in("ann").get("{path}/result").body
    == `{"household":"m0668a13e0954601e7bda6757998a6590","flat_type":"4-room","position":1,`
      + `"outcome":"general","explanation":"You drew number 1 of 3 for 4-room flats. You have a `
      + "place in the general pool. {pool}\"}"
  for (name, id, number) in [
    ("bo", "m0668a13e096ffef73350ab6b4fa85e7d", 1),
    ("cy", "m0668a13e0993802de65ee590dab9ae07", 2),
  ] {
    expect log_in(name).get("{path}/result").body
      == "\{\"household\":\"{id}\",\"flat_type\":\"4-room\",\"position\":{number + 1},"
        + "\"outcome\":\"waiting\",\"waiting_number\":{number},\"explanation\":\"You drew number "
        + "{number + 1} of 3 for 4-room flats. You have no place, and are number {number} on the "
        + "waiting list. {pool} Households ahead of you filled it.\"}"
  }
}

test "a launch that the second release drew reads as before, and can be left" with scenarios {
  with_saved_data(second_release_files, "09:10:00", () => {
    path = "/launches/{anonymous().get("/launches").text_at("items.0.id")}"
    expect_second_release_results(path)
    expect totals_in(path, ["departed"]) == [0]
    expect log_in("officer").get("{path}/changes").body == `{"items":[],"next":null}`
    queue = List.filled_by(3, at => household_named(["ann", "bo", "cy"][at], at))
    expect_winner_can_decline(path, queue)
  })
}

// ## Taking back a rejection

fn take_back(officer: TestClient, path: Str, household: Str) -> Reply {
  officer.delete("{path}/applications/{household}/rejection")
}

// The third release saved this in a scene. A rejection couldn't be taken back then. Its launch has
// two flats and a quota X, and is drawn at 11:00. One household applied, under no quota, and was
// rejected after closing.
const third_release_files = embed "../test/third_release/"

test "a rejection that the third release saved reads as before, and can be taken back"
    with scenarios {
  with_saved_data(third_release_files, "10:30:00", () => {
    path = "/launches/{anonymous().get("/launches").text_at("items.0.id")}"
    (officer, a) = (log_in("officer"), household_named("household0", 0))
    expect a.application(path).text_at("rejection") == "Not your number."
    expect take_back(officer, path, a.id).status() == 204
    set_clock(today_at("11:00:00"))
    _ = await_draw(path)
    expect outcomes_in(officer, path, [a]) == "general"
  })
}

// ## A waiting household's people

// The fourth release saved this in a scene. A stranger could list a waiting household's people
// then. Its first launch has drawn one flat among the households 0, 1 and 2, in that order. In the
// second, which closes the next day, Eve lists the person of household 1. Ann, Bo and Cy have each
// listed S1234567D there, and the first two were rejected.
const fourth_release_files = embed "../test/fourth_release/"

fn with_fourth_release_data(scenario: fn(Str, Str)) {
  with_saved_data(fourth_release_files, "10:30:00", () => {
    listed = anonymous().get("/launches")
    scenario("/launches/{listed.text_at("items.1.id")}", "/launches/{listed.text_at("items.0.id")}")
  })
}

test "a stranger's application that the fourth release saved stands, until it's rejected"
    with scenarios {
  (is_rejected, outcomes) =
    each((false, "declined, passed_over, general"), (true, "declined, general, waiting 1"))
  with_fourth_release_data((path, other) => {
    (officer, eve) = (log_in("officer"), household_named("eve", 1))
    queue = List.filled_by(3, person => household_named("household{person}", person))
    expect eve.application(other).body == form([queue[1].person])
    if is_rejected { expect reject(officer, other, eve.id).status() == 204 }
    expect queue[0].decline(path) == "204"
    expect outcomes_in(officer, path, queue) == outcomes
    expect is_rejected
      or queue[1].result(path)
        .contains("your account or one of your people was in another application")
  })
}

// ## Finding rejected applications

fn search_for(person: Int, rejected: Bool?) -> Text {
  wanted = json.object().put("nric", nric_of(person))
  if rejected is some(flag) { wanted.put("rejected", flag).finish() } else { wanted.finish() }
}

// The JSON of each item of a list, which is read one to a page.
fn items_by_page(get_page: fn(Str) -> Reply) -> List<Text> {
  var items = List<Text>(), cursor = ""
  loop {
    page = get_page("?limit=1&from={cursor}")
    if items.is_empty() and page.body == `{"items":[],"next":null}` { return items }
    expect page.int_at("items.size") == 1
    items.push(page.json_at("items.0"))
    if page.json_at("next") == "null" { return items }
    cursor = page.text_at("next")
  }
}

fn rejected_listing(officer: TestClient, path: Str, person: Int) -> List<Text> {
  items_by_page(
    query => officer.post("{path}/applications/search{query}", search_for(person, true))
  )
}

// Ann, Bo and Cy have each listed S1234567D, and Ann and Bo were rejected.
fn expect_rejections_are_found(path: Str) {
  (officer, search, person) = (log_in("officer"), "{path}/applications/search", 1_234_567)
  found = officer.post(search, search_for(person, true))
  expect found.int_at("items.size") == 2 and found.json_at("next") == "null"
  for at, (name, reason) in [("ann", "No payslip"), ("bo", "Not your number")] {
    expect found.text_at("items.{at}.household") == id_of(name)
    expect found.text_at("items.{at}.application.rejection") == reason
  }

  items = [0, 1].map(at => found.json_at("items.{at}"))
  expect rejected_listing(officer, path, person) == items

  // A plain search has no pages, and ignores them even if they're invalid.
  for flag in [none, some(false)] {
    expect officer.post("{search}?limit=0", search_for(person, flag)).text_at("household")
      == id_of("cy")
  }

  expect officer.post("{search}?limit=0", search_for(person, true)).status() == 400
  expect log_in("cy").delete("{path}/application").status() == 204
  expect officer.post(search, search_for(person, none)).status() == 404
  expect take_back(officer, path, id_of("ann")).status() == 204
  other = launch(officer)
  for is_drawn in [false, true] {
    if is_drawn {
      move_clock(day)
      _ = await_draw(path)
    }

    expect rejected_listing(officer, path, person) == items[1..]
    expect officer.post(search, search_for(person, none)).text_at("household") == id_of("ann")
    expect rejected_listing(officer, path, 7_654_321).is_empty()
    expect rejected_listing(officer, other, person).is_empty()
    expect log_in("bo").post(search, search_for(person, true)).status() == 403
    expect anonymous().post(search, search_for(person, true)).status() == 401
    expect officer.post("/launches/nothing/applications/search", search_for(person, true)).status()
      == 404
  }
}

test "an administrator finds the rejected applications that the fourth release saved"
    with scenarios {
  with_fourth_release_data((_, path) => expect_rejections_are_found(path))
}

// ## Several launches, hour by hour

fn answer_in(reply: Reply) -> Text {
  if reply.status() == 409 { reply.text_at("error") } else { "{reply.status()}" }
}
