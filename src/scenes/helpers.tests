// What the scenes in this folder share. A helper that one subject needs is in that subject's file.
import json { Json }
import sha256
import time
import server/scenarios {
  TestClient, Reply, anonymous, as_user, becomes_true, checkpoint, kill, move_clock, start,
}
import /test/support/made_up { nric_of }

// ## Replies

pub trait Answered { answer(self) -> Text }

// The status, such as "204", or for a 409 its code, such as "closed".
pub Reply is Answered {
  fn answer(self) -> Text {
    if @status() == 409 { @text_at("error") } else { "{@status()}" }
  }
}

// Reads a list to its end, `limit` to a page. Each item is the body of a reply of its own.
pub fn all_items(limit: Int, get_page: fn(Str) -> Reply) -> List<Reply> {
  var items = List<Reply>(), cursor = ""
  loop {
    page = get_page("?limit={limit}&from={cursor}")
    if items.is_empty() and page.body == `{"items":[],"next":null}` { return items }
    (size, is_last) = (page.int_at("items.size"), page.json_at("next") == "null")
    expect size == limit or (is_last and 0 < size < limit)
    for at in 0..size {
      items.push(Reply { end: page.end, body: page.json_at("items.{at}") })
    }

    if is_last { return items }
    cursor = page.text_at("next")
  }
}

// ## The clock

// A time on the day that the scenes start, such as "10:30:00".
pub fn today_at(clock: Str) -> Moment {
  time.parse("2027-03-01T{clock}Z") else panic("it's a time")
}

pub fn now() -> Moment { Moment.from_ms(checkpoint().at) }

pub fn set_clock(clock: Str) { move_clock(today_at(clock) - now()) }

// ## Accounts

// The password of the account "tan" is "tan password".
pub fn credentials(name: Str, password: Str? = none) -> Text {
  json.object().put("name", name).put("password", password else "{name} password").finish()
}

pub fn try_password(name: Str, password: Str? = none) -> Reply {
  anonymous().post("/login", credentials(name, password))
}

pub fn log_in(name: Str) -> TestClient { as_user(name).with_login(try_password(name)) }

pub fn add_administrator(name: Str) -> TestClient {
  start(["ADMIN_NAME={name}", "ADMIN_PASSWORD={name} password"])
  log_in(name)
}

pub fn change_password(client: TestClient, from: Str, to: Str) -> Reply {
  client.post("/password", json.object().put("old_password", from).put("new_password", to).finish())
}

// ## Launches

// These have no limits, so that a test can send bad terms.
pub data Quota { name: Text, percent: F64 }
pub data FlatType { name: Text, flats: Int, quotas: List<Quota> }

pub data Terms {
  name: Text = "March",
  closes_at: Moment = today_at("09:00:00") + 24h,
  draws_at: Moment? = none,
  flat_types: List<FlatType>,
}

pub Terms is Json

pub fn flat_type(name: Str, flats: Int, quotas: [(Str, F64)] = []) -> FlatType {
  FlatType { name, flats, quotas: quotas.map(((quota, percent)) => Quota { name: quota, percent }) }
}

// It closes a day after the scenes start. Unless it's changed, each quota has one place.
pub fn march(four_room_flats: Int = 4, first_time: F64 = 25, seniors: F64 = 20.5) -> Terms {
  quotas: [(Str, F64)] = [("first-time", first_time), ("near parents", 30), ("seniors", seniors)]
  Terms { flat_types: [flat_type("4-room", four_room_flats, quotas), flat_type("5-room", 1)] }
}

// It has just 4-room flats, and closes on the day that the scenes start.
pub fn today(
  flats: Int,
  quotas: [(Str, F64)] = [],
  closes_at: Str = "10:00:00",
  draws_at: Str? = none,
) -> Terms {
  Terms {
    closes_at: today_at(closes_at),
    draws_at: draws_at.map(today_at),
    flat_types: [flat_type("4-room", flats, quotas)],
  }
}

pub fn try_launch(caller: TestClient, terms: Terms = march()) -> Reply {
  caller.post("/launches", json.encode(terms))
}

// Returns the new launch's path.
pub fn launch(officer: TestClient, terms: Terms = march()) -> Text {
  "/launches/{try_launch(officer, terms).text_at("id")}"
}

// It closes at 10:00, and is drawn at 11:00.
pub fn launch_with_review(officer: TestClient) -> Text {
  launch(officer, today(flats: 2, quotas: [("X", 50)], draws_at: "11:00:00"))
}

// ## Households

// These have no limits, so that a test can send a bad form.
data Person { name: Text, nric: Text }
data Form is Json { flat_type: Text, quotas: List<Text>, people: List<Person> }

pub fn form(
  people: [Int],
  quotas: List<Text> = [],
  flat_type: Str = "4-room",
  name: Str = "Tan",
) -> Text {
  listed = people.map(person => Person { name, nric: nric_of(person) })
  json.encode(Form { flat_type, quotas, people: listed })
}

// A signed-in account. `person` is the one that `apply` lists.
pub data Household { client: TestClient, id: Text, person: Int }

fn Household.new(name: Str, person: Int, session: Reply) -> Household {
  Household { client: as_user(name).with_login(session), id: session.text_at("id"), person }
}

pub fn join(name: Str, person: Int) -> Household {
  Household(name, person, anonymous().post("/join", "name={name}&password={name}+password", :form))
}

// Logs in to an account that's already there.
pub fn household_named(name: Str, person: Int) -> Household {
  Household(name, person, try_password(name))
}

pub fn new_household(person: Int) -> Household { join("household{person}", person) }

// They have the people 0, 1, 2 and so on.
pub fn new_households(count: Int) -> List<Household> { List.filled_by(count, new_household) }

pub fn Household.send(self, path: Str, body: Str) -> Reply {
  @client.put("{path}/application", body)
}

pub fn Household.apply(
  self,
  path: Str,
  quotas: List<Text> = [],
  flat_type: Str = "4-room",
) -> Reply {
  @send(path, form([@person], quotas, flat_type))
}

pub fn Household.withdraw(self, path: Str) -> Reply { @client.delete("{path}/application") }
pub fn Household.application(self, path: Str) -> Reply { @client.get("{path}/application") }
pub fn Household.result(self, path: Str) -> Reply { @client.get("{path}/result") }
pub fn Household.decline(self, path: Str) -> Reply { @client.post("{path}/decline", "") }

// ## What administrators do to them

pub fn reject(
  officer: TestClient,
  path: Str,
  household: Household,
  reason: Str = "Not your number.",
) -> Reply {
  body = json.object().put("reason", reason).finish()
  officer.post("{path}/applications/{household.id}/rejection", body)
}

pub fn take_back(officer: TestClient, path: Str, household: Household) -> Reply {
  officer.delete("{path}/applications/{household.id}/rejection")
}

pub fn disqualify(
  officer: TestClient,
  path: Str,
  household: Household,
  reason: Str = "Owns a flat",
) -> Reply {
  body = json.object().put("reason", reason).finish()
  officer.post("{path}/applications/{household.id}/disqualification", body)
}

// `query` asks for a page, as in "?limit=1".
pub fn search(
  caller: TestClient,
  path: Str,
  person: Int,
  rejected: Bool? = none,
  query: Str = "",
) -> Reply {
  wanted = json.object().put("nric", nric_of(person))
  body = if rejected is some(flag) {
    wanted.put("rejected", flag).finish()
  } else {
    wanted.finish()
  }

  caller.post("{path}/applications/search{query}", body)
}

// The JSON of each rejected application that lists the person, read one to a page.
pub fn rejected_listing(officer: TestClient, path: Str, person: Int) -> List<Text> {
  all_items(1, query => search(officer, path, person, true, query)).map(item => item.body)
}

pub fn rejected_household(officer: TestClient, path: Str, person: Int) -> Household {
  household = new_household(person)
  expect household.apply(path).answer() == "200"
  expect reject(officer, path, household).answer() == "204"
  household
}

// Tries to take a rejection back, which has to change nothing.
pub fn refusal_to_take_back(caller: TestClient, path: Str, household: Household) -> Text {
  tables = ["launches", "applications"]
  saved = tables.map(name => scenarios.stored_rows(name))
  answer = take_back(caller, path, household).answer()
  expect tables.map(name => scenarios.stored_rows(name)) == saved
  answer
}

// ## Results

pub const moved_up = "Your place came from the waiting list."

// Returns the totals.
pub fn await_draw(path: Str) -> Reply {
  expect becomes_true(15m, () => anonymous().get("{path}/draw").answer() == "200")
  anonymous().get("{path}/draw")
}

// Puts households that have been drawn in their queue's order.
pub fn by_position(path: Str, households: [Household]) -> List<Household> {
  households.sorted_by(household => household.result(path).int_at("position"))
}

// A backup from before the draw gets a new seed, so this restores one until the order is right.
pub fn draw_in_order(path: Str, queue: [Household], at: Str = "10:00:00") {
  kill()
  backup = ["data/state.0", "data/state.1", "data/state.end"].map(
    name => (name, scenarios.read_file_bytes(name))
  )
  for _ in 0..500 {
    for (name, saved) in backup {
      if saved is some(bytes) {
        scenarios.write_file(name, bytes)
      } else {
        scenarios.remove_file(name)
      }
    }

    set_clock(at)
    start([])
    seed = await_draw(path).text_at("seed")
    if queue.map(household => sha256.sha256("{seed}:{household.id}")).is_sorted() { return }
    kill()
  }

  panic("no draw came out in that order")
}

// Publishes a launch whose queue is new households, which declared these quotas.
pub fn published(
  officer: TestClient,
  offered: Terms,
  declared: [List<Text>],
) -> (Text, List<Household>) {
  (path, queue) = (launch(officer, offered), new_households(declared.size))
  for at, household in queue { expect household.apply(path, declared[at]).answer() == "200" }
  draw_in_order(path, queue)
  (path, queue)
}

// Each result's outcome, followed by its quota, waiting number or reason. The administrators' list
// has to have the same, in the drawn order.
pub fn outcomes_in(officer: TestClient, path: Str, queue: [Household]) -> Text {
  listed = officer.get("{path}/results")
  expect listed.int_at("items.size") == queue.size
  var outcomes = List<Text>()
  for at, household in queue {
    reply = household.result(path)
    expect reply.int_at("position") == at + 1 and reply.body == listed.json_at("items.{at}")
    fields = ["outcome", "quota", "waiting_number", "reason"].filter(
      name => reply.body.contains("\"{name}\":")
    )
    outcomes.push(fields.map(name => reply.json_at(name).replace(`"`, "")).join(" "))
  }

  outcomes.join(", ")
}

pub fn totals_in(path: Str, names: [Str]) -> List<Int> {
  totals = anonymous().get("{path}/draw")
  names.map(name => totals.int_at("flat_types.0.{name}"))
}

// The launch's changes, with A for the front of the queue. This reads them two to a page.
pub fn changes_in(officer: TestClient, path: Str, queue: [Household]) -> Text {
  changes = all_items(2, query => officer.get("{path}/changes{query}")).map(change => {
    who = queue.find_where(household => household.id == change.text_at("household"))
      else panic("it's in the queue")
    "{Char(u8('A' + who))} {change.text_at("event")}"
  })

  changes.join(", ")
}
