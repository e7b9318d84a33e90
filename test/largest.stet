// Has the built server draw a launch with as many households as its limits allow, kills it on the
// way, and checks every result that it then lists, before and after two departures.
//
// It's run in an empty folder, with the program's path in PROGRAM and its address in URL.
import exec
import json { Json }
import random
import settings
import tasks
import web
import server/private_rows { Private }
import server/rules
import server/saved_state
import server/store
import /src/application { Application, Form, Person, Reason }
import /src/paging { Listing }
import /src/state { HouseholdKey, Launch }
import /src/terms { FlatType, Quota, Terms }
import ./support/made_up { nric_of }

const households = 100_000
const flats = 10_000

// In `chained`, the households share 8 of the 50 flat types, so that each is just oversubscribed.
// In `bulky`, they're in one queue, and each application is as large as it can be. The store asks
// for a memory limit of twice its rows, and the draw has to fit in that too. `deserted` is one
// queue with the quotas of `chained`.
pub table Shape | popular_types: Int | letter: Str | memory_limit: Str {
  chained       | 8                  | "x"         | "700M"
  bulky         | 1                  | "𠀀"        | "2600M"
  deserted      | 1                  | "x"         | "1100M"
}

fn Shape.long_name(self, number: Int) -> Text { @letter.repeat(93) + number.zero_pad(7) }

fn Shape.terms(self, closes_at: Moment) -> Terms {
  quotas = List.filled_by(16, at => Quota { name: @long_name(at), percent: 6 })
  flat_types = List.filled_by(50, at => FlatType { name: @long_name(at), flats, quotas })
  Terms { name: @long_name(0), closes_at, flat_types }
}

fn Shape.person(self, number: Int) -> Person {
  Person { name: @long_name(number), nric: nric_of(number) }
}

// In `chained`, each household qualifies for two neighboring quotas, and mostly for early ones, so
// that seating it takes a long chain of moves.
// allow(slow-guard): the fixture should be checked as a request would be.
fn Shape.form(self, household: Int, edit rng: random.Rng) -> Form {
  (first_quota, quota_count) = match self {
    :chained | :deserted => (min(rng.below(15), rng.below(15)), 2)
    :bulky => (0, 16)
  }

  Form {
    flat_type: @long_name(household % @popular_types),
    quotas: List.filled_by(quota_count, at => @long_name(first_quota + at)),
    people: List.filled_by(12, at => @person(household * 12 + at)),
  }
}

// Signing up this many households would take hours of password hashing. So their rows go straight
// into the server's tables, without the rules that would refuse a launch that has already closed.
type Fixture {
  launches: store.Table<Text, Launch> = store.Table(),
  applications: store.Table<HouseholdKey, Private<Application>> = store.Table(),
}

Fixture is store.Tables

Fixture is saved_state.Stored {
  fn rules(_before: Fixture, _after: Fixture, edit _tx: saved_state.Tx) {}
}

fn save_fixture(shape: Shape, review_time: Duration = 0s, rejection: Reason? = none) {
  database = saved_state.Database<Fixture>.new()
  with saved_state.Store = database.open() {
    now = Clock.now()
    launch = Launch { terms: Terms { ..shape.terms(now), draws_at: now + review_time } }
    database.change(rules.no_caller(), (saved, _) => saved.launches.put(shape.name, launch))
    for first in 0..households by 1_000 {
      database.change(rules.no_caller(), (saved, _) => {
        var rng = random.new(u64(first))
        for household in first..first + 1_000 {
          row = Private("{household}", Application {
            form: shape.form(household, edit rng),
            rejection,
          })

          saved.applications.put((shape.name, "{household}"), row)
        }
      })
    }

    database.close()
  }
}

// In an open launch, a stranger lists each household's last person, which is the slowest to find.
// Only an earlier release could have saved that.
// allow(slow-guard): the fixture should be checked as a request would be.
fn save_strangers(shape: Shape) {
  database = saved_state.Database<Fixture>.new()
  with saved_state.Store = database.open() {
    launch = Launch { terms: shape.terms(Clock.now() + 24h) }
    database.change(rules.no_caller(), (saved, _) => saved.launches.put("next", launch))
    for first in 0..households by 1_000 {
      database.change(rules.no_caller(), (saved, _) => {
        for household in first..first + 1_000 {
          form = Form { flat_type: shape.long_name(0), people: [shape.person(household * 12 + 11)] }
          stranger: Text = "stranger{household}"
          saved.applications.put(("next", stranger), Private(stranger, Application { form }))
        }
      })
    }

    database.close()
  }
}

fn save_rejected(shape: Shape, household: Str) {
  database = saved_state.Database<Fixture>.new()
  with saved_state.Store = database.open() {
    database.change(rules.no_caller(), (saved, _) => {
      var rng = random.new(0)
      rejected = Application { form: shape.form(households, edit rng), rejection: "No payslip" }
      saved.applications.put((shape.name, household), Private(household, rejected))
    })

    database.close()
  }
}

fn start(shape: Shape) -> exec.Child { start_with_memory(shape.memory_limit) }

// Starts the server, and waits until it says that it's ready.
pub fn start_with_memory(limit: Str) -> exec.Child {
  program = settings.program("PROGRAM") else panic("PROGRAM isn't set")
  options = exec.Start {
    output: :pipe,
    error: :inherit,
    env: [
      exec.Variable { name: "ADMIN_NAME", value: "officer" },
      exec.Variable { name: "ADMIN_PASSWORD", value: "a long password" },
      exec.Variable { name: "STET_MEMORY", value: limit },
    ],
    overrides: exec.any_environment(),
  }

  :started(server) = exec.start(program, options) else panic("the server didn't start")
  if Exec.stream(server, :output)?.next() is none { panic("the server didn't start") }
  server
}

data Session is Json { token: Text }
data NewLaunch is Json { id: Text }
data Filed is Json { household: Text }
pub data Listed is Json { household: Text, position: Int, outcome: Text, waiting_number: Int? }
data Change is Json { household: Text, event: Text }

pub fn sign_in(route: Str, name: Str) -> web.Client {
  url = settings.url("URL") else panic("URL isn't set")
  api = web.Client { site: web.site(url) }
  login = json.object().put("name", name).put("password", "a long password").finish()
  session = api.post_json<Session>("/{route}", login)
  web.Client { ..api, auth: web.bearer_from_secret(copy session.token, url) }
}

fn await_draw(api: web.Client, shape: Shape) {
  for _ in 0..600 {
    if api.send("/launches/{shape.name}/draw", web.Request {}).status() == 200 { return }
    _ = tasks.sleep(500ms)
  }

  panic("the launch wasn't drawn")
}

pub fn list_all<T: Json + Copy + Owned>(api: web.Client, id: Str, route: Str) -> List<T> {
  var items = List<T>(), cursor = ""
  loop {
    page = api.get_json<Listing<T>>("/launches/{id}/{route}?limit=200&from={cursor}")
    items.extend(page.items)
    cursor = page.next else return items
  }
}

fn check_results(api: web.Client, shape: Shape) -> List<Listed> {
  results = list_all<Listed>(api, shape.name, "results")
  distinct = Set.of(results.map(listed => listed.household)).size
  if results.size != households or distinct != households {
    panic("a household is lost or repeated")
  }

  for at, listed in results {
    if listed.position != at % (households / shape.popular_types) + 1 { panic("a queue has a gap") }
  }

  placed = results.count(listed => listed.has_place())
  if placed != shape.popular_types * flats { panic("the places don't add up to the flats") }

  var waiting = 0
  for listed in results {
    if listed.position == 1 { waiting = 0 }
    if listed.outcome != "waiting" { continue }
    waiting += 1
    if listed.waiting_number != waiting { panic("a waiting list has a gap") }
  }

  results
}

pub fn Listed.has_place(self) -> Bool { @outcome is "reserved" | "general" }

fn disqualify_in_time(officer: web.Client, shape: Shape, household: Str) {
  (reason, began) =
    (json.object().put("reason", shape.letter.repeat(500)).finish(), Clock.monotonic())
  _ = officer.post(
    "/launches/{shape.name}/applications/{household}/disqualification",
    :json(reason),
  )
  took = Clock.monotonic() - began
  Log.line("a departure took {took}")
  if took > 10s { panic("a departure took over ten seconds") }
}

// The first winner and the first who waits leave at the same time.
fn check_departures(officer: web.Client, shape: Shape, before: [Listed]) {
  waiting = before.find_where(listed => not listed.has_place()) else panic("it's oversubscribed")
  leavers = [0, waiting]
  _ = tasks.map_index(2, at => disqualify_in_time(officer, shape, before[leavers[at]].household))
  for at, now in check_results(officer, shape) {
    if (now.outcome == "disqualified") != leavers.has(at) { panic("the wrong household left") }
    if at > 0 and before[at].has_place() and not now.has_place() { panic("a place was lost") }
  }
}

// In the next launch, a new account can list the people of the first who waited, which has left by
// now, and not those of a winner or of one that still waits.
fn check_next_launch(officer: web.Client, shape: Shape, results: [Listed]) {
  next = officer.post_json<NewLaunch>("/launches", json.encode(shape.terms(Clock.now() + 1h)))
  newcomer = sign_in("join", "newcomer")
  left = results.find_where(listed => not listed.has_place()) else panic("it's oversubscribed")
  last = results.find_last_where(listed => not listed.has_place()) else panic("it's oversubscribed")
  var rng = random.new(0)
  for (at, expected) in [(1, 409), (last, 409), (left, 200)] {
    household = results[at].household.to_int() else panic("the fixture's ids are numbers")
    request = web.Request {
      method: "PUT",
      body: :json(json.encode(shape.form(household, edit rng))),
    }

    if newcomer.send("/launches/{next.id}/application", request).status() != u16(expected) {
      panic("the wrong people are taken")
    }
  }
}

pub fn stop(take server: exec.Child) {
  if exec.stop(server, :term, 60s) is not :exited(0) { panic("the server didn't stop cleanly") }
}

pub fn check_draw(shape: Shape) {
  save_fixture(shape)
  var server = start(shape)
  _ = tasks.sleep(500ms)
  _ = exec.stop(server, :kill, 0s)

  server = start(shape)
  officer = sign_in("login", "officer")
  await_draw(officer, shape)
  results = check_results(officer, shape)
  _ = officer.get("/launches/{shape.name}/applications?limit=200")
  wanted = json.object().put("nric", shape.person(0).nric).finish()
  _ = officer.post("/launches/{shape.name}/applications/search", :json(wanted))
  check_departures(officer, shape, results)
  check_next_launch(officer, shape, results)
  stop(server)
}

pub fn check_passing_over(shape: Shape) {
  save_fixture(shape)
  save_strangers(shape)
  var server = start(shape)
  officer = sign_in("login", "officer")
  await_draw(officer, shape)
  before = check_results(officer, shape)
  disqualify_in_time(officer, shape, before[0].household)
  _ = exec.stop(server, :kill, 0s)

  server = start(shape)
  for at, now in list_all<Listed>(officer, shape.name, "results") {
    is_right = if before[at].has_place() { now.has_place() } else { now.outcome == "passed_over" }
    if at > 0 and not is_right { panic("the wrong households were passed over") }
  }

  changes = list_all<Change>(officer, shape.name, "changes")
  passed_over =
    Set.of(changes.filter(change => change.event == "passed_over").map(change => change.household))
  if passed_over.size != households - flats or changes.size != passed_over.size + 1 {
    panic("a change is lost or repeated")
  }

  stop(server)
}

fn count_saved_applications() -> Int {
  with saved_state.Store = state.database.open() {
    count = state.database.state().applications.size()
    state.database.close()
    count
  }
}

pub fn check_removal(shape: Shape) {
  save_fixture(shape, review_time: 1h, rejection: "Made up.")
  var server = start(shape)
  officer = sign_in("login", "officer")
  wanted =
    json.object().put("nric", shape.person(households * 12 - 1).nric).put("rejected", true).finish()
  found = officer.post_json<Listing<Filed>>("/launches/{shape.name}/applications/search", wanted)
  if found.items != [Filed { household: "{households - 1}" }] {
    panic("the wrong application was found")
  }

  _ = officer.request("/launches/{shape.name}", web.Request { method: "DELETE" })
  _ = exec.stop(server, :kill, 0s)

  // No route shows what's left, so this stops the server to look.
  for seconds in [5, 20, 60] {
    server = start(shape)
    _ = tasks.sleep(1s * seconds)
    stop(server)
    if count_saved_applications() == 0 { return }
  }

  panic("the rejected applications weren't deleted")
}

type Review = reject | take_back

// The launch is full, so a rejection can be taken back only once another has made room.
pub fn check_taking_back(shape: Shape) {
  save_fixture(shape, review_time: 1h)
  save_rejected(shape, "extra")
  server = start(shape)
  officer = sign_in("login", "officer")
  reason = json.object().put("reason", shape.letter.repeat(500)).finish()
  for (review, household, expected) in [
    (Review.take_back, "extra", 409),
    (:reject, "0", 204),
    (:take_back, "extra", 204),
    (:take_back, "0", 409),
  ] {
    request = match review {
      :reject => web.Request { method: "POST", body: :json(reason) }
      :take_back => web.Request { method: "DELETE" }
    }

    began = Clock.monotonic()
    reply = officer.send("/launches/{shape.name}/applications/{household}/rejection", request)
    Log.line("a review took {Clock.monotonic() - began}")
    if reply.status() != u16(expected) { panic("a review in a full launch got the wrong answer") }
  }

  stop(server)
}

fn main() { check_draw(:chained) }
