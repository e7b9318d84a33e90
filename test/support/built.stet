// Starts the built server, and calls it. A script is run in an empty folder, with the program's
// path in PROGRAM and its address in URL.
import exec
import json { Json }
import settings
import tasks
import web
import /src/paging { Listing }
import ./crowds { Crowd, households }

// Starts the server, and waits until it says that it's ready.
pub fn start(memory_limit: Str) -> exec.Child {
  program = settings.program("PROGRAM") else panic("PROGRAM isn't set")
  options = exec.Start {
    output: :pipe,
    error: :inherit,
    env: [
      exec.Variable { name: "ADMIN_NAME", value: "officer" },
      exec.Variable { name: "ADMIN_PASSWORD", value: "a long password" },
      exec.Variable { name: "STET_MEMORY", value: memory_limit },
    ],
    overrides: exec.any_environment(),
  }

  :started(server) = exec.start(program, options) else panic("the server didn't start")
  if Exec.stream(server, :output)?.next() is none { panic("the server didn't start") }
  server
}

pub fn stop(take server: exec.Child) {
  if exec.stop(server, :term, 60s) is not :exited(0) { panic("the server didn't stop cleanly") }
}

pub fn kill(take server: exec.Child) { _ = exec.stop(server, :kill, 0s) }

data Session is Json { token: Text }

pub fn sign_in(route: Str, name: Str) -> web.Client {
  url = settings.url("URL") else panic("URL isn't set")
  api = web.Client { site: web.site(url) }
  login = json.object().put("name", name).put("password", "a long password").finish()
  session = api.post_json<Session>("/{route}", login)
  web.Client { ..api, auth: web.bearer_from_secret(copy session.token, url) }
}

// ## Results

pub data Listed is Json { household: Text, position: Int, outcome: Text, waiting_number: Int? }

pub fn Listed.has_place(self) -> Bool { @outcome is "reserved" | "general" }

pub fn await_draw(api: web.Client, crowd: Crowd) {
  for _ in 0..600 {
    if api.send("/launches/{crowd.launch_id()}/draw", web.Request {}).status() == 200 { return }
    _ = tasks.sleep(500ms)
  }

  panic("the launch wasn't drawn")
}

pub fn list_all<T: Json + Copy + Owned>(api: web.Client, crowd: Crowd, route: Str) -> List<T> {
  var items = List<T>(), cursor = ""
  loop {
    page = api.get_json<Listing<T>>("/launches/{crowd.launch_id()}/{route}?limit=200&from={cursor}")
    items.extend(page.items)
    cursor = page.next else return items
  }
}

// Returns the results, once it has checked that the queues and the places add up.
pub fn check_results(api: web.Client, crowd: Crowd) -> List<Listed> {
  results = list_all<Listed>(api, crowd, "results")
  distinct = Set.of(results.map(listed => listed.household)).size
  if results.size != households or distinct != households {
    panic("a household is lost or repeated")
  }

  for at, listed in results {
    if listed.position != at % (households / crowd.popular_types) + 1 { panic("a queue has a gap") }
  }

  placed = results.count(listed => listed.has_place())
  if placed != crowd.popular_types * crowd.flats { panic("the places don't add up to the flats") }

  var waiting = 0
  for listed in results {
    if listed.position == 1 { waiting = 0 }
    if listed.outcome != "waiting" { continue }
    waiting += 1
    if listed.waiting_number != waiting { panic("a waiting list has a gap") }
  }

  results
}

// ## Departures

pub type Departure = decline | disqualify(household: Text)

// Returns the status, if there's an answer.
pub fn depart(caller: web.Client, crowd: Crowd, departure: Departure) -> u16? {
  request = web.Request { method: "POST", timeout: 60s }
  match departure {
    :decline => caller.send("/launches/{crowd.launch_id()}/decline", request).status()
    :disqualify(household) => {
      reason = json.object().put("reason", crowd.reason()).finish()
      path: Url = "/launches/{crowd.launch_id()}/applications/{household}/disqualification"
      caller.send(path, web.Request { ..request, body: :json(reason) }).status()
    }
  }
}

// It has to be saved within ten seconds. Returns how long it took.
pub fn depart_in_time(caller: web.Client, crowd: Crowd, departure: Departure) -> Duration {
  began = Clock.monotonic()
  status = depart(caller, crowd, departure)
  took = Clock.monotonic() - began
  if status != 204 { panic("a departure got {status}") }
  if took > 10s { panic("a departure took {took}") }
  took
}

pub data Tally is Json { departed: Int, general_filled: Int }
data Totals is Json { flat_types: List<Tally> }

// The first flat type's totals.
pub fn tally(api: web.Client, crowd: Crowd) -> Tally {
  api.get_json<Totals>("/launches/{crowd.launch_id()}/draw").flat_types[0]
}
