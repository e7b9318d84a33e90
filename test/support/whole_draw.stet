// Has the built server draw a crowd, kills it on the way, and checks every result that it then
// lists, before and after two departures.
import json { Json }
import tasks
import web
import ./built { Listed }
import ./crowds { Crowd }
import ./fixture

// The store asks for a memory limit of twice its rows, and the draw has to fit in that too.
pub fn check(crowd: Crowd, memory: Str) {
  fixture.save_closed(crowd)
  var server = built.start(memory)
  _ = tasks.sleep(500ms)
  built.kill(server)

  server = built.start(memory)
  officer = built.sign_in("login", "officer")
  built.await_draw(officer, crowd)
  results = built.check_results(officer, crowd)
  _ = officer.get("/launches/{crowd.launch_id()}/applications?limit=200")
  wanted = json.object().put("nric", crowd.person(0).nric).finish()
  _ = officer.post("/launches/{crowd.launch_id()}/applications/search", :json(wanted))
  check_departures(officer, crowd, results)
  check_next_launch(officer, crowd, results)
  built.stop(server)
}

// The first winner and the first who waits leave at the same time.
fn check_departures(officer: web.Client, crowd: Crowd, before: [Listed]) {
  waiting = before.find_where(listed => not listed.has_place()) else panic("it's oversubscribed")
  leavers = [0, waiting]
  times = tasks.map_index(2, at => {
    built.depart_in_time(officer, crowd, :disqualify(before[leavers[at]].household))
  })

  Log.line("two departures took {times}")
  for at, now in built.check_results(officer, crowd) {
    if (now.outcome == "disqualified") != leavers.has(at) { panic("the wrong household left") }
    if at > 0 and before[at].has_place() and not now.has_place() { panic("a place was lost") }
  }
}

data NewLaunch is Json { id: Text }

// In the next launch, a new account can list the people of the first who waited, which has left by
// now, and not those of a winner or of one that still waits.
fn check_next_launch(officer: web.Client, crowd: Crowd, results: [Listed]) {
  next = officer.post_json<NewLaunch>("/launches", json.encode(crowd.terms(Clock.now() + 1h)))
  newcomer = built.sign_in("join", "newcomer")
  left = results.find_where(listed => not listed.has_place()) else panic("it's oversubscribed")
  last = results.find_last_where(listed => not listed.has_place()) else panic("it's oversubscribed")
  for (at, expected) in [(1, 409), (last, 409), (left, 200)] {
    household = results[at].household.to_int() else panic("the fixture's ids are numbers")
    request = web.Request { method: "PUT", body: :json(json.encode(crowd.form(household))) }

    if newcomer.send("/launches/{next.id}/application", request).status() != u16(expected) {
      panic("the wrong people are taken")
    }
  }
}
