// Has the built server pass over the largest waiting list, all 90,000 of it, in one departure.
import json { Json }
import /src/application { Application, Form }
import /src/state { Launch }
import ./support/built { Listed }
import ./support/crowds { Crowd, households }
import ./support/fixture

const crowd = Crowd { declared: :chained, bulk: :large }
const memory = "1100M"

data Change is Json { household: Text, event: Text }

// In an open launch, a stranger lists each household's last person, which is the slowest to find.
// Only an earlier release could have saved that.
// allow(slow-guard): the fixture should be checked as a request would be.
fn save_strangers() {
  (id, launch) = (crowd.next_launch_id(), Launch { terms: crowd.terms(Clock.now() + 24h) })
  fixture.save([(id, launch)], households, (saved, household) => {
    form = Form { flat_type: crowd.flat_type(0), people: [crowd.person(household * 12 + 11)] }
    saved.add_application(id, "stranger{household}", Application { form })
  })
}

fn main() {
  fixture.save_closed(crowd)
  save_strangers()
  var server = built.start(memory)
  officer = built.sign_in("login", "officer")
  built.await_draw(officer, crowd)
  before = built.check_results(officer, crowd)
  took = built.depart_in_time(officer, crowd, :disqualify(before[0].household))
  Log.line("a departure took {took}")
  built.kill(server)

  server = built.start(memory)
  for at, now in built.list_all<Listed>(officer, crowd, "results") {
    is_right = if before[at].has_place() { now.has_place() } else { now.outcome == "passed_over" }
    if at > 0 and not is_right { panic("the wrong households were passed over") }
  }

  changes = built.list_all<Change>(officer, crowd, "changes")
  passed_over =
    Set.of(changes.filter(change => change.event == "passed_over").map(change => change.household))
  if passed_over.size != households - crowd.flats or changes.size != passed_over.size + 1 {
    panic("a change is lost or repeated")
  }

  built.stop(server)
}
