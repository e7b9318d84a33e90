// Has the built server search a launch of 100,000 rejected applications and then remove it, and
// kills it on the way.
import json { Json }
import tasks
import web
import server/saved_state
import /src/paging { Listing }
import /src/state
import ./support/built
import ./support/crowds { Crowd, households }
import ./support/fixture

const crowd = Crowd { declared: :chained, bulk: :large, popular_types: 8 }
const memory = "700M"

data Filed is Json { household: Text }

fn count_saved_applications() -> Int {
  with saved_state.Store = state.database.open() {
    count = state.database.state().applications.size()
    state.database.close()
    count
  }
}

fn main() {
  fixture.save_closed(crowd, review_time: 1h, rejection: "Made up.")
  var server = built.start(memory)
  officer = built.sign_in("login", "officer")
  wanted =
    json.object().put("nric", crowd.person(households * 12 - 1).nric).put("rejected", true).finish()
  found =
    officer.post_json<Listing<Filed>>("/launches/{crowd.launch_id()}/applications/search", wanted)
  if found.items != [Filed { household: "{households - 1}" }] {
    panic("the wrong application was found")
  }

  _ = officer.request("/launches/{crowd.launch_id()}", web.Request { method: "DELETE" })
  built.kill(server)

  // No route shows what's left, so this stops the server to look.
  for seconds in [5, 20, 60] {
    server = built.start(memory)
    _ = tasks.sleep(1s * seconds)
    built.stop(server)
    if count_saved_applications() == 0 { return }
  }

  panic("the rejected applications weren't deleted")
}
