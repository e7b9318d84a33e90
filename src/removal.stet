// Removes a launch at once, and deletes its rejected applications in the background, since there
// may be too many for one change. No route shows an application whose launch is gone.
import error
import server/http
import server/jobs { Job }
import server/rules
import server/saved_state { Tx }
import ./closing
import ./state { database, HouseholdKey, State }

// Each job holds a removed launch's id.
data Removals {}
Removals is jobs.Queue { name = "removals" }

// Other writers wait while a batch is deleted.
const batch_size = 1_000

pub fn add_jobs(edit router: http.Router<Text>) {
  router.background(() => {
    Removals {}.run_calls(database, :exact, delete_applications, jobs.Options {
      give_up: :not_ever,
    })
  })
}

pub fn remove_launch(edit state: State, edit tx: Tx, id: Str) {
  claim if succeeds {
    every household: Text { (old state).standing_form((id, household)) is none }
  }

  closing.check_awaits_draw(state.launch(id), tx.now)
  if state.has_standing(id) {
    fail error.conflict("Households have already applied.", code: "has_applications")
  }

  state.launches.remove(id)
  Removals {}.add(edit tx, id, id)
}

fn delete_applications(job: Job<Text>) {
  id = job.value
  while database.state().applications.count_under(id) > 0 {
    database.change(rules.no_caller(), (state, _) => {
      if state.launches.has(id) or state.has_standing(id) {
        panic("a launch is removed for good, and with no standing application")
      }

      spec start = state.applications
      for key in next_batch(state, id) {
        invariant every other: HouseholdKey {
          state.applications.row(other) is none
            or identical(state.applications.row(other), start.row(other))
        }

        state.applications.remove(key)
      }
    })
  }
}

fn next_batch(state: State, id: Str) -> List<HouseholdKey> {
  claim every key in result { key.0 == id }

  state.applications.all().under(id).limit(batch_size).keys()
}
