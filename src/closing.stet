// Closes each launch at its time, and draws it in the background.
//
// The seed is saved first, then the placings in batches, and last the change that publishes them.
// After a crash the job starts again from the saved seed, so it saves the same placings.
import codec
import cores
import error
import tasks
import server/http
import server/jobs { Job }
import server/private_rows { Private }
import server/rules
import server/saved_state { Tx }
import ./access
import ./draw { Tally }
import ./state { database, State }

// Each job holds a launch's id.
data Draws {}
Draws is jobs.Queue { name = "draws" }

// Other writers wait while a batch is saved.
const batch_size = 1_000

pub fn add_jobs(edit router: http.Router<Text>) {
  router.background(
    () => jobs.when_due(database, state => state.launches.times(it => it.closes), close)
  )
  router.background(() => {
    options = jobs.Options {
      give_up: :not_ever,
      max_concurrent: 1,
      try_timeout: 30m,
      limits: tasks.Limits { cpu: :total(10m) },
    }

    Draws {}.run(database, :exact, save_placings, publish, options)
  })
}

fn close(edit state: State, edit tx: Tx, id: Str) {
  var launch = state.launch(id)
  if launch.stage is not :open { panic("only an open launch falls due") }
  if tx.now < launch.terms.closes_at { fail error.unavailable() }  // The clock has been set back.
  launch.stage = :drawing(codec.hex(Random.bytes(32)))
  state.launches.put(id, launch)
  Draws {}.add(edit tx, id, id)
}

fn save_placings(job: Job<Text>) -> List<Tally> {
  (id, saved) = (job.value, database.state())
  launch = saved.launch(id)
  :drawing(seed) = launch.stage else panic("a launch is being drawn until its job is done")
  entries = cores.compute(() => access.entries_to_draw(saved, job)) else fail error.unavailable()
  drawn = cores.compute(() => Frozen.of(draw.draw_launch(launch.terms, seed, entries)))
    else fail error.unavailable()
  for batch in drawn.placings.chunks(batch_size) {
    database.change(rules.no_caller(), (state, _) => {
      for (household, placing) in batch {
        state.placings.put((id, household), Private(household, placing))
      }
    })
  }

  drawn.tallies
}

fn publish(edit state: State, edit _tx: Tx, id: Text, tallies: List<Tally>) {
  var launch = state.launch(id)
  :drawing(seed) = launch.stage else panic("a launch is being drawn until its job is done")
  launch.stage = :drawn(seed, tallies)
  state.launches.put(id, launch)
}
