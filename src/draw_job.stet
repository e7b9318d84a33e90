// Draws each launch in the background, from its `draws_at`.
//
// The seed is saved first, then the placings in batches, and last the change that publishes them.
// After a crash the job starts again from the saved seed, so it saves the same placings.
import codec
import cores
import error
import tasks
import server/http
import server/jobs { Job }
import server/private_rows { Private }
import server/rules
import server/saved_state { Tx }
import ./access
import ./draw { Placing, Tally }
import ./state { database, HouseholdKey, State }

// Each job holds a launch's id.
data Draws {}
Draws is jobs.Queue { name = "draws" }

// Other writers wait while a batch is saved.
const batch_size = 1_000

pub fn add_jobs(edit router: http.Router<Text>) {
  router.background(
    () => jobs.when_due(database, state => state.launches.times(it => it.draws), begin_draw)
  )
  router.background(() => {
    options = jobs.Options {
      give_up: :not_ever,
      max_concurrent: 1,
      try_timeout: 30m,
      limits: tasks.Limits { cpu: :total(10m) },
    }

    Draws {}.run(database, :exact, save_placings, publish, options)
  })
}

fn begin_draw(edit state: State, edit tx: Tx, id: Str) {
  // The seed is drawn now, so nobody could have known it while they could still apply or reject.
  claim if succeeds {
    any Random.bytes(size) returned bytes {
      size == 32
        and state.launches.row(id)?.stage is some(:drawing(seed))
        and seed == codec.hex(bytes)
    }
  }

  // Nor is it the pick of several.
  claim Random.bytes.calls.size <= 1

  var launch = state.launch(id)
  if launch.stage is not (:open | :closed) { panic("a launch is due to be drawn only once") }
  if tx.now < launch.terms.draw_time() { fail error.unavailable() }  // The clock has been set back.
  launch.stage = :drawing(codec.hex(Random.bytes(32)))
  state.launches.put(id, launch)
  Draws {}.add(edit tx, id, id)
}

fn save_placings(job: Job<Text>) -> List<Tally> {
  // What's drawn is this launch's terms, seed and standing applications, from one saved state.
  claim before draw.draw_launch(offered, seed, entries) {
    any access.entries_to_draw(saved, given, terms_of_entries) returned found {
      given.value == job.value
        and entries == found
        and terms_of_entries == offered
        and saved.launches.row(job.value) is some(launch)
        and launch.terms == offered
        and launch.stage is :drawing(chosen)
        and chosen == seed
    }
  }

  // Only that draw's placings are saved, and its totals are what's published.
  claim before save_placing(_, id, household, placing) {
    id == job.value
      and any draw.draw_launch(_, _, _) returned drawn { drawn.placings.has((household, placing)) }
  }

  claim if succeeds {
    any draw.draw_launch(_, _, _) returned drawn { result == drawn.tallies }
  }

  (id, saved) = (job.value, database.state())
  launch = saved.launch(id)
  :drawing(seed) = launch.stage else panic("a launch is being drawn until its job is done")
  entries = cores.compute(() => access.entries_to_draw(saved, job, launch.terms))
    else fail error.unavailable()
  drawn = cores.compute(() => Frozen.of(draw.draw_launch(launch.terms, seed, entries)))
    else fail error.unavailable()
  for first in 0..drawn.placings.size by batch_size {
    database.change(rules.no_caller(), (state, _) => {
      // This also covers a row that's written without `save_placing`.
      claim every key: HouseholdKey {
        state.placings.row(key) == (old state.placings).row(key)
          or any (household, placing) in drawn.placings {
            key == (id, household) and state.placings.row(key) == Private(household, placing)
          }
      }

      batch = drawn.placings[first..].first_items(batch_size)
      for (household, placing) in batch { save_placing(edit state, id, household, placing) }
    })
  }

  drawn.tallies
}

fn save_placing(edit state: State, id: Str, household: Str, placing: Placing) {
  claim state.placings.row((id, household)) == Private(household, placing)
  claim state.placings.differs_only_at(old state.placings, (id, household))

  state.placings.put((id, household), Private(household, placing))
}

fn publish(edit state: State, edit _tx: Tx, id: Text, tallies: List<Tally>) {
  claim if succeeds {
    state.launches.row(id)?.stage is some(:drawn(_, published)) and published == tallies
  }

  var launch = state.launch(id)
  :drawing(seed) = launch.stage else panic("a launch is being drawn until its job is done")
  launch.stage = :drawn(seed, tallies)
  state.launches.put(id, launch)
}
