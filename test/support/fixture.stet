// Saves a crowd in the store before the server starts. Signing up so many would take hours of
// password hashing, so their rows go straight into the server's tables, without its rules.
import server/members
import server/private_rows { Private }
import server/rules
import server/saved_state
import server/store
import /src/application { Application, Reason }
import /src/draw { Placing }
import /src/state { HouseholdKey, Launch }
import /src/terms { Terms }
import ./crowds { Crowd, households }

pub type Fixture {
  launches: store.Table<Text, Launch> = store.Table(),
  applications: store.Table<HouseholdKey, Private<Application>> = store.Table(),
  placings: store.Table<HouseholdKey, Private<Placing>> = store.Table(),
}

Fixture is store.Tables

Fixture is saved_state.Stored {
  keeps_members = true

  fn rules(_before: Fixture, _after: Fixture, edit _tx: saved_state.Tx) {}
}

const database = saved_state.Database<Fixture>.new()
const batch_size = 1_000

pub fn Fixture.add_application(edit self, id: Str, household: Str, applied: Application) {
  @applications.put((id, household), Private(household, applied))
}

// Saves the launches, and then whatever `add` adds for each number below `count`.
pub fn save(launches: [(Text, Launch)], count: Int, add: pure fn(edit Fixture, Int)) {
  with saved_state.Store = database.open() {
    for (id, launch) in launches {
      database.change(rules.no_caller(), (saved, _) => saved.launches.put(id, launch))
    }

    for first in 0..count by batch_size {
      database.change(rules.no_caller(), (saved, _) => {
        for at in first..min(first + batch_size, count) { add(edit saved, at) }
      })
    }

    database.close()
  }
}

// Saves a launch that has just closed. Its households have no accounts, and their ids are "0", "1"
// and so on.
pub fn save_closed(crowd: Crowd, review_time: Duration = 0s, rejection: Reason? = none) {
  (id, now) = (crowd.launch_id(), Clock.now())
  launch = Launch { terms: Terms { ..crowd.terms(now), draws_at: now + review_time } }
  save([(id, launch)], households, (saved, household) => {
    saved.add_application(id, "{household}", Application { form: crowd.form(household), rejection })
  })
}

// Returns their ids. They share one password's hash.
fn save_accounts() -> List<Text> {
  with saved_state.Store = database.open() {
    password = members.hash_password("a long password", database)
    var ids = List<Text>()
    for first in 0..households by batch_size {
      ids.append(database.change(rules.no_caller(), (_, tx) => {
        var added = List<Text>()
        for household in first..first + batch_size {
          added.push(members.add_account(edit tx, "household{household}", password, database).id)
        }

        added
      }))
    }

    database.close()
    ids
  }
}

// Saves a launch that has been drawn, with a real account for each household, and returns their
// names in the queue's order. If it's deserted, all who wait have applied in a second launch.
pub fn save_drawn(crowd: Crowd, is_deserted: Bool = false) -> List<Text> {
  (ids, offered) = (save_accounts(), crowd.terms(Clock.now()))
  numbers = Map.of_pairs(List.filled_by(households, at => (ids[at], at)))
  entries = List.filled_by(households, at => crowd.form(at).entry(ids[at], offered))
  drawn = draw.draw_launch(offered, "seed", entries)
  queue =
    drawn.placings.map(((household, _)) => numbers.get(household) else panic("it has an account"))
  (id, next_id) = (crowd.launch_id(), crowd.next_launch_id())
  launch = Launch { terms: offered, stage: :drawn("seed", drawn.tallies) }
  next = Launch { terms: crowd.terms(Clock.now() + 24h) }
  save([(id, launch), (next_id, next)], households, (saved, at) => {
    (household, placing) = drawn.placings[at]
    applied = Application { form: crowd.form(queue[at]) }
    saved.add_application(id, household, applied)
    saved.placings.put((id, household), Private(household, placing))
    if is_deserted and placing.outcome is :waiting(_) {
      saved.add_application(next_id, household, applied)
    }
  })

  queue.map(number => "household{number}")
}
