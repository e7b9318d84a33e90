// Has 40 holders in the largest queue decline at once, on the built server, for each way of
// declaring quotas.
//
// Unlike in largest.stet, each household has a real account, and the ids are as long as real ones.
import io
import json { Json }
import random
import tasks
import web
import server/members
import server/private_rows { Private }
import server/rules
import server/saved_state
import server/store
import /src/application { Application, Form, Person }
import /src/draw { Entry, Placing }
import /src/state { HouseholdKey, Launch }
import /src/terms { Flats, FlatType, Name, Quota, Terms }
import ./largest { Listed }
import ./support/made_up { nric_of }

const households = 100_000
const next_launch_id = "0668a2149cadb8acfbe7488d556b5899"
const launch_id = "0668a13e093c8031e856a9e965ee4fd7"

// Which of sixteen quotas each household declares. In `chained` it's two neighbors, so that seating
// it takes a long chain of moves. In `nested` it's the first few, so that those who declare only
// one keep moving the others along. In `scattered` it's any of them, and the later ones are rarer.
pub type Declared = no_quota | every_quota | chained | nested | scattered

fn quota_name(at: Int) -> Name { "a quota, numbered {at.zero_pad(2)}" }

fn Declared.terms(self, flats: Flats, closes_at: Moment) -> Terms {
  count = if self is :no_quota { 0 } else { 16 }
  quotas = List.filled_by(count, at => Quota { name: quota_name(at), percent: 6 })
  Terms { name: "Tengah", closes_at, flat_types: [FlatType { name: "4-room", flats, quotas }] }
}

fn Declared.quotas(self, edit rng: random.Rng) -> List<Int> {
  match self {
    :no_quota => []
    :every_quota => List.filled_by(16, at => at)
    :chained => {
      first = min(rng.below(15), rng.below(15))
      [first, first + 1]
    }
    :nested => List.filled_by(1 + rng.below(16), at => at)
    :scattered => List.filled_by(16, at => at).filter(at => rng.below(2 + at * at) == 0)
  }
}

// allow(slow-guard): the fixture should be checked as a request would be.
fn Declared.form(self, household: Int) -> Form {
  var rng = random.new(u64(household))
  people = List.filled_by(3, at => {
    number = nric_of(household * 3 + at)
    Person { name: "Tan Mei Ling {number[..8]}", nric: number }
  })

  Form { flat_type: "4-room", quotas: @quotas(edit rng).map(quota_name), people }
}

// The accounts share one password's hash, and the rows go straight into the server's tables.
type Fixture {
  launches: store.Table<Text, Launch> = store.Table(),
  applications: store.Table<HouseholdKey, Private<Application>> = store.Table(),
  placings: store.Table<HouseholdKey, Private<Placing>> = store.Table(),
}

Fixture is store.Tables

Fixture is saved_state.Stored {
  keeps_members = true

  fn rules(_before: Fixture, _after: Fixture, edit _tx: saved_state.Tx) {}
}

const database = saved_state.Database<Fixture>.new()

fn save_accounts() -> List<Text> {
  password = members.hash_password("a long password", database)
  var ids = List<Text>()
  for first in 0..households by 1_000 {
    ids.append(database.change(rules.no_caller(), (_, tx) => {
      var added = List<Text>()
      for household in first..first + 1_000 {
        added.push(members.add_account(edit tx, "household{household}", password, database).id)
      }

      added
    }))
  }

  ids
}

// Saves a launch that has been drawn, and returns the names of the accounts in its queue, in order.
// If it's deserted, all who wait have applied in a second launch.
fn save_fixture(declared: Declared, flats: Flats, is_deserted: Bool = false) -> List<Text> {
  with saved_state.Store = database.open() {
    (ids, offered) = (save_accounts(), declared.terms(flats, Clock.now()))
    numbers = Map.of_pairs(List.filled_by(households, at => (ids[at], at)))
    entries = List.filled_by(households, at => declared.form(at).entry(ids[at], offered))
    drawn = draw.draw_launch(offered, "seed", entries)
    queue = drawn.placings.map(((id, _)) => numbers.get(id) else panic("it has an account"))
    launch = Launch { terms: offered, stage: :drawn("seed", drawn.tallies) }
    next = Launch { terms: declared.terms(flats, Clock.now() + 24h) }
    database.change(rules.no_caller(), (saved, _) => {
      saved.launches.put(launch_id, launch)
      saved.launches.put(next_launch_id, next)
    })

    for first in 0..households by 1_000 {
      database.change(rules.no_caller(), (saved, _) => {
        for at in first..first + 1_000 {
          (id, placing) = drawn.placings[at]
          applied = Private(id, Application { form: declared.form(queue[at]) })
          saved.applications.put((launch_id, id), applied)
          saved.placings.put((launch_id, id), Private(id, placing))
          if is_deserted and placing.outcome is :waiting(_) {
            saved.applications.put((next_launch_id, id), applied)
          }
        }
      })
    }

    database.close()
    queue.map(household => "household{household}")
  }
}

data Tally is Json { departed: Int, general_filled: Int }
data Totals is Json { flat_types: List<Tally> }

fn tally(api: web.Client) -> Tally {
  api.get_json<Totals>("/launches/{launch_id}/draw").flat_types[0]
}

fn decline(holder: web.Client) -> u16? {
  holder.send("/launches/{launch_id}/decline", web.Request { method: "POST", timeout: 60s })
    .status()
}

fn decline_in_time(holder: web.Client) -> Duration {
  began = Clock.monotonic()
  status = decline(holder)
  took = Clock.monotonic() - began
  if status != 204 { panic("a decline got {status}") }
  if took > 10s { panic("a decline took {took}") }
  took
}

fn check_burst(declared: Declared) {
  flats = 10_000
  queue = save_fixture(declared, flats)
  server = largest.start_with_memory("2G")
  holders = queue[..40].map(name => largest.sign_in("login", name))
  times = tasks.map_index(40, at => decline_in_time(holders[at]))
  Log.line("{declared}: the last of 40 declines took {times.max() else 0s}")

  officer = largest.sign_in("login", "officer")
  results = largest.list_all<Listed>(officer, launch_id, "results")
  if tally(officer).departed != 40 or results[..40].any(listed => listed.outcome != "declined") {
    panic("the wrong households left")
  }

  if results.count(listed => listed.has_place()) != flats {
    panic("the places don't add up to the flats")
  }

  if declared is :no_quota
      and results[flats..flats + 40].any(listed => listed.outcome != "general") {
    panic("the wrong households moved up")
  }

  largest.stop(server)
  io.remove_tree("data")
}

// One decline passes over everyone who waits. It's tried first with too little memory, where it may
// be refused. The limits are in MB.
pub fn check_memory(declared: Declared, flats: Flats, too_little: Int, enough: Int) {
  queue = save_fixture(declared, flats, is_deserted: true)
  var server = largest.start_with_memory("{too_little}M")
  holder = largest.sign_in("login", queue[0])
  status = decline(holder)
  if status is not some(204 | 500 | 503 | 507) { panic("short of memory, a decline got {status}") }
  is_saved = holder.get_json<Listed>("/launches/{launch_id}/result").outcome == "declined"
  if status != 500 and is_saved != (status == 204) { panic("a decline's answer was wrong") }
  largest.stop(server)

  server = largest.start_with_memory("{enough}M")
  if not is_saved and decline(holder) != 204 { panic("with enough memory, a decline was refused") }
  Tally { departed, general_filled } = tally(holder)
  if departed != households - flats + 1 or (declared is :no_quota and general_filled != flats - 1) {
    panic("the wrong households left")
  }

  largest.stop(server)
  io.remove_tree("data")
}

fn main() {
  for declared in Declared.all { check_burst(declared) }
}
