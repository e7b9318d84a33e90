// The stored data: its tables, their indexes, and what's counted from them. Its parts have the rest:
// - refusals: the lookups and checks with which several routes refuse a request.
// - taken: who is taken, and who waits.
// - rules: the list of rules that every change has to follow. The three parts after it define them.
part state/refusals, state/taken, state/rules
part state/launch_rules, state/application_rules, state/result_rules

import error
import server/private_rows { Private }
import server/saved_state { Tx }
import server/store
import ./allocation { Departure }
import ./application { Application, Form }
import ./draw { Placing, Tally }
import ./shares
import ./terms { FlatType, Terms }

pub const administrator_role = 1

// `closed` is the time for review. It's saved so that setting the clock back can't reopen a launch.
pub type Stage = open | closed | drawing(seed: Text) | drawn(seed: Text, tallies: List<Tally>)
pub data Launch { terms: Terms, stage: Stage = :open }

// These take both tests, since the stage may be changed late, and the clock may be set back.
pub fn Launch.is_open(self, now: Moment) -> Bool { @stage is :open and now < @terms.closes_at }

pub fn Launch.awaits_draw(self, now: Moment) -> Bool {
  // Nothing is reviewed from `draws_at` on, or once there's a seed to work the queue out from.
  claim if now >= (@terms.draws_at else @terms.closes_at) { not result }
  claim if @stage is :drawing(_) | :drawn(_, _) { not result }

  @stage is :open | :closed and now < @terms.draw_time()
}

pub data DrawTime {}
pub data LaunchIndexes { closes: store.Due, draws: store.Due<DrawTime> }

pub LaunchIndexes is store.Indexes<Text, Launch> {
  fn add_keys(edit self, _id: Text, launch: Launch) {
    if launch.stage is :open { @closes.add(launch.terms.closes_at) }
    if launch.stage is :open | :closed { @draws.add(launch.terms.draw_time()) }
  }
}

// A launch's id, and the id of a household's account.
pub type HouseholdKey = (Text, Text)

// All but the last have only standing applications.
pub data ApplicationIndexes {
  person: store.Index<Text>,  // by NRIC
  account: store.Index<Text>,
  standing: store.Index<Text>,         // by launch
  rejected_person: store.Index<Text>,  // by NRIC
}

pub ApplicationIndexes is store.Indexes<HouseholdKey, Private<Application>> {
  fn add_keys(edit self, key: HouseholdKey, stored: Private<Application>) {
    claim every text: Text {
      applied = stored.read_for_index(@person)
      @standing.has(text) == ((old @standing).has(text) or (applied.stands() and text == key.0))
        and @account.has(text) == ((old @account).has(text) or (applied.stands() and text == key.1))
        and @person.has(text)
          == ((old @person).has(text) or (applied.stands() and applied.form.lists(text)))
    }

    applied = stored.read_for_index(@person)
    if not applied.stands() {
      for person in applied.form.people { @rejected_person.add(person.nric) }
      return
    }

    @standing.add(key.0)
    @account.add(key.1)
    for done, person in applied.form.people {
      invariant every text: Text {
        @person.has(text)
          == ((old @person).has(text) or any at in 0..done { applied.form.people[at].nric == text })
      }

      @person.add(person.nric)
    }
  }
}

// Each key begins with the launch and the flat type. A position follows, or in `reserved` a quota.
pub data PlacingIndexes {
  queue: store.Index<(Text, Int, Int)>,
  waiting: store.Index<(Text, Int, Int)>,
  reserved: store.Index<(Text, Int, Int)>,
  general: store.Index<(Text, Int)>,
}

pub PlacingIndexes is store.Indexes<HouseholdKey, Private<Placing>> {
  fn add_keys(edit self, key: HouseholdKey, stored: Private<Placing>) {
    placing = stored.read_for_index(@queue)
    @queue.add_unique((key.0, placing.flat_type, placing.position))
    match placing.outcome {
      :waiting(_) => @waiting.add((key.0, placing.flat_type, placing.position))
      :reserved(quota) => @reserved.add((key.0, placing.flat_type, quota))
      :general => @general.add((key.0, placing.flat_type))
      :left(_) => {}
    }
  }
}

// What happened to a household after the results. `by` is the name of whoever disqualified it.
pub type Event = left(Departure) | placed
pub data Change { at: Moment, flat_type: Size, event: Event, by: Text? = none }

// A launch's id, and how many of its changes came before.
pub type ChangeKey = (Text, Int)

pub type State {
  pub launches: store.Table<Text, Launch, store.InMemory, LaunchIndexes> = store.Table(),
  pub applications: store.Table<HouseholdKey, Private<Application>, store.InMemory, ApplicationIndexes> =
    store.Table(),
  pub placings: store.Table<HouseholdKey, Private<Placing>, store.InMemory, PlacingIndexes> =
    store.Table(),
  pub changes: store.Table<ChangeKey, Private<Change>> = store.Table(),
}

pub State is store.Tables

pub const database = saved_state.Database<State>.new()

// Opens any household's row. The claim in main.stet lists the only code that may lead here, so this
// function must never be on that list itself.
pub fn open_row<T>(stored: Private<T>) -> read T {
  stored.read(private_rows.read_as(stored.owner)) else panic("a row's owner can read it")
}

fn State.standing_count(self, id: Str) -> Int { @applications.count_by(it => it.standing, id) }

pub fn State.has_standing(self, id: Str) -> Bool {
  claim result == any key: HouseholdKey { key.0 == id and @standing_form(key) is not none }

  @standing_count(id) > 0
}

// A saved waiting number is the one that was drawn. The present one is counted as it's read, since
// closing the numbers up would rewrite as many as 100,000 rows at each departure.
pub fn State.renumbered(self, id: Str, placing: Placing) -> Placing {
  if placing.outcome is not :waiting(_) { return placing }
  Placing { ..placing, outcome: :waiting(@waiting_number(id, placing)) }
}

pub fn State.waiting_number(self, id: Str, placing: Placing) -> Size {
  waiting = @placings.all_by(it => it.waiting).under((id, placing.flat_type))
  waiting.through((id, placing.flat_type, placing.position)).count()
}
