// The stored data, and the rules that every change to it has to follow.
import error
import server/private_rows { Private }
import server/saved_state { Tx }
import server/store
import ./application { Application }
import ./terms { Terms }

pub const administrator_role = 1

pub data Launch { terms: Terms }

pub fn Launch.is_open(self, now: Moment) -> Bool { now < @terms.closes_at }

// A launch's id, and the id of a household's account.
pub type HouseholdKey = (Text, Text)

pub data ApplicationIndexes { person: store.Index<(Text, Text)> }  // by launch and NRIC

pub ApplicationIndexes is store.Indexes<HouseholdKey, Private<Application>> {
  fn add_keys(edit self, key: HouseholdKey, stored: Private<Application>) {
    applied = stored.read_for_index(@person)
    if not applied.stands() { return }
    for person in applied.form.people { @person.add_unique((key.0, person.nric)) }
  }
}

pub type State {
  pub launches: store.Table<Text, Launch> = store.Table(),
  pub applications: store.Table<HouseholdKey, Private<Application>, store.InMemory, ApplicationIndexes> =
    store.Table(),
}

pub State is store.Tables

pub const database = saved_state.Database<State>.new()

pub fn State.launch(self, id: Str) -> Launch { error.found(@launches.get(id)) }

pub fn State.open_launch(self, id: Str, now: Moment) -> Launch {
  launch = @launch(id)
  if not launch.is_open(now) {
    fail error.conflict("The launch has closed.", code: "closed")
  }

  launch
}

pub State is saved_state.Stored {
  keeps_members = true

  fn rules(before: State, after: State, edit tx: Tx) {
    // A new table won't compile until it's listed here. Give it rules too.
    State { launches: _, applications: _ } = after
    guard_launches(before, after, edit tx)
    guard_applications(before, after, edit tx)
  }
}

fn guard_launches(before: State, after: State, edit tx: Tx) {
  by_administrator = after.launches.all_changes(before.launches, (_, was, now) => {
    (was is not none and now is not none) or tx.role >= administrator_role
  })

  tx.guard_rule("only an administrator adds or removes a launch", by_administrator)

  terms_are_fixed = after.launches.all_changes(before.launches, (_, was, now) => {
    was is none or now is none or was?.terms == now?.terms
  })

  tx.guard_rule("a launch's terms never change", terms_are_fixed)
}

fn guard_applications(before: State, after: State, edit tx: Tx) {
  in_time = after.applications.all_changes(before.applications, ((id, _), _, _) => {
    before.launches.get(id) is some(launch) and launch.is_open(tx.now)
  })

  tx.guard_rule("applications change only while their launch is open", in_time)

  by_owner = after.applications.all_changes(before.applications, ((_, household), was, now) => {
    may_edit = household == tx.user_id or (tx.role >= administrator_role and is_rejection(was, now))
    may_edit and (now is none or now?.owner == household)
  })

  tx.guard_rule("an application is only changed by its household, or rejected", by_owner)

  within_limit = after.applications.all_changes(before.applications, ((id, _), _, _) => {
    after.applications.count_under(id) <= 100_000
  })

  tx.guard_rule(
    "a launch has at most 100,000 applications",
    within_limit,
    message: "The launch can't take more applications.",
  )
}

// Whether an edit rejects an application, and leaves what the household declared as it was.
fn is_rejection(was: Private<Application>?, now: Private<Application>?) -> Bool {
  (some(old_row), some(new_row)) = (was, now) else return false
  reader = private_rows.read_as(old_row.owner)
  new_row.read(reader) is some(edited)
    and not edited.stands()
    and old_row.read(reader)?.form == edited.form
}
