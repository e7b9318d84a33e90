// Who may look inside a household's rows. A claim in main.stet lists every way in.
import error
import server/http { SignedIn, Staff }
import server/jobs { Job }
import server/private_rows { Private }
import server/saved_state { Tx }
import ./application { Application }
import ./draw { Entry, Placing }
import ./state { administrator_role, open_row, State }
import ./terms { Terms }

pub fn read_as_household<T: Copy>(caller: SignedIn<Text>, stored: Private<T>) -> T? {
  claim (result is not none) == (stored.owner == caller.id)

  stored.read(private_rows.read_as(caller.id))
}

pub fn read_as_administrator<T: Copy>(_: Staff<Text>, stored: Private<T>) -> T { open_row(stored) }

// An administrator could reject their rivals.
pub fn check_may_apply(tx: Tx) {
  if tx.role >= administrator_role {
    fail error.forbidden("An administrator's account can't apply.")
  }
}

// An earlier release let administrators apply, and this would be a way to do so again.
pub fn check_may_take_back(tx: Tx, household: Str) {
  if household == tx.user_id {
    fail error.forbidden("Only another administrator can take this rejection back.")
  }
}

// Fails with 404 unless the caller has applied in this launch, and it hasn't been removed.
pub fn own_application(state: State, caller: SignedIn<Text>, launch_id: Str) -> Application {
  if not state.launches.has(launch_id) { fail error.not_found() }
  stored = error.found(state.applications.get((launch_id, caller.id)))
  error.found(read_as_household(caller, stored))
}

pub fn own_placing(state: State, caller: SignedIn<Text>, launch_id: Str) -> Placing {
  stored = error.found(state.placings.get((launch_id, caller.id)))
  error.found(read_as_household(caller, stored))
}

// A draw's job gets what each standing application asks for, and not who is in it.
pub fn entries_to_draw(state: State, job: Job<Text>, offered: Terms) -> List<Entry> {
  claim result.all_distinct(entry => entry.household)
  claim every entry in result {
    state.applications.row((job.value, entry.household)) is some(stored)
      and is_entry_of(entry, open_row(stored), offered)
  }

  claim every (id, household), stored in state.applications.contents() {
    if id == job.value and open_row(stored).stands() {
      result.any(entry => entry.household == household)
    }
  }

  var entries = List<Entry>()
  for row in state.applications.all().under(job.value) {
    invariant every entry in entries { not _rest.rows_left().has((job.value, entry.household)) }
    invariant every (id, household), stored in state.applications.contents() {
      if id == job.value and open_row(stored).stands() {
        _rest.rows_left().has((id, household)) or entries.any(entry => entry.household == household)
      }
    }

    stored = row.value()
    applied = open_row(stored)
    if not applied.stands() { continue }
    entries.push(applied.form.entry(row.key().1, offered))
  }

  entries
}

spec fn is_entry_of(entry: Entry, applied: Application, offered: Terms) -> Bool {
  applied.stands() and applied.form.is_entered_as(entry, offered)
}
