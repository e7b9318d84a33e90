// How an application may change. rules.stet gives each of these rules its name.
part of state

// A late review has to leave the launch saved as closed, so that its household can't undo it.
fn is_in_time(before: State, after: State, tx: Tx) -> Bool {
  after.applications.all_changes(before.applications, ((id, _), was, now) => {
    launch = before.launches.get(id) else return deletes_rejected(was, now)
    if launch.is_open(tx.now) { return true }
    launch.awaits_draw(tx.now)
      and is_review(was, now, tx)
      and after.launches.get(id)?.stage is some(:closed)
  })
}

fn is_by_owner(before: State, after: State, tx: Tx) -> Bool {
  after.applications.all_changes(before.applications, ((id, household), was, now) => {
    if not before.launches.has(id) and deletes_rejected(was, now) { return true }
    may_edit = household == tx.user_id or is_review(was, now, tx)
    may_edit and (now is none or now?.owner == household)
  })
}

// Whether an administrator rejects an application or takes that back, and leaves what it declared
// as it was.
fn is_review(was: Private<Application>?, now: Private<Application>?, tx: Tx) -> Bool {
  (some(old_row), some(new_row)) = (was, now) else return false
  tx.role >= administrator_role
    and new_row.owner == old_row.owner
    and open_row(new_row).form == open_row(old_row).form
}

// This is all that may happen to a removed launch's applications.
fn deletes_rejected(was: Private<Application>?, now: Private<Application>?) -> Bool {
  is_rejected(was) and now is none
}

fn is_rejected(row: Private<Application>?) -> Bool {
  row is some(stored) and not open_row(stored).stands()
}

// Taking back the rejection of their own application would be the same as sending it again.
fn is_impartial(before: State, after: State, tx: Tx) -> Bool {
  tx.role < administrator_role
    or after.applications.all_changes(before.applications, ((_, household), was, now) => {
      now is none or (is_review(was, now, tx) and (household != tx.user_id or is_rejected(now)))
    })
}

// Tests the form of each application that the change added or edited, and left standing.
fn all_standing_forms(before: State, after: State, rule: fn(HouseholdKey, Form) -> Bool) -> Bool {
  after.applications.all_changes(before.applications, (key, _, now) => {
    stored = now else return true
    applied = open_row(stored)
    not applied.stands() or rule(key, applied.form)
  })
}

// One for another flat type would stop the draw.
fn asks_for_offered(before: State, after: State) -> Bool {
  all_standing_forms(before, after, ((id, _), form) => {
    after.launches.read(id, launch => form.mismatch(launch.terms) is none) == true
  })
}

// This isn't a unique index, since applications that an earlier release saved may overlap.
fn lists_nobody_taken(before: State, after: State) -> Bool {
  all_standing_forms(before, after, (key, form) => not after.is_taken(key, form))
}

// It would make that household taken, and so cost it its turn. What an earlier release saved may
// already do that.
fn spares_who_waits(before: State, after: State) -> Bool {
  all_standing_forms(before, after, ((_, account), form) => {
    not after.lists_one_who_waits(account, form)
  })
}

// Rejected ones don't count, so an administrator can clear a launch that's full of made-up ones.
fn is_within_limit(before: State, after: State, limit: Int) -> Bool {
  after.applications.all_changes(before.applications, ((id, _), _, _) => {
    after.standing_count(id) <= limit
  })
}
