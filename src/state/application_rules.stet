// How an application may change. rules.stet gives each of these rules its name.
part of state

// A late review has to leave the launch saved as closed, so that its household can't undo it.
fn is_in_time(before: State, after: State, tx: Tx) -> Bool {
  after.applications.all_changes(before.applications, ((id, _), was, now) => {
    launch = before.launches.get(id) else return deletes_rejected(was, now)
    if launch.is_open(tx.now) { return true }
    launch.awaits_draw(tx.now)
      and is_review(was, now, tx)
      and after.launches.get(id)?.stage is some(:closed)
  })
}

fn is_by_owner(before: State, after: State, tx: Tx) -> Bool {
  after.applications.all_changes(before.applications, ((id, household), was, now) => {
    if not before.launches.has(id) and deletes_rejected(was, now) { return true }
    may_edit = household == tx.user_id or is_review(was, now, tx)
    may_edit and (now is none or now?.owner == household)
  })
}

// Whether an administrator rejects an application or takes that back, and leaves what it declared
// as it was.
fn is_review(was: Private<Application>?, now: Private<Application>?, tx: Tx) -> Bool {
  (some(old_row), some(new_row)) = (was, now) else return false
  reader = private_rows.read_as(old_row.owner)
  tx.role >= administrator_role
    and new_row.read(reader) is some(edited)
    and old_row.read(reader)?.form == edited.form
}

// This is all that may happen to a removed launch's applications.
fn deletes_rejected(was: Private<Application>?, now: Private<Application>?) -> Bool {
  is_rejected(was) and now is none
}

fn is_rejected(row: Private<Application>?) -> Bool {
  stored = row else return false
  stored.read(private_rows.read_as(stored.owner)) is some(applied) and not applied.stands()
}

// Taking back the rejection of their own application would be the same as sending it again.
fn is_impartial(before: State, after: State, tx: Tx) -> Bool {
  tx.role < administrator_role
    or after.applications.all_changes(before.applications, ((_, household), was, now) => {
      now is none or (is_review(was, now, tx) and (household != tx.user_id or is_rejected(now)))
    })
}

// One for another flat type would stop the draw.
fn asks_for_offered(before: State, after: State) -> Bool {
  after.applications.all_changes(before.applications, ((id, _), _, now) => {
    stored = now else return true
    applied = stored.read(private_rows.read_as(stored.owner)) else return false
    not applied.stands()
      or after.launches.read(id, launch => applied.form.mismatch(launch.terms) is none) == true
  })
}

// This isn't a unique index, since applications that an earlier release saved may overlap.
fn lists_nobody_taken(before: State, after: State) -> Bool {
  after.applications.all_changes(before.applications, (key, _, now) => {
    stored = now else return true
    applied = stored.read(private_rows.read_as(stored.owner)) else return false
    not applied.stands() or not after.is_taken(key, applied.form)
  })
}

// It would make that household taken, and so cost it its turn. What an earlier release saved may
// already do that.
fn spares_who_waits(before: State, after: State) -> Bool {
  after.applications.all_changes(before.applications, ((_, account), _, now) => {
    stored = now else return true
    applied = stored.read(private_rows.read_as(stored.owner)) else return false
    not applied.stands() or not after.lists_one_who_waits(account, applied.form)
  })
}

// Rejected ones don't count, so an administrator can clear a launch that's full of made-up ones.
fn is_within_limit(before: State, after: State, limit: Int) -> Bool {
  after.applications.all_changes(before.applications, ((id, _), _, _) => {
    after.standing_count(id) <= limit
  })
}
