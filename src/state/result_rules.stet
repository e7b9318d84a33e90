// How results and their totals may change. rules.stet gives each of these rules its name.
part of state

// ## Saving the results

fn is_complete(before: State, after: State) -> Bool {
  after.launches.all_changes(before.launches, (id, _, now) => {
    now?.stage is not some(:drawn(_, _))
      or after.placings.count_under(id) == after.standing_count(id)
  })
}

// `is_complete` only counts the results, so without this a rejected household's could make up the
// number.
fn results_fit(before: State, after: State) -> Bool {
  after.placings.all_changes(before.placings, ((id, household), was, now) => {
    stored = now else return false

    // Leaving asks for nothing new, and one change may pass over tens of thousands.
    has_left = stored.owner == household and open_row(stored).outcome is :left(_)
    (was is not none and has_left) or after.fits_application(id, household, stored)
  })
}

// Whether the application stands, and asked for this flat type, and for this quota if there is one.
fn is_asked_for(placing: Placing, applied: Application, offered: Terms) -> Bool {
  kind = offered.flat_types.get(placing.flat_type) else return false
  if not applied.stands() or applied.form.flat_type != kind.name { return false }
  :reserved(at) = placing.outcome else return true
  kind.quotas.get(at) is some(quota) and applied.form.quotas.has(quota.name)
}

fn State.fits_application(self, id: Str, household: Str, stored: Private<Placing>) -> Bool {
  row = @applications.get((id, household)) else return false
  if stored.owner != household or row.owner != household { return false }
  @launches.read(id, launch => is_asked_for(open_row(stored), open_row(row), launch.terms)) == true
}

fn totals_match(before: State, after: State) -> Bool {
  after.launches.all_changes(before.launches, (id, _, now) => {
    some(Launch { terms: offered, stage: :drawn(_, tallies) }) = now else return true
    tallies.size == offered.flat_types.size and every flat_type, tally in tallies {
      after.has_totals(id, flat_type, offered.flat_types[flat_type], tally)
    }
  })
}

// The saved positions have no gap, the totals count their outcomes, and every flat is given out
// once unless all who are left have one. This runs at each departure, so it has the indexes do the
// counting. Positions are unique, so they have no gap if they're all from 1 to their count.
fn State.has_totals(self, id: Str, flat_type: Int, kind: FlatType, tally: Tally) -> Bool {
  applicants = @placings.all_by(it => it.queue).under((id, flat_type)).count()
  in_range = @placings
    .all_by(it => it.queue)
    .from((id, flat_type, 1))
    .through((id, flat_type, applicants))
    .count()
  waiting = @placings.all_by(it => it.waiting).under((id, flat_type)).count()
  reserved = @placings.all_by(it => it.reserved).under((id, flat_type)).count()
  filled = List.filled_by(
    kind.quotas.size,
    quota => @placings.count_by(it => it.reserved, (id, flat_type, quota)),
  )
  general = @placings.count_by(it => it.general, (id, flat_type))
  departed = applicants - waiting - reserved - general
  places = shares.places_of(kind)
  in_range == applicants
    and filled.sum() == reserved
    and tally.applicants == applicants
    and tally.departed == departed
    and tally.places == places
    and tally.filled == filled
    and tally.general_filled == general
    and tally.released == places.reserved.sum() - filled.sum()
    and (every quota, count in filled { count <= places.reserved[quota] })
    and filled.sum() + general == min(applicants - departed, kind.flats)
}

// A departure changes the totals, so `totals_match` then checks them against the results.
fn keeps_results(before: State, after: State) -> Bool {
  after.placings.all_changes(before.placings, ((id, household), was, now) => {
    if now?.owner != household { return false }
    if was is not none {
      return before.departed(id) is some(earlier)
        and after.departed(id) is some(later)
        and earlier < later
    }

    after.applications.has((id, household))
      and before.launches.read(id, launch => launch.stage is :drawing(_)) == true
  })
}

// How many have left the launch's queues, if its results are published.
fn State.departed(self, id: Str) -> Int? {
  try @launches.read(id, launch => {
    if launch.stage is :drawn(_, tallies) {
      some(tallies.sum(tally => tally.departed))
    } else {
      none
    }
  })
}

// ## Changing them at a departure

// Tests each result that was edited, as it was and as it is now.
fn all_edits(
  before: State,
  after: State,
  rule: fn(HouseholdKey, Placing, Placing) -> Bool,
) -> Bool {
  after.placings.all_changes(before.placings, (key, was, now) => {
    (some(old_row), some(new_row)) = (was, now) else return true
    old_row.owner == key.1
      and new_row.owner == key.1
      and rule(key, open_row(old_row), open_row(new_row))
  })
}

fn keeps_positions(before: State, after: State) -> Bool {
  all_edits(before, after, (_, was, now) => {
    was.outcome is not :left(_)
      and now.flat_type == was.flat_type
      and now.position == was.position
      and now.eligible == was.eligible
  })
}

fn keeps_places(before: State, after: State) -> Bool {
  all_edits(before, after, (_, was, now) => {
    not was.outcome.is_place() or now.outcome is not (:waiting(_) | :left(:passed_over))
  })
}

fn leaves_by_right(before: State, after: State, tx: Tx) -> Bool {
  all_edits(before, after, ((_, household), _, now) => match now.outcome {
    :left(:declined) => household == tx.user_id
    :left(:disqualified(_)) => tx.role >= administrator_role
    else => true
  })
}

fn moves_up_nobody_taken(before: State, after: State) -> Bool {
  all_edits(before, after, (key, was, now) => {
    was.outcome.is_place() or not now.outcome.is_place() or not after.is_saved_form_taken(key)
  })
}
