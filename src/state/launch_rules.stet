// How a launch may change. rules.stet gives each of these rules its name.
part of state

fn is_by_administrator(before: State, after: State, tx: Tx) -> Bool {
  after.launches.all_changes(before.launches, (_, was, now) => {
    (was is not none and now is not none) or tx.role >= administrator_role
  })
}

fn keeps_terms(before: State, after: State) -> Bool {
  after.launches.all_changes(before.launches, (_, was, now) => {
    was is none or now is none or was?.terms == now?.terms
  })
}

fn strands_nobody(before: State, after: State) -> Bool {
  after.launches.all_changes(before.launches, (id, _, now) => {
    now is not none or not after.has_standing(id)
  })
}

fn is_in_order(before: State, after: State, tx: Tx) -> Bool {
  after.launches.all_changes(before.launches, (_, was, now) => {
    match (was?.stage, now?.stage) {
      (none, some(:open)) => true
      (some(_), none) => was is some(launch) and launch.awaits_draw(tx.now)
      (some(:open), some(:closed)) => was is some(launch) and tx.now >= launch.terms.closes_at
      (some(:open | :closed), some(:drawing(_))) =>
        was is some(launch) and tx.now >= launch.terms.draw_time()
      (some(:drawing(seed) | :drawn(seed, _)), some(:drawn(published, _))) => published == seed
      (old_stage, new_stage) => old_stage == new_stage
    }
  })
}
