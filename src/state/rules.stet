// The rules that every change to the data has to follow.
part of state

pub State is saved_state.Stored {
  keeps_jobs = true
  keeps_members = true

  fn rules(before: State, after: State, edit tx: Tx) {
    // A new table won't compile until it's listed here. Give it rules too.
    State { launches: _, applications: _, placings: _, changes: _ } = after

    kept_by_administrator = tx.keeps_rule(
      "only an administrator adds or removes a launch",
      is_by_administrator(before, after, tx),
    )
    proved require kept_by_administrator

    kept_terms_are_fixed =
      tx.keeps_rule("a launch's terms never change", keeps_terms(before, after))
    proved require kept_terms_are_fixed

    kept_none_stranded = tx.keeps_rule(
      "a launch with standing applications isn't removed",
      strands_nobody(before, after),
    )
    proved require kept_none_stranded

    kept_in_time = tx.keeps_rule(
      "applications change only until closing, or by review until the draw",
      is_in_time(before, after, tx),
    )
    proved require kept_in_time

    kept_by_owner = tx.keeps_rule(
      "an application is only changed by its household, or reviewed",
      is_by_owner(before, after, tx),
    )
    proved require kept_by_owner

    kept_impartial =
      tx.keeps_rule("an administrator doesn't apply", is_impartial(before, after, tx))
    proved require kept_impartial

    kept_are_offered = tx.keeps_rule(
      "a standing application asks only for what its launch offers",
      asks_for_offered(before, after),
    )
    proved require kept_are_offered

    kept_none_taken = tx.keeps_rule(
      "no application is sent for an account or a person that's taken",
      lists_nobody_taken(before, after),
    )
    proved require kept_none_taken

    kept_turns_are_safe = tx.keeps_rule(
      "no other account lists the people of a household that waits",
      spares_who_waits(before, after),
    )
    proved require kept_turns_are_safe

    tx.guard_rule(
      "a launch has at most 100,000 standing applications",
      is_within_limit(before, after, 100_000),
      message: "The launch can't take more applications.",
    )

    kept_in_order = tx.keeps_rule(
      "a launch is closed and then drawn, once and never early",
      is_in_order(before, after, tx),
    )
    proved require kept_in_order

    tx.guard_rule(
      "a draw is published only when every household has its result",
      is_complete(before, after),
    )

    tx.guard_rule(
      "the published totals are those of the saved results",
      totals_match(before, after),
    )

    tx.guard_rule(
      "an applicant's result is saved during the draw, and changes only with a departure",
      keeps_results(before, after),
    )

    tx.guard_rule(
      "a result is for a standing application, and for what it asked for",
      results_fit(before, after),
    )

    tx.guard_rule("a position is final, and so is leaving", keeps_positions(before, after))
    tx.guard_rule(
      "a place is lost only by declining or disqualification",
      keeps_places(before, after),
    )
    tx.guard_rule(
      "only a household declines, and only an administrator disqualifies",
      leaves_by_right(before, after, tx),
    )

    tx.guard_rule("nobody who is taken moves up", moves_up_nobody_taken(before, after))

    kept_changes_are_fixed = tx.keeps_rule(
      "a listed change is never edited or removed",
      after.changes.all_old_rows(before.changes, _ => false),
    )
    proved require kept_changes_are_fixed
  }
}
