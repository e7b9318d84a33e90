// The stored data, and the rules that every change to it has to follow.
import error
import server/private_rows { Private }
import server/saved_state { Tx }
import server/store
import ./allocation { Departure }
import ./application { Application, Form }
import ./draw { Placing, Tally }
import ./shares
import ./terms { FlatType, Terms }

pub const administrator_role = 1

// `closed` is the time for review. It's saved so that setting the clock back can't reopen a launch.
pub type Stage = open | closed | drawing(seed: Text) | drawn(seed: Text, tallies: List<Tally>)
pub data Launch { terms: Terms, stage: Stage = :open }

// These take both tests, since the stage may be changed late, and the clock may be set back.
pub fn Launch.is_open(self, now: Moment) -> Bool { @stage is :open and now < @terms.closes_at }

fn Launch.awaits_draw(self, now: Moment) -> Bool {
  // Nothing is reviewed from `draws_at` on, or once there's a seed to work the queue out from.
  claim if now >= (@terms.draws_at else @terms.closes_at) { not result }
  claim if @stage is :drawing(_) | :drawn(_, _) { not result }

  @stage is :open | :closed and now < @terms.draw_time()
}

// This promises that the launch won't reopen, which only its saved stage can make sure of.
fn Launch.closed_error(self) -> error.Error {
  proved require @stage is not :open

  error.conflict("The launch has closed.", code: "closed")
}

// A change that's refused saves nothing, so it can't close the launch itself. `closing.write` does
// that when it sees this code.
pub const not_yet_closed = "not_yet_closed"

pub fn Launch.too_late(self) -> error.Error {
  if @stage is :open { error.unavailable(code: not_yet_closed) } else { @closed_error() }
}

pub data DrawTime {}
pub data LaunchIndexes { closes: store.Due, draws: store.Due<DrawTime> }

pub LaunchIndexes is store.Indexes<Text, Launch> {
  fn add_keys(edit self, _id: Text, launch: Launch) {
    if launch.stage is :open { @closes.add(launch.terms.closes_at) }
    if launch.stage is :open | :closed { @draws.add(launch.terms.draw_time()) }
  }
}

// A launch's id, and the id of a household's account.
pub type HouseholdKey = (Text, Text)

// All but the last have only standing applications.
pub data ApplicationIndexes {
  person: store.Index<Text>,  // by NRIC
  account: store.Index<Text>,
  standing: store.Index<Text>,         // by launch
  rejected_person: store.Index<Text>,  // by NRIC
}

pub ApplicationIndexes is store.Indexes<HouseholdKey, Private<Application>> {
  fn add_keys(edit self, key: HouseholdKey, stored: Private<Application>) {
    claim every text: Text {
      applied = stored.read_for_index(@person)
      @standing.has(text) == ((old @standing).has(text) or (applied.stands() and text == key.0))
        and @account.has(text) == ((old @account).has(text) or (applied.stands() and text == key.1))
        and @person.has(text)
          == ((old @person).has(text) or (applied.stands() and applied.form.lists(text)))
    }

    applied = stored.read_for_index(@person)
    if not applied.stands() {
      for person in applied.form.people { @rejected_person.add(person.nric) }
      return
    }

    @standing.add(key.0)
    @account.add(key.1)
    for done, person in applied.form.people {
      invariant every text: Text {
        @person.has(text)
          == ((old @person).has(text) or any at in 0..done { applied.form.people[at].nric == text })
      }

      @person.add(person.nric)
    }
  }
}

// Each key begins with the launch and the flat type. A position follows, or in `reserved` a quota.
pub data PlacingIndexes {
  queue: store.Index<(Text, Int, Int)>,
  waiting: store.Index<(Text, Int, Int)>,
  reserved: store.Index<(Text, Int, Int)>,
  general: store.Index<(Text, Int)>,
}

pub PlacingIndexes is store.Indexes<HouseholdKey, Private<Placing>> {
  fn add_keys(edit self, key: HouseholdKey, stored: Private<Placing>) {
    placing = stored.read_for_index(@queue)
    @queue.add_unique((key.0, placing.flat_type, placing.position))
    match placing.outcome {
      :waiting(_) => @waiting.add((key.0, placing.flat_type, placing.position))
      :reserved(quota) => @reserved.add((key.0, placing.flat_type, quota))
      :general => @general.add((key.0, placing.flat_type))
      :left(_) => {}
    }
  }
}

// What happened to a household after the results. `by` is the name of whoever disqualified it.
pub type Event = left(Departure) | placed
pub data Change { at: Moment, flat_type: Size, event: Event, by: Text? = none }

// A launch's id, and how many of its changes came before.
pub type ChangeKey = (Text, Int)

pub type State {
  pub launches: store.Table<Text, Launch, store.InMemory, LaunchIndexes> = store.Table(),
  pub applications: store.Table<HouseholdKey, Private<Application>, store.InMemory, ApplicationIndexes> =
    store.Table(),
  pub placings: store.Table<HouseholdKey, Private<Placing>, store.InMemory, PlacingIndexes> =
    store.Table(),
  pub changes: store.Table<ChangeKey, Private<Change>> = store.Table(),
}

pub State is store.Tables

pub const database = saved_state.Database<State>.new()

pub fn State.launch(self, id: Str) -> Launch { error.found(@launches.get(id)) }

pub fn State.open_launch(self, id: Str, now: Moment) -> Launch {
  launch = @launch(id)
  if not launch.is_open(now) { fail launch.too_late() }

  launch
}

pub fn State.launch_awaiting_draw(self, id: Str, now: Moment) -> Launch {
  launch = @launch(id)
  if not launch.awaits_draw(now) { fail launch.too_late() }

  launch
}

fn State.standing_count(self, id: Str) -> Int { @applications.count_by(it => it.standing, id) }

pub fn State.has_standing(self, id: Str) -> Bool {
  claim result == any key: HouseholdKey { key.0 == id and @standing_form(key) is not none }

  @standing_count(id) > 0
}

pub data DrawnLaunch { flat_types: List<FlatType>, seed: Text, tallies: List<Tally> }

// Call this before showing a placing, since those of an unfinished draw are saved too.
pub fn State.drawn_launch(self, id: Str) -> DrawnLaunch {
  launch = @launch(id)
  :drawn(seed, tallies) =
    launch.stage else fail error.conflict("The launch hasn't been drawn yet.", code: "not_drawn")
  DrawnLaunch { flat_types: launch.terms.flat_types, seed, tallies }
}

// A saved waiting number is the one that was drawn. The present one is counted as it's read, since
// closing the numbers up would rewrite as many as 100,000 rows at each departure.
pub fn State.renumbered(self, id: Str, placing: Placing) -> Placing {
  if placing.outcome is not :waiting(_) { return placing }
  Placing { ..placing, outcome: :waiting(@waiting_number(id, placing)) }
}

pub fn State.waiting_number(self, id: Str, placing: Placing) -> Size {
  waiting = @placings.all_by(it => it.waiting).under((id, placing.flat_type))
  waiting.through((id, placing.flat_type, placing.position)).count()
}

// Whether another application than the one at `key`, in any launch, takes that account or one of
// the form's people.
pub fn State.is_taken(self, key: HouseholdKey, form: Form) -> Bool {
  claim result == @has_rival(key, form)

  @has_taker(@standing_of_account(key.1), key)
    or form.people.any(person => @has_taker(@standing_of_person(person.nric), key))
}

spec fn State.has_rival(self, key: HouseholdKey, form: Form) -> Bool {
  opaque  // Without this, the proofs that `take_back` keeps the other rules get lost in it.

  any other: HouseholdKey {
    other != key
      and @standing_form(other) is some(held)
      and not @is_freed(other)
      and (other.1 == key.1 or any person in form.people { held.lists(person.nric) })
  }
}

// The same test, of the form that's saved at `key`.
pub fn State.is_taken_elsewhere(self, key: HouseholdKey) -> Bool {
  claim @standing_form(key) is none
    or (@standing_form(key) is some(form) and result == @is_taken(key, form))

  @applications.read(key, stored => {
    applied =
      stored.read(private_rows.read_as(stored.owner)) else panic("a row's owner can read it")
    @is_taken(key, applied.form)
  }) else panic("a household in a queue has an application")
}

// Whether the form lists one of the people of a household that waits, under another account.
pub fn State.lists_one_who_waits(self, account: Str, form: Form) -> Bool {
  claim result == @threatens_turn(account, form)

  form.people.any(person => {
    @standing_of_person(person.nric).any(other => other.1 != account and @is_waiting(other))
  })
}

spec fn State.threatens_turn(self, account: Str, form: Form) -> Bool {
  opaque

  any other: HouseholdKey {
    other.1 != account
      and @standing_form(other) is some(held)
      and @is_waiting(other)
      and any person in form.people { held.lists(person.nric) }
  }
}

// There's one refusal for every cause, so that it doesn't tell of a launch or a result.
pub fn State.check_may_stand(self, key: HouseholdKey, form: Form) {
  if @is_taken(key, form) or @lists_one_who_waits(key.1, form) {
    fail error.conflict(
      "This account or one of these people is in another application.",
      code: "already_applied",
    )
  }
}

pub spec fn State.standing_form(self, key: HouseholdKey) -> Form? {
  stored = try @applications.row(key)
  applied = try stored.read(private_rows.read_as(stored.owner))
  if applied.rejection is none { applied.form } else { none }
}

fn State.standing_of_account(self, household: Str) -> List<HouseholdKey> {
  claim every key: HouseholdKey {
    result.has(key) == (@standing_form(key) is not none and key.1 == household)
  }

  @applications.all_with_key(it => it.account, household).keys()
}

fn State.standing_of_person(self, number: Str) -> List<HouseholdKey> {
  claim every key: HouseholdKey {
    result.has(key) == (@standing_form(key) is some(held) and held.lists(number))
  }

  @applications.all_with_key(it => it.person, number).keys()
}

fn State.has_taker(self, standing: [HouseholdKey], own: HouseholdKey) -> Bool {
  standing.any(other => other != own and not @is_freed(other))
}

// A result is saved before it's published, and frees nobody until then.
fn State.is_freed(self, key: HouseholdKey) -> Bool {
  @launches.read(key.0, launch => launch.stage is :drawn(_, _)) == true
    and @placings.get(key) is some(stored)
    and stored.read(private_rows.read_as(stored.owner))?.outcome is some(:waiting(_) | :left(_))
}

fn State.is_waiting(self, key: HouseholdKey) -> Bool {
  @placings.get(key) is some(stored)
    and stored.read(private_rows.read_as(stored.owner))?.outcome is some(:waiting(_))
}

pub State is saved_state.Stored {
  keeps_jobs = true
  keeps_members = true

  fn rules(before: State, after: State, edit tx: Tx) {
    // A new table won't compile until it's listed here. Give it rules too.
    State { launches: _, applications: _, placings: _, changes: _ } = after

    kept_by_administrator = tx.keeps_rule(
      "only an administrator adds or removes a launch",
      is_by_administrator(before, after, tx),
    )
    proved require kept_by_administrator

    kept_terms_are_fixed =
      tx.keeps_rule("a launch's terms never change", keeps_terms(before, after))
    proved require kept_terms_are_fixed

    kept_none_stranded = tx.keeps_rule(
      "a launch with standing applications isn't removed",
      strands_nobody(before, after),
    )
    proved require kept_none_stranded

    kept_in_time = tx.keeps_rule(
      "applications change only until closing, or by review until the draw",
      is_in_time(before, after, tx),
    )
    proved require kept_in_time

    kept_by_owner = tx.keeps_rule(
      "an application is only changed by its household, or reviewed",
      is_by_owner(before, after, tx),
    )
    proved require kept_by_owner

    kept_impartial =
      tx.keeps_rule("an administrator doesn't apply", is_impartial(before, after, tx))
    proved require kept_impartial

    kept_are_offered = tx.keeps_rule(
      "a standing application asks only for what its launch offers",
      asks_for_offered(before, after),
    )
    proved require kept_are_offered

    kept_none_taken = tx.keeps_rule(
      "no application is sent for an account or a person that's taken",
      lists_nobody_taken(before, after),
    )
    proved require kept_none_taken

    kept_turns_are_safe = tx.keeps_rule(
      "no other account lists the people of a household that waits",
      spares_who_waits(before, after),
    )
    proved require kept_turns_are_safe

    tx.guard_rule(
      "a launch has at most 100,000 standing applications",
      is_within_limit(before, after, 100_000),
      message: "The launch can't take more applications.",
    )

    kept_in_order = tx.keeps_rule(
      "a launch is closed and then drawn, once and never early",
      is_in_order(before, after, tx),
    )
    proved require kept_in_order

    tx.guard_rule(
      "a draw is published only when every household has its result",
      is_complete(before, after),
    )

    tx.guard_rule(
      "the published totals are those of the saved results",
      totals_match(before, after),
    )

    tx.guard_rule(
      "an applicant's result is saved during the draw, and changes only with a departure",
      keeps_results(before, after),
    )

    tx.guard_rule(
      "a result is for a standing application, and for what it asked for",
      results_fit(before, after),
    )

    tx.guard_rule("a position is final, and so is leaving", keeps_positions(before, after))
    tx.guard_rule(
      "a place is lost only by declining or disqualification",
      keeps_places(before, after),
    )
    tx.guard_rule(
      "only a household declines, and only an administrator disqualifies",
      leaves_by_right(before, after, tx),
    )

    tx.guard_rule("nobody who is taken moves up", moves_up_nobody_taken(before, after))

    kept_changes_are_fixed = tx.keeps_rule(
      "a listed change is never edited or removed",
      after.changes.all_old_rows(before.changes, _ => false),
    )
    proved require kept_changes_are_fixed
  }
}

fn is_by_administrator(before: State, after: State, tx: Tx) -> Bool {
  after.launches.all_changes(before.launches, (_, was, now) => {
    (was is not none and now is not none) or tx.role >= administrator_role
  })
}

fn keeps_terms(before: State, after: State) -> Bool {
  after.launches.all_changes(before.launches, (_, was, now) => {
    was is none or now is none or was?.terms == now?.terms
  })
}

fn strands_nobody(before: State, after: State) -> Bool {
  after.launches.all_changes(before.launches, (id, _, now) => {
    now is not none or not after.has_standing(id)
  })
}

// A late review has to leave the launch saved as closed, so that its household can't undo it.
fn is_in_time(before: State, after: State, tx: Tx) -> Bool {
  after.applications.all_changes(before.applications, ((id, _), was, now) => {
    launch = before.launches.get(id) else return deletes_rejected(was, now)
    if launch.is_open(tx.now) { return true }
    launch.awaits_draw(tx.now)
      and is_review(was, now, tx)
      and after.launches.get(id)?.stage is some(:closed)
  })
}

fn is_by_owner(before: State, after: State, tx: Tx) -> Bool {
  after.applications.all_changes(before.applications, ((id, household), was, now) => {
    if not before.launches.has(id) and deletes_rejected(was, now) { return true }
    may_edit = household == tx.user_id or is_review(was, now, tx)
    may_edit and (now is none or now?.owner == household)
  })
}

// Whether an administrator rejects an application or takes that back, and leaves what it declared
// as it was.
fn is_review(was: Private<Application>?, now: Private<Application>?, tx: Tx) -> Bool {
  (some(old_row), some(new_row)) = (was, now) else return false
  reader = private_rows.read_as(old_row.owner)
  tx.role >= administrator_role
    and new_row.read(reader) is some(edited)
    and old_row.read(reader)?.form == edited.form
}

// This is all that may happen to a removed launch's applications.
fn deletes_rejected(was: Private<Application>?, now: Private<Application>?) -> Bool {
  is_rejected(was) and now is none
}

fn is_rejected(row: Private<Application>?) -> Bool {
  stored = row else return false
  stored.read(private_rows.read_as(stored.owner)) is some(applied) and not applied.stands()
}

// Taking back the rejection of their own application would be the same as sending it again.
fn is_impartial(before: State, after: State, tx: Tx) -> Bool {
  tx.role < administrator_role
    or after.applications.all_changes(before.applications, ((_, household), was, now) => {
      now is none or (is_review(was, now, tx) and (household != tx.user_id or is_rejected(now)))
    })
}

// One for another flat type would stop the draw.
fn asks_for_offered(before: State, after: State) -> Bool {
  after.applications.all_changes(before.applications, ((id, _), _, now) => {
    stored = now else return true
    applied = stored.read(private_rows.read_as(stored.owner)) else return false
    not applied.stands()
      or after.launches.read(id, launch => applied.form.mismatch(launch.terms) is none) == true
  })
}

// This isn't a unique index, since applications that an earlier release saved may overlap.
fn lists_nobody_taken(before: State, after: State) -> Bool {
  after.applications.all_changes(before.applications, (key, _, now) => {
    stored = now else return true
    applied = stored.read(private_rows.read_as(stored.owner)) else return false
    not applied.stands() or not after.is_taken(key, applied.form)
  })
}

// It would make that household taken, and so cost it its turn. What an earlier release saved may
// already do that.
fn spares_who_waits(before: State, after: State) -> Bool {
  after.applications.all_changes(before.applications, ((_, account), _, now) => {
    stored = now else return true
    applied = stored.read(private_rows.read_as(stored.owner)) else return false
    not applied.stands() or not after.lists_one_who_waits(account, applied.form)
  })
}

// Rejected ones don't count, so an administrator can clear a launch that's full of made-up ones.
fn is_within_limit(before: State, after: State, limit: Int) -> Bool {
  after.applications.all_changes(before.applications, ((id, _), _, _) => {
    after.standing_count(id) <= limit
  })
}

fn is_in_order(before: State, after: State, tx: Tx) -> Bool {
  after.launches.all_changes(before.launches, (_, was, now) => {
    match (was?.stage, now?.stage) {
      (none, some(:open)) => true
      (some(_), none) => was is some(launch) and launch.awaits_draw(tx.now)
      (some(:open), some(:closed)) => was is some(launch) and tx.now >= launch.terms.closes_at
      (some(:open | :closed), some(:drawing(_))) =>
        was is some(launch) and tx.now >= launch.terms.draw_time()
      (some(:drawing(seed) | :drawn(seed, _)), some(:drawn(published, _))) => published == seed
      (old_stage, new_stage) => old_stage == new_stage
    }
  })
}

fn is_complete(before: State, after: State) -> Bool {
  after.launches.all_changes(before.launches, (id, _, now) => {
    now?.stage is not some(:drawn(_, _))
      or after.placings.count_under(id) == after.standing_count(id)
  })
}

fn totals_match(before: State, after: State) -> Bool {
  after.launches.all_changes(before.launches, (id, _, now) => {
    some(Launch { terms: offered, stage: :drawn(_, tallies) }) = now else return true
    tallies.size == offered.flat_types.size and every flat_type, tally in tallies {
      after.has_totals(id, flat_type, offered.flat_types[flat_type], tally)
    }
  })
}

// A departure changes the totals, so `totals_match` then checks them against the results.
fn keeps_results(before: State, after: State) -> Bool {
  after.placings.all_changes(before.placings, ((id, household), was, now) => {
    if now?.owner != household { return false }
    if was is not none {
      return before.departed(id) is some(earlier)
        and after.departed(id) is some(later)
        and earlier < later
    }

    after.applications.has((id, household))
      and before.launches.read(id, launch => launch.stage is :drawing(_)) == true
  })
}

// How many have left the launch's queues, if its results are published.
fn State.departed(self, id: Str) -> Int? {
  try @launches.read(id, launch => {
    if launch.stage is :drawn(_, tallies) {
      some(tallies.sum(tally => tally.departed))
    } else {
      none
    }
  })
}

// Tests each result that was edited, as it was and as it is now.
fn all_edits(
  before: State,
  after: State,
  rule: fn(HouseholdKey, Placing, Placing) -> Bool,
) -> Bool {
  after.placings.all_changes(before.placings, (key, was, now) => {
    (some(old_row), some(new_row)) = (was, now) else return true
    reader = private_rows.read_as(key.1)
    old_row.read(reader) is some(earlier)
      and new_row.read(reader) is some(later)
      and rule(key, earlier, later)
  })
}

fn keeps_positions(before: State, after: State) -> Bool {
  all_edits(before, after, (_, was, now) => {
    was.outcome is not :left(_)
      and now.flat_type == was.flat_type
      and now.position == was.position
      and now.eligible == was.eligible
  })
}

fn keeps_places(before: State, after: State) -> Bool {
  all_edits(before, after, (_, was, now) => {
    not was.outcome.is_place() or now.outcome is not (:waiting(_) | :left(:passed_over))
  })
}

fn leaves_by_right(before: State, after: State, tx: Tx) -> Bool {
  all_edits(before, after, ((_, household), _, now) => match now.outcome {
    :left(:declined) => household == tx.user_id
    :left(:disqualified(_)) => tx.role >= administrator_role
    else => true
  })
}

fn moves_up_nobody_taken(before: State, after: State) -> Bool {
  all_edits(before, after, (key, was, now) => {
    was.outcome.is_place() or not now.outcome.is_place() or not after.is_taken_elsewhere(key)
  })
}

// Without this, the count above could be made up with a rejected household's result.
fn results_fit(before: State, after: State) -> Bool {
  after.placings.all_changes(before.placings, ((id, household), was, now) => {
    stored = now else return false

    // Leaving asks for nothing new, and one change may pass over tens of thousands.
    has_left = stored.read(private_rows.read_as(household))?.outcome is some(:left(_))
    (was is not none and has_left) or after.fits_application(id, household, stored)
  })
}

// Whether the application stands, and asked for this flat type, and for this quota if there is one.
fn is_asked_for(placing: Placing, applied: Application, offered: Terms) -> Bool {
  kind = offered.flat_types.get(placing.flat_type) else return false
  if not applied.stands() or applied.form.flat_type != kind.name { return false }
  :reserved(at) = placing.outcome else return true
  kind.quotas.get(at) is some(quota) and applied.form.quotas.has(quota.name)
}

fn State.fits_application(self, id: Str, household: Str, stored: Private<Placing>) -> Bool {
  reader = private_rows.read_as(household)
  placing = stored.read(reader) else return false
  row = @applications.get((id, household)) else return false
  applied = row.read(reader) else return false
  @launches.read(id, launch => is_asked_for(placing, applied, launch.terms)) == true
}

// The saved positions have no gap, the totals count their outcomes, and every flat is given out
// once unless all who are left have one. This runs at each departure, so it has the indexes do the
// counting. Positions are unique, so they have no gap if they're all from 1 to their count.
fn State.has_totals(self, id: Str, flat_type: Int, kind: FlatType, tally: Tally) -> Bool {
  applicants = @placings.all_by(it => it.queue).under((id, flat_type)).count()
  in_range = @placings
    .all_by(it => it.queue)
    .from((id, flat_type, 1))
    .through((id, flat_type, applicants))
    .count()
  waiting = @placings.all_by(it => it.waiting).under((id, flat_type)).count()
  reserved = @placings.all_by(it => it.reserved).under((id, flat_type)).count()
  filled = List.filled_by(
    kind.quotas.size,
    quota => @placings.count_by(it => it.reserved, (id, flat_type, quota)),
  )
  general = @placings.count_by(it => it.general, (id, flat_type))
  departed = applicants - waiting - reserved - general
  places = shares.places_of(kind)
  in_range == applicants
    and filled.sum() == reserved
    and tally.applicants == applicants
    and tally.departed == departed
    and tally.places == places
    and tally.filled == filled
    and tally.general_filled == general
    and tally.released == places.reserved.sum() - filled.sum()
    and (every quota, count in filled { count <= places.reserved[quota] })
    and filled.sum() + general == min(applicants - departed, kind.flats)
}
