// Proves that what a household reads doesn't depend on another household's rows. Nothing calls this
// code. It's proved because main.stet imports it.
import error
import server/http { SignedIn }
import server/private_rows { Private }
import ./access
import ./application { Application, ApplicationView }
import ./draw { Placing }
import ./household_routes
import ./result_routes { DrawView, ResultView }
import ./state { Change, ChangeKey, HouseholdKey, State }

// Each read of a household's rows or of a draw that isn't only for administrators. Add a case for
// each new one, and keep its handler to one call of the function that's named in `reply_to`.
pub type Read = application | own_result | totals

type Reply =
  | application(ApplicationView)
  | own_result(ResultView)
  | totals(DrawView)
  | refused(error.Error)

fn reply_to(state: State, caller: SignedIn<Text>, wanted: Read, id: Str) -> Reply {
  {
    match wanted {
      :application => :application(household_routes.own_view(state, caller, id))
      :own_result => :own_result(result_routes.own_result(state, caller, id))
      :totals => :totals(result_routes.totals(state, id))
    }
  } catch refusal {
    :refused(refusal)
  }
}

// This is all that a household's result tells it of the others' rows.
fn own_waiting_number(state: State, caller: SignedIn<Text>, wanted: Read, id: Str) -> Size? {
  if wanted is not :own_result { return none }
  own = access.own_placing(state, caller, id) catch _ { return none }
  if own.outcome is :waiting(_) { state.waiting_number(id, own) } else { none }
}

// Adding, changing, rejecting or removing someone else's application or result changes no reply,
// and no refusal, unless it changes the waiting number in the caller's own result. Nor does
// anything in the officers' list of changes.
pub fn others_change_no_reply(
  edit state: State,
  caller: SignedIn<Text>,
  wanted: Read,
  id: Str,
  other: HouseholdKey,
  applied: Private<Application>?,
  placing: Private<Placing>?,
  listed: (ChangeKey, Private<Change>),
) -> ProofOnly<Bool> fails nothing {
  claim result

  if other.1 == caller.id { return proof_only(true) }
  before = reply_to(state, caller, wanted, id)
  number = own_waiting_number(state, caller, wanted, id)
  if applied is some(row) {
    state.applications.put(other, row)
  } else {
    state.applications.remove(other)
  }

  if placing is some(row) { state.placings.put(other, row) } else { state.placings.remove(other) }
  state.changes.put(listed.0, listed.1)
  after = reply_to(state, caller, wanted, id)
  proof_only(identical(before, after) or own_waiting_number(state, caller, wanted, id) != number)
}
