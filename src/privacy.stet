// Proves that what a household reads doesn't depend on another household's rows. Nothing calls this
// code. It's proved because main.stet imports it.
import error
import server/http { SignedIn }
import server/private_rows { Private }
import ./access
import ./application { Application, ApplicationView }
import ./draw { Placing }
import ./explanation
import ./household_routes
import ./result_routes { DrawView, ResultView }
import ./state { Change, ChangeKey, HouseholdKey, State }

// Each read of a household's rows or of a draw that isn't only for administrators. Add a case for
// each new one, and keep its handler to one call of the function that's named in `reply_to`.
pub type Read = application | own_result | totals

type Reply =
  | application(ApplicationView)
  | own_result(ResultView)
  | totals(DrawView)
  | refused(error.Error)

fn reply_to(state: State, caller: SignedIn<Text>, wanted: Read, id: Str) -> Reply {
  {
    match wanted {
      :application => :application(household_routes.own_view(state, caller, id))
      :own_result => :own_result(result_routes.own_result(state, caller, id))
      :totals => :totals(result_routes.totals(state, id))
    }
  } catch refusal {
    :refused(refusal)
  }
}

// The reply that was given in `earlier`, with the waiting number that's counted in `later`, both in
// its field and in the explanation. That number is all that this may take from `later`.
fn Reply.renumbered(self, earlier: State, later: State, caller: SignedIn<Text>, id: Str) -> Reply {
  :own_result(shown) = self else return self
  (drawn, own) = (earlier.drawn_launch(id), access.own_placing(earlier, caller, id)) catch _ {
    return self
  }

  if own.outcome is not :waiting(_) { return self }
  number = later.waiting_number(id, own)
  (kind, tally) = (drawn.flat_types[own.flat_type], drawn.tallies[own.flat_type])
  :own_result(ResultView {
    ..shown,
    waiting_number: number,
    explanation: explanation.explain(kind, tally, Placing { ..own, outcome: :waiting(number) }),
  })
}

// Adding, changing, rejecting or removing someone else's application changes no reply, and no
// refusal. Nor does anything in the officers' list of changes. Someone else's result changes
// nothing but the caller's waiting number.
pub fn others_change_no_reply(
  edit state: State,
  caller: SignedIn<Text>,
  wanted: Read,
  id: Str,
  other: HouseholdKey,
  applied: Private<Application>?,
  placing: Private<Placing>?,
  listed: (ChangeKey, Private<Change>),
) -> ProofOnly<Bool> fails nothing {
  claim result

  if other.1 == caller.id { return proof_only(true) }
  earlier = copy state
  before = reply_to(state, caller, wanted, id)
  if applied is some(row) {
    state.applications.put(other, row)
  } else {
    state.applications.remove(other)
  }

  state.changes.put(listed.0, listed.1)
  between = reply_to(state, caller, wanted, id)
  if placing is some(row) { state.placings.put(other, row) } else { state.placings.remove(other) }
  after = reply_to(state, caller, wanted, id)
  expected = before.renumbered(earlier, state, caller, id)
  proof_only(identical(between, before) and identical(after, expected))
}
