// The routes by which a household applies. Each reaches only the caller's own application.
import error
import server/http { Request, Response, SignedIn }
import server/private_rows { Private }
import server/rate
import server/verbs { Verbs }
import ./access
import ./application { Application, ApplicationView, Form }
import ./closing
import ./state { database, State }

pub fn add_routes(edit router: http.Router<Text>) {
  router.write("PUT /launches/:id/application", apply)
  router.read("GET /launches/:id/application", show)
  router.write("DELETE /launches/:id/application", withdraw)
}

// A refusal shows that a person is taken, so an account mustn't be able to try many numbers.
const attempts = rate.Rate { name: "applications", n: 30, per: 1h, burst: 30 }

// Saves the household's application, in place of any that it had.
fn apply(caller: SignedIn<Text>, request: Request, id: Str, form: Form) -> Response {
  rate.enforce(attempts, caller.id)
  closing.write(request, caller, id, (state, tx) => {
    access.check_may_apply(tx)
    launch = state.launch(id)
    closing.check_open(launch, tx.now)
    match form.mismatch(launch.terms) {
      some(:unknown_flat_type) => fail error.bad_request("The launch has no such flat type.")
      some(:unknown_quota) => fail error.bad_request("That flat type has no such quota.")
      none => {}
    }

    state.check_may_stand((id, tx.user_id), form)
    applied = Application { form }
    state.applications.put((id, tx.user_id), Private(tx.user_id, applied))
    prove not state.lists_one_who_waits(tx.user_id, applied.form)
    http.json_of(200, applied.view())
  })
}

fn show(caller: SignedIn<Text>, id: Str) -> ApplicationView {
  own_view(database.state(), caller, id)
}

pub fn own_view(state: State, caller: SignedIn<Text>, id: Str) -> ApplicationView {
  access.own_application(state, caller, id).view()
}

fn withdraw(caller: SignedIn<Text>, request: Request, id: Str) -> Response {
  closing.write(request, caller, id, (state, tx) => {
    closing.check_open(state.launch(id), tx.now)
    if not state.applications.has((id, tx.user_id)) { fail error.not_found() }
    state.applications.remove((id, tx.user_id))
    http.empty(204)
  })
}
