// The routes by which a household leaves a queue after the results.
import json { Json }
import server/http { Request, Response, SignedIn, Staff }
import server/verbs { Verbs }
import ./application { Reason }
import ./departures
import ./state { database }

pub fn add_routes(edit router: http.Router<Text>) {
  // One change may have to pass over nearly all of the largest queue.
  router.with(http.Options { cpu: 30s }, group => {
    group.write("POST /launches/:id/decline", decline)
    group.write("POST /launches/:id/applications/:household/disqualification", disqualify)
  })
}

fn decline(caller: SignedIn<Text>, request: Request, id: Str) -> Response {
  database.write(request, caller, (state, tx) => {
    departures.leave(edit state, id, tx.user_id, :declined)
    http.empty(204)
  })
}

data Disqualification is Json { reason: Reason }

fn disqualify(
  caller: Staff<Text>,
  request: Request,
  id: Str,
  household: Str,
  given: Disqualification,
) -> Response {
  database.write(request, caller, (state, _) => {
    departures.leave(edit state, id, household, :disqualified(given.reason))
    http.empty(204)
  })
}
