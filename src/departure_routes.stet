// The routes by which a household leaves a queue after the results, and officers see what came of
// it.
import json { Json }
import server/http { Request, Response, SignedIn, Staff }
import server/verbs { Verbs }
import ./access
import ./application { Reason }
import ./departures
import ./paging { Listing, Wanted }
import ./state { Change, database, DrawnLaunch }

pub fn add_routes(edit router: http.Router<Text>) {
  // One change may have to pass over nearly all of the largest queue.
  router.with(http.Options { cpu: 30s }, group => {
    group.write("POST /launches/:id/decline", decline)
    group.write("POST /launches/:id/applications/:household/disqualification", disqualify)
  })

  router.read("GET /launches/:id/changes", list_changes)
}

fn decline(caller: SignedIn<Text>, request: Request, id: Str) -> Response {
  database.write(request, caller, (state, tx) => {
    departures.leave(edit state, tx, id, tx.user_id, :declined)
    http.empty(204)
  })
}

data Disqualification is Json { reason: Reason }

fn disqualify(
  caller: Staff<Text>,
  request: Request,
  id: Str,
  household: Str,
  given: Disqualification,
) -> Response {
  database.write(request, caller, (state, tx) => {
    departures.leave(edit state, tx, id, household, :disqualified(given.reason))
    http.empty(204)
  })
}

type EventName = declined | disqualified | passed_over | placed

data ChangeView is Json {
  at: Moment,
  household: Text,
  flat_type: Text,
  event: EventName,
  reason: Text?,
  by: Text?,
}

fn list_changes(
  caller: Staff<Text>,
  request: Request,
  id: Str,
  wanted: Wanted,
) -> Listing<ChangeView> {
  database.read(request, state => {
    drawn = state.drawn_launch(id)
    page = state.changes.all().under(id).page(wanted.from, wanted.limit, (_, stored) => {
      change_view(drawn, stored.owner, access.read_as_administrator(caller, stored))
    })

    Listing { items: page.items, next: page.next }
  })
}

fn change_view(drawn: DrawnLaunch, household: Str, change: Change) -> ChangeView {
  ChangeView {
    at: change.at,
    household,
    flat_type: drawn.flat_types[change.flat_type].name,
    event: match change.event {
      :left(:declined) => :declined
      :left(:disqualified(_)) => :disqualified
      :left(:passed_over) => :passed_over
      :placed => :placed
    },
    reason: if change.event is :left(:disqualified(reason)) { reason } else { none },
    by: change.by,
  }
}
