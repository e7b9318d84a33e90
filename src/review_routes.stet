// The routes by which administrators check a launch's applications.
import error
import json { Json }
import server/http { Request, Response, Staff }
import server/private_rows { Private }
import server/verbs { Verbs }
import ./access
import ./application { Application, ApplicationView, Reason }
import ./nric { Nric }
import ./paging { Listing, Wanted }
import ./state { database, Launch }

pub fn add_routes(edit router: http.Router<Text>) {
  router.read("GET /launches/:id/applications", list)
  router.read("POST /launches/:id/applications/search", search)  // POST keeps the NRIC out of URLs.
  router.write("POST /launches/:id/applications/:household/rejection", reject)
}

data Filed is Json { household: Text, application: ApplicationView }

fn filed(caller: Staff<Text>, stored: Private<Application>) -> Filed {
  Filed {
    household: stored.owner,
    application: access.read_as_administrator(caller, stored).view(),
  }
}

fn list(caller: Staff<Text>, request: Request, id: Str, wanted: Wanted) -> Listing<Filed> {
  database.read(request, state => {
    _ = state.launch(id)
    rows = state.applications.all().under(id)
    page = rows.page(wanted.from, wanted.limit, (_, stored) => filed(caller, stored))
    Listing { items: page.items, next: page.next }
  })
}

data Search is Json { nric: Nric }

// Finds the application that lists a person, as when they say that a stranger has used their
// number.
fn search(caller: Staff<Text>, id: Str, wanted: Search) -> Filed {
  saved = database.state()
  found = saved.applications.all_with_key(it => it.person, wanted.nric).under(id).values()
  filed(caller, error.found(found.first()))
}

data Rejection is Json { reason: Reason }

fn reject(
  caller: Staff<Text>,
  request: Request,
  id: Str,
  household: Str,
  rejection: Rejection,
) -> Response {
  database.write(request, caller, (state, tx) => {
    launch = state.launch_awaiting_draw(id, tx.now)

    // The job that closes it may be late, and this rejection has to be final.
    if tx.now >= launch.terms.closes_at {
      state.launches.put(id, Launch { ..launch, stage: :closed })
    }

    stored = error.found(state.applications.get((id, household)))
    if stored.owner != household { panic("an application is saved under its owner's id") }
    var applied = access.read_as_administrator(caller, stored)
    applied.rejection = rejection.reason
    state.applications.put((id, household), Private(household, applied))
    http.empty(204)
  })
}
