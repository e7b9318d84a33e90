// The routes by which administrators check a launch's applications.
import error
import json { Json }
import server/http { Later, Request, Response, Staff }
import server/private_rows { Private }
import server/verbs { Verbs }
import ./access
import ./application { Application, ApplicationView, Reason }
import ./closing
import ./nric { Nric }
import ./paging { Listing, Wanted }
import ./state { database, State }

pub fn add_routes(edit router: http.Router<Text>) {
  router.read("GET /launches/:id/applications", list)
  router.read("POST /launches/:id/applications/search", search)  // POST keeps the NRIC out of URLs.
  router.write("POST /launches/:id/applications/:household/rejection", reject)
  router.write("DELETE /launches/:id/applications/:household/rejection", take_back)
}

data Filed is Json { household: Text, application: ApplicationView }

fn filed(caller: Staff<Text>, stored: Private<Application>) -> Filed {
  Filed {
    household: stored.owner,
    application: access.read_as_administrator(caller, stored).view(),
  }
}

fn list(caller: Staff<Text>, request: Request, id: Str, wanted: Wanted) -> Listing<Filed> {
  database.read(request, state => {
    _ = state.launch(id)
    rows = state.applications.all().under(id)
    page = rows.page(wanted.from, wanted.limit, (_, stored) => filed(caller, stored))
    Listing { items: page.items, next: page.next }
  })
}

data Search is Json { nric: Nric, rejected: Bool = false }

// Only a search for rejected applications has pages, so the other doesn't read the query.
fn search(
  caller: Staff<Text>,
  request: Request,
  id: Str,
  sought: Search,
  wanted: Later<Wanted>,
) -> Response {
  if sought.rejected {
    http.json_of(200, find_rejected(caller, request, id, sought.nric, wanted.read()))
  } else {
    http.json_of(200, find_standing(caller, id, sought.nric))
  }
}

// Finds the application that lists a person, as when they say that a stranger has used their
// number.
fn find_standing(caller: Staff<Text>, id: Str, number: Str) -> Filed {
  saved = database.state()
  found = saved.applications.all_with_key(it => it.person, number).under(id).values()
  filed(caller, error.found(found.first()))
}

fn find_rejected(
  caller: Staff<Text>,
  request: Request,
  id: Str,
  number: Str,
  wanted: Wanted,
) -> Listing<Filed> {
  database.read(request, state => {
    _ = state.launch(id)
    rows = state.applications.all_with_key(it => it.rejected_person, number).under(id)
    page = rows.page(wanted.from, wanted.limit, (_, stored) => filed(caller, stored))
    Listing { items: page.items, next: page.next }
  })
}

data Rejection is Json { reason: Reason }

fn reject(
  caller: Staff<Text>,
  request: Request,
  id: Str,
  household: Str,
  rejection: Rejection,
) -> Response {
  closing.write(request, caller, id, (state, tx) => {
    closing.begin_review(edit state, id, tx.now)
    var applied = application_of(state, caller, id, household)
    applied.rejection = rejection.reason
    state.applications.put((id, household), Private(household, applied))
    http.empty(204)
  })
}

fn take_back(caller: Staff<Text>, request: Request, id: Str, household: Str) -> Response {
  closing.write(request, caller, id, (state, tx) => {
    claim if succeeds { state.standing_form((id, household)) is not none }
    claim state.applications.differs_only_at(old state.applications, (id, household))

    closing.begin_review(edit state, id, tx.now)
    var applied = application_of(state, caller, id, household)
    if applied.stands() {
      fail error.conflict("The application isn't rejected.", code: "not_rejected")
    }

    access.check_may_take_back(tx, household)

    // The rejection freed its account and its people, who may have applied again since.
    state.check_may_stand((id, household), applied.form)
    if applied.form.mismatch(state.launch(id).terms) is not none {
      panic("a saved application asks only for what its launch offers")
    }

    applied.rejection = none
    state.applications.put((id, household), Private(household, applied))
    http.empty(204)
  })
}

fn application_of(state: State, caller: Staff<Text>, id: Str, household: Str) -> Application {
  stored = error.found(state.applications.get((id, household)))
  if stored.owner != household { panic("an application is saved under its owner's id") }
  access.read_as_administrator(caller, stored)
}
