// The routes that show a finished draw.
import error
import json { Json }
import server/http { Anyone, Request, SignedIn, Staff }
import server/verbs { Verbs }
import ./access
import ./draw { Placing, Tally }
import ./explanation
import ./paging { Listing, Wanted }
import ./state { database, DrawnLaunch, State }
import ./terms { FlatType }

pub fn add_routes(edit router: http.Router<Text>) {
  router.read("GET /launches/:id/draw", show_totals)
  router.read("GET /launches/:id/result", show_own_result)
  router.read("GET /launches/:id/results", list_results)
}

// ## The totals, for anyone

pub data DrawView is Json { seed: Text, flat_types: List<TallyView> }

pub data TallyView {
  name: Text,
  applicants: Int,
  departed: Int,
  quotas: List<QuotaTally>,
  released: Int,
  general_pool: Int,
  general_filled: Int,
}

pub data QuotaTally { name: Text, places: Int, filled: Int }

fn show_totals(_: Anyone, id: Str) -> DrawView { totals(database.state(), id) }

pub fn totals(state: State, id: Str) -> DrawView {
  drawn = state.drawn_launch(id)
  flat_types =
    List.filled_by(drawn.tallies.size, at => tally_view(drawn.flat_types[at], drawn.tallies[at]))
  DrawView { seed: drawn.seed, flat_types }
}

fn tally_view(kind: FlatType, tally: Tally) -> TallyView {
  quotas = List.filled_by(kind.quotas.size, at => {
    QuotaTally {
      name: kind.quotas[at].name,
      places: tally.places.reserved[at],
      filled: tally.filled[at],
    }
  })

  TallyView {
    name: kind.name,
    applicants: tally.applicants,
    departed: tally.departed,
    quotas,
    released: tally.released,
    general_pool: tally.general_pool(),
    general_filled: tally.general_filled,
  }
}

// ## Each household's result, for it and for administrators

pub type Award = reserved | general | waiting | declined | disqualified | passed_over

pub data ResultView is Json {
  household: Text,
  flat_type: Text,
  position: Int,
  outcome: Award,
  quota: Text?,
  waiting_number: Int?,
  reason: Text?,
  explanation: Text,
}

fn show_own_result(caller: SignedIn<Text>, id: Str) -> ResultView {
  own_result(database.state(), caller, id)
}

pub fn own_result(state: State, caller: SignedIn<Text>, id: Str) -> ResultView {
  drawn = state.drawn_launch(id)
  if not access.own_application(state, caller, id).stands() {
    fail error.conflict("Your application was rejected, and shows the reason.", code: "rejected")
  }

  result_view(drawn, caller.id, state.renumbered(id, access.own_placing(state, caller, id)))
}

// Lists each flat type's queue in turn, from its front.
fn list_results(
  caller: Staff<Text>,
  request: Request,
  id: Str,
  wanted: Wanted,
) -> Listing<ResultView> {
  database.read(request, state => {
    drawn = state.drawn_launch(id)
    rows = state.placings.all_by(it => it.queue).under(id)
    page = rows.page(wanted.from, wanted.limit, ((_, household), stored) => {
      placing = access.read_as_administrator(caller, stored)
      result_view(drawn, household, state.renumbered(id, placing))
    })

    Listing { items: page.items, next: page.next }
  })
}

fn result_view(drawn: DrawnLaunch, household: Str, placing: Placing) -> ResultView {
  kind = drawn.flat_types[placing.flat_type]
  ResultView {
    household,
    flat_type: kind.name,
    position: placing.position,
    outcome: match placing.outcome {
      :reserved(_) => :reserved
      :general => :general
      :waiting(_) => :waiting
      :left(:declined) => :declined
      :left(:disqualified(_)) => :disqualified
      :left(:passed_over) => :passed_over
    },
    quota: if placing.outcome is :reserved(quota) { kind.quotas[quota].name } else { none },
    waiting_number: if placing.outcome is :waiting(number) { number } else { none },
    reason: if placing.outcome is :left(:disqualified(reason)) { reason } else { none },
    explanation: explanation.explain(kind, drawn.tallies[placing.flat_type], placing),
  }
}
