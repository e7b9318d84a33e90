// The routes that show a finished draw.
import json { Json }
import server/http { Anyone }
import server/verbs { Verbs }
import ./draw { Tally }
import ./state { database }
import ./terms { FlatType }

pub fn add_routes(edit router: http.Router<Text>) {
  router.read("GET /launches/:id/draw", show_totals)
}

// ## The totals, for anyone

data DrawView is Json { seed: Text, flat_types: List<TallyView> }

data TallyView {
  name: Text,
  applicants: Int,
  quotas: List<QuotaTally>,
  released: Int,
  general_pool: Int,
  general_filled: Int,
}

data QuotaTally { name: Text, places: Int, filled: Int }

fn show_totals(_: Anyone, id: Str) -> DrawView {
  drawn = database.state().drawn_launch(id)
  flat_types =
    List.filled_by(drawn.tallies.size, at => tally_view(drawn.flat_types[at], drawn.tallies[at]))
  DrawView { seed: drawn.seed, flat_types }
}

fn tally_view(kind: FlatType, tally: Tally) -> TallyView {
  quotas = List.filled_by(kind.quotas.size, at => {
    QuotaTally {
      name: kind.quotas[at].name,
      places: tally.places.reserved[at],
      filled: tally.filled[at],
    }
  })

  TallyView {
    name: kind.name,
    applicants: tally.applicants,
    quotas,
    released: tally.released,
    general_pool: tally.general_pool(),
    general_filled: tally.general_filled,
  }
}
