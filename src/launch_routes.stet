// The routes by which administrators set up launches, and anyone reads them.
import error
import json { Json }
import server/http { Anyone, Created, Reply, Request, Response, Staff }
import server/verbs { Verbs }
import ./closing
import ./paging { Listing, Wanted }
import ./removal
import ./shares
import ./state { database, Launch }
import ./terms { FlatType, Percent, Terms }

pub fn add_routes(edit router: http.Router<Text>) {
  router.with(http.Options { max_body: 2 << 20 }, group => group.write("POST /launches", create))
  router.read("GET /launches", list)
  router.read("GET /launches/:id", show)
  router.write("DELETE /launches/:id", remove)
}

fn create(caller: Staff<Text>, request: Request, offered: Terms) -> Response {
  database.write(request, caller, (state, tx) => {
    error.check(tx.now < offered.closes_at, "closes_at must be in the future")
    (id, launch) = (tx.new_id(), Launch { terms: offered })
    state.launches.insert(id, launch)
    Created(launch_view(id, launch)).respond()
  })
}

fn list(_: Anyone, request: Request, wanted: Wanted) -> Listing<LaunchSummary> {
  database.read(request, state => {
    page = state.launches.all().reversed().page(wanted.from, wanted.limit, (id, launch) => {
      LaunchSummary {
        id,
        name: launch.terms.name,
        closes_at: launch.terms.closes_at,
        draws_at: launch.terms.draw_time(),
      }
    })

    Listing { items: page.items, next: page.next }
  })
}

fn show(_: Anyone, id: Str) -> LaunchView { launch_view(id, database.state().launch(id)) }

// Terms can't be edited, so this is how a mistake in them is undone.
fn remove(caller: Staff<Text>, request: Request, id: Str) -> Response {
  closing.write(request, caller, id, (state, tx) => {
    removal.remove_launch(edit state, edit tx, id)
    http.empty(204)
  })
}

// ## Replies

data LaunchSummary is Json { id: Text, name: Text, closes_at: Moment, draws_at: Moment }

data LaunchView is Json {
  id: Text,
  name: Text,
  closes_at: Moment,
  draws_at: Moment,
  flat_types: List<FlatTypeView>,
}

data FlatTypeView { name: Text, flats: Int, quotas: List<QuotaView>, general_places: Int }
data QuotaView { name: Text, percent: Percent, places: Int }

fn launch_view(id: Str, launch: Launch) -> LaunchView {
  Terms { name, closes_at, flat_types, .. } = launch.terms
  LaunchView {
    id,
    name,
    closes_at,
    draws_at: launch.terms.draw_time(),
    flat_types: flat_types.map(flat_type_view),
  }
}

fn flat_type_view(kind: FlatType) -> FlatTypeView {
  places = shares.places_of(kind)
  quotas = List.filled_by(kind.quotas.size, at => {
    quota = kind.quotas[at]
    QuotaView { name: quota.name, percent: quota.percent, places: places.reserved[at] }
  })

  FlatTypeView { name: kind.name, flats: kind.flats, quotas, general_places: places.general }
}
