// The routes by which administrators set up launches, and anyone reads them.
import error
import json { Json }
import server/http { Created, Reply, Request, Response, Staff }
import server/verbs { Verbs }
import ./state { database, Launch }
import ./terms { Terms }

pub fn add_routes(edit router: http.Router<Text>) {
  router.with(http.Options { max_body: 2 << 20 }, group => group.write("POST /launches", create))
}

data LaunchView is Json { id: Text, name: Text, closes_at: Moment }

fn create(caller: Staff<Text>, request: Request, offered: Terms) -> Response {
  database.write(request, caller, (state, tx) => {
    error.check(tx.now < offered.closes_at, "closes_at must be in the future")
    id = tx.new_id()
    state.launches.insert(id, Launch { terms: offered })
    Created(LaunchView { id, name: offered.name, closes_at: offered.closes_at }).respond()
  })
}
