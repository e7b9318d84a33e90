// Calls every route as every kind of caller, and with generated requests.
import server/access_test { Customer }
import server/request_search
import server/scenarios { wait }
import ../main { with_server }
import ./helpers {
  Answered, Terms, change_password, form, household_named, join, launch, log_in, march, now, reject,
  take_back,
}

// A household that was left waiting in one launch, and has an application in an open one that all
// of them share. Its neighbor has the place that it didn't get.
fn set_up_customer(name: Str) -> Customer {
  person = Int(name[0])
  expect change_password(join(name, person).client, "{name} password", "{name} password").answer()
    == "200"
  (owner, spare, officer) = (household_named(name, person), log_in(name), log_in("officer"))
  neighbor = join("{name}2", person + 2_000)
  open = launch(officer.with_header("idempotency-key", "shared"))
  drawn = launch(officer, Terms { ..march(four_room_flats: 1), closes_at: now() + 2s })
  body = form([person, person + 1_000], ["first-time", "seniors"], name: name)
  expect owner.send(drawn, body).answer() == "200"
  expect neighbor.send(drawn, form([neighbor.person], ["near parents"], name: name)).answer()
    == "200"

  wait(5s)
  expect owner.result(drawn).answer() == "200"
  expect neighbor.result(drawn).text_at("outcome") == "reserved"
  expect owner.send(open, body).answer() == "200"
  expect reject(officer, open, owner).answer() == "204"
  expect take_back(officer, open, owner).answer() == "204"
  Customer {
    people: [owner.client, neighbor.client],
    staff: [officer],
    staff_only: [
      "POST /launches",
      "DELETE /launches/:id",
      "/launches/:id/applications/*",
      "/launches/:id/results",
      "/launches/:id/changes",
    ],
    leavers: [(spare, spare.new_request("POST", "/logout", ""))],
  }
}

test "each route keeps households apart" with scenarios {
  set_time_limit(5m)

  // Launches are public, and any household may apply in one.
  access_test.run(with_server, set_up_customer, [
    :shared("GET /launches"),
    :shared("GET /launches/:id"),
    :shared("GET /launches/:id/draw"),
    :shared_input("/launches/:id/application", "id"),
  ])
}

test "no sequence of requests breaks a rule" (seed: request_search.Seed) with scenarios {
  set_time_limit(120s)
  request_search.run(with_server, seed, set_up_customer)
}
