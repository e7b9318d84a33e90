// These tests run the real server on a simulated network, disk and clock, which starts just after
// 09:00 UTC on 2027-03-01.
import server/access_test { Customer }
import server/request_search
import server/scenarios { TestClient, anonymous, as_user }

fn with_server(scenario: fn()) {
  scenarios.run(main, settings: ["ADMIN_NAME=officer", "ADMIN_PASSWORD=officer password"], scenario)
}

fn sign_up(name: Str) -> TestClient {
  as_user(name).with_login(anonymous().post("/join", "name={name}&password={name}+password", :form))
}

fn log_in(name: Str) -> TestClient {
  as_user(name)
    .with_login(anonymous().post("/login", "name={name}&password={name}+password", :form))
}

// ## Launches

const march: Text = `{"name":"March","closes_at":"2027-03-02T09:00:00Z","flat_types":[`
  + `{"name":"4-room","flats":4,"quotas":[{"name":"first-time","percent":25},`
  + `{"name":"near parents","percent":30},{"name":"seniors","percent":20.5}]},`
  + `{"name":"5-room","flats":1}]}`

// Returns the new launch's path.
fn launch(officer: TestClient, terms: Str = march) -> Text {
  "/launches/{officer.post("/launches", terms).text_at("id")}"
}

test "only an administrator sets up a launch" with scenarios {
  with_server(() => {
    expect anonymous().post("/launches", march).status() == 401
    expect sign_up("ann").post("/launches", march).status() == 403
    expect log_in("officer").post("/launches", march).status() == 201
  })
}

test "bad terms are refused with the reason" with scenarios {
  with_server(() => {
    officer = log_in("officer")
    for (good, bad, reason) in [
      ("20.5", "45.01", "more than 100 percent"),
      ("20.5", "0", "percent"),
      ("20.5", "-1", "percent"),
      ("20.5", "20.555", "percent"),
      ("seniors", "first-time", "two quotas with one name"),
      ("5-room", "4-room", "two flat types with one name"),
      (`"flats":4`, `"flats":0`, "flats"),
      (`"flats":4`, `"flats":10001`, "flats"),
      ("March", " ", "1 to 100 characters"),
      ("03-02", "03-01", "in the future"),
    ] {
      reply = officer.post("/launches", march.replace(good, bad))
      expect reply.status() == 400 and reply.contains(reason)
    }

    expect officer.post("/launches", march.replace("20.5", "45")).status() == 201
  })
}

test "anyone can read a launch, with its quotas in whole places" with scenarios {
  with_server(() => {
    shown = anonymous().get(launch(log_in("officer")))
    expect shown.json_at("flat_types.0.quotas.2") == `{"name":"seniors","percent":20.50,"places":1}`
    expect shown.int_at("flat_types.0.general_places") == 1
    expect shown.json_at("flat_types.1")
      == `{"name":"5-room","flats":1,"quotas":[],"general_places":1}`
    expect anonymous().get("/launches/nothing").status() == 404
  })
}

test "launches are listed in pages, newest first" with scenarios {
  with_server(() => {
    officer = log_in("officer")
    for name in ["April", "May"] { _ = launch(officer, march.replace("March", name)) }
    first = anonymous().get("/launches?limit=1")
    second = anonymous().get("/launches?from={first.text_at("next")}")
    expect first.text_at("items.0.name") == "May" and second.text_at("items.0.name") == "April"
    expect second.json_at("next") == "null"
  })
}

// ## Every route

fn set_up_customer(name: Str) -> Customer {
  (owner, officer) = (sign_up(name), log_in("officer"))
  _ = launch(officer)
  Customer { people: [owner], staff: [officer], staff_only: ["POST /launches"] }
}

test "each route keeps households apart" with scenarios {
  set_time_limit(5m)
  access_test.run(with_server, set_up_customer, [
    :shared("GET /launches"),
    :shared("GET /launches/:id"),
  ])
}

test "no sequence of requests breaks a rule" (seed: request_search.Seed) with scenarios {
  request_search.run(with_server, seed, set_up_customer)
}
