// The draw, and the results and totals that it publishes.
import sha256
import server/scenarios { anonymous, day, kill, move_clock, power_loss, start, wait }
import ../main { with_server }
import ./helpers {
  Answered, Terms, await_draw, by_position, join, launch, log_in, march, new_household,
  new_households, now, outcomes_in, reject, set_clock, today,
}

test "a launch is drawn at closing, without the withdrawn or the rejected" with scenarios {
  with_server(() => {
    (officer, bo, cy) = (log_in("officer"), join("bo", 2), join("cy", 3))
    path = launch(officer)
    _ = bo.apply(path, ["seniors"])
    _ = reject(officer, path, bo)
    _ = cy.apply(path, ["seniors"])
    _ = cy.withdraw(path)
    _ = join("ann", 1).apply(path, ["first-time"])
    expect anonymous().get("{path}/draw").answer() == "not_drawn"

    move_clock(day)
    totals = await_draw(path)
    expect totals.json_at("flat_types.0")
      == `{"name":"4-room","applicants":1,"departed":0,"quotas":[`
        + `{"name":"first-time","places":1,"filled":1},{"name":"near parents","places":1,"filled":0},`
        + `{"name":"seniors","places":1,"filled":0}],`
        + `"released":2,"general_pool":3,"general_filled":0}`
    expect bo.result(path).answer() == "rejected"
    expect cy.result(path).answer() == "404"

    // Setting the clock back doesn't reopen it.
    move_clock(-day)
    expect cy.apply(path).answer() == "closed"
  })
}

test "launches that closed while the server was down are drawn, each with its own seed"
    with scenarios {
  with_server(() => {
    officer = log_in("officer")
    (first, second) = (launch(officer), launch(officer))
    kill()
    move_clock(day * 2)
    start([])
    expect await_draw(first).text_at("seed") != await_draw(second).text_at("seed")
  })
}

test "each household gets its own position and an explanation" with scenarios {
  with_server(() => {
    officer = log_in("officer")
    (path, households) = (launch(officer), new_households(5))
    for household in households { _ = household.apply(path, ["seniors"]) }
    expect households[0].result(path).answer() == "not_drawn"
    expect officer.get("{path}/results").answer() == "not_drawn"

    move_clock(day)
    _ = await_draw(path)
    results = by_position(path, households).map(household => household.result(path))
    expect results.map(reply => reply.text_at("outcome"))
      == ["reserved", "general", "general", "general", "waiting"]
    expect results[0].text_at("quota") == "seniors" and results[4].int_at("waiting_number") == 1
    expect results[4].contains("had 3 places, including 2 that the quotas couldn't use")

    queue = officer.get("{path}/results")
    for at, reply in results {
      expect reply.text_at("explanation").starts_with("You drew number {at + 1} of 5 for 4-room")
      expect queue.json_at("items.{at}") == reply.body
    }
  })
}

test "quotas are shown as they were declared, and tried in the launch's order" with scenarios {
  with_server(() => {
    a = new_household(0)
    path = launch(log_in("officer"), today(flats: 2, quotas: [("x", 50), ("X", 50)]))
    expect a.apply(path, ["X", "x"]).answer() == "200"
    expect a.application(path).json_at("quotas") == `["X","x"]`
    set_clock("10:00:00")
    _ = await_draw(path)
    expect a.application(path).json_at("quotas") == `["X","x"]`
    expect outcomes_in(log_in("officer"), path, [a]) == "reserved x"
  })
}

test "whatever fails during the draw, it's finished from one seed and never changes"
    with scenarios {
  set_time_limit(5m)
  with_server(() => {
    (households, officer) = (new_households(3), log_in("officer"))
    path = launch(officer, Terms { ..march(), closes_at: now() + 2s })
    for household in households { expect household.apply(path).answer() == "200" }
    early = simulate(() => {
      wait(4s)
      households[0].result(path)
    })

    seed = await_draw(path).text_at("seed")
    results = households.map(household => household.result(path))
    if early.end is :status(200) { expect early.body == results[0].body }
    queue = results.sorted_by(reply => sha256.sha256("{seed}:{reply.text_at("household")}"))
    expect queue.map(reply => reply.int_at("position")) == [1, 2, 3]

    power_loss()
    start([])
    for at, household in households { expect household.result(path).body == results[at].body }
  })
}
