// Declining and disqualification after the results, and who moves up.
import json
import tasks
import server/scenarios { TestClient, anonymous, power_loss, start }
import ../main { with_server }
import ./helpers {
  Answered, Household, add_administrator, await_draw, changes_in, disqualify, draw_in_order, form,
  launch, log_in, moved_up, new_household, new_households, outcomes_in, published, reject,
  rejected_listing, search, set_clock, today, totals_in,
}

// ## Moving up

pub fn expect_winner_can_decline(path: Str, queue: [Household]) {
  [a, b, c] = queue else panic("the queue has three households")
  (officer, seed) = (log_in("officer"), await_draw(path).text_at("seed"))
  other = launch(officer)
  expect a.apply(other).answer() == "already_applied"
  expect a.decline(path).answer() == "204"
  for is_restarted in [false, true] {
    if is_restarted { start([]) }
    expect outcomes_in(officer, path, queue) == "declined, general, waiting 1"
    expect b.result(path).contains(moved_up)
      and c.result(path).contains("number 1 on the waiting list")
    expect totals_in(path, ["applicants", "departed", "general_filled"]) == [3, 1, 1]
    expect await_draw(path).text_at("seed") == seed
    expect a.decline(path).answer() == "already_left"
    expect changes_in(officer, path, queue) == "A declined, B placed"
    expect a.apply(other).answer() == "200" and b.apply(other).answer() == "already_applied"
  }
}

test "a winner declines and is free, and the first who waits has its place" with scenarios {
  with_server(() => {
    (path, queue) = published(log_in("officer"), today(flats: 1), [[], [], []])
    expect_winner_can_decline(path, queue)
  })
}

test "a holder moves between its quotas, and a place that nobody can use is released"
    with scenarios {
  with_server(() => {
    officer = log_in("officer")
    (path, queue) = published(officer, today(flats: 2, quotas: [("X", 50), ("Y", 50)]), [
      ["X"],
      ["X", "Y"],
      [],
      ["Y"],
    ])
    [a, _, _, d] = queue else panic("the queue has four households")
    expect outcomes_in(officer, path, queue) == "reserved X, reserved Y, waiting 1, waiting 2"
    expect disqualify(officer, path, a).answer() == "204"
    expect outcomes_in(officer, path, queue)
      == "disqualified Owns a flat, reserved X, waiting 1, reserved Y"
    expect totals_in(path, ["released"]) == [0]

    expect d.decline(path).answer() == "204"
    expect outcomes_in(officer, path, queue)
      == "disqualified Owns a flat, reserved X, general, declined"
    expect totals_in(path, [
      "quotas.1.filled", "released", "general_pool", "general_filled", "departed",
    ]) == [0, 1, 1, 1, 2]
    expect changes_in(officer, path, queue) == "A disqualified, D placed, D declined, C placed"
    changes = officer.get("{path}/changes")
    expect changes.text_at("items.0.reason") == "Owns a flat"
      and changes.text_at("items.0.by") == "officer"
  })
}

test "a holder moves from the general pool into a quota" with scenarios {
  with_server(() => {
    officer = log_in("officer")
    (path, queue) =
      published(officer, today(flats: 2, quotas: [("X", 50)]), [["X"], ["X"], [], ["X"]])
    expect outcomes_in(officer, path, queue) == "reserved X, general, waiting 1, waiting 2"
    expect queue[0].decline(path).answer() == "204"
    expect outcomes_in(officer, path, queue) == "declined, reserved X, general, waiting 1"
    expect changes_in(officer, path, queue) == "A declined, C placed"
    expect queue.map(household => household.result(path).contains(moved_up))
      == [false, false, true, false]
  })
}

test "waiting numbers close up, and a flat stays empty if nobody waits" with scenarios {
  with_server(() => {
    officer = log_in("officer")
    (path, queue) = published(officer, today(flats: 1), [[], [], []])
    [a, b, c] = queue else panic("the queue has three households")
    won = a.result(path).body
    expect b.decline(path).answer() == "204" and a.result(path).body == won
    expect outcomes_in(officer, path, queue) == "general, declined, waiting 1"

    expect disqualify(officer, path, c).answer() == "204" and a.decline(path).answer() == "204"
    expect outcomes_in(officer, path, queue) == "declined, declined, disqualified Owns a flat"
    expect totals_in(path, ["general_pool", "general_filled", "departed"]) == [1, 0, 3]
  })
}

// ## Being passed over

test "a household that's taken when its turn comes is passed over for good" with scenarios {
  with_server(() => {
    officer = log_in("officer")
    (path, queue) = published(officer, today(flats: 1), [[], [], [], []])
    [a, b, c, d] = queue else panic("the queue has four households")
    other = launch(officer)
    expect b.send(other, form([11, 12])).answer() == "200"
    expect c.apply(other).answer() == "200" and c.withdraw(other).answer() == "204"
    expect d.send(other, form([13, d.person])).answer() == "200"

    expect a.decline(path).answer() == "204"
    expect outcomes_in(officer, path, queue) == "declined, passed_over, general, waiting 1"
    expect b.withdraw(other).answer() == "204"
    expect b.decline(path).answer() == "already_left"
    expect c.decline(path).answer() == "204"
    expect outcomes_in(officer, path, queue) == "declined, passed_over, declined, passed_over"
    expect totals_in(path, ["general_filled", "departed"]) == [0, 4]
    expect changes_in(officer, path, queue)
      == "A declined, B passed_over, C placed, C declined, D passed_over"

    // One was taken by just its account and one by a person too, and they're told the same.
    told = b.result(path).text_at("explanation")
    expect told.contains("your account or one of your people was in another application")
    expect d.result(path).text_at("explanation") == told.replace("number 2", "number 4")
  })
}

// Two launches of one flat, each with its queue. The second household of both is the same.
fn two_launches_sharing_one(officer: TestClient) -> List<(Text, List<Household>)> {
  (first, first_queue) = published(officer, today(flats: 1), [[], []])
  second = launch(officer, today(flats: 1, closes_at: "11:00:00"))
  second_queue: List<Household> = [new_household(4), first_queue[1], new_household(5)]
  for household in second_queue { expect household.apply(second).answer() == "200" }
  draw_in_order(second, second_queue, "11:00:00")
  [(first, first_queue), (second, second_queue)]
}

test "a household that has moved up in one launch is passed over in another" with scenarios {
  with_server(() => {
    officer = log_in("officer")
    launches = two_launches_sharing_one(officer)
    for (path, queue) in launches { expect queue[0].decline(path).answer() == "204" }
    expect launches.map(((path, queue)) => outcomes_in(officer, path, queue))
      == ["declined, general", "declined, passed_over, general"]
  })
}

test "a household whose turn comes in two launches at the same time gets just one place"
    with scenarios {
  set_time_limit(120s)
  with_server(() => {
    officer = log_in("officer")
    launches = two_launches_sharing_one(officer)
    answers = simulate(only: [], () => tasks.map_index(2, at => {
      (path, queue) = launches[at]
      queue[0].decline(path).answer()
    }))

    expect answers == ["204", "204"]
    outcomes = launches.map(((path, queue)) => outcomes_in(officer, path, queue))
    expect outcomes == ["declined, general", "declined, passed_over, general"]
      or outcomes == ["declined, passed_over", "declined, general, waiting 1"]
  })
}

test "a household that applies elsewhere as its turn comes is either refused or passed over"
    with scenarios {
  set_time_limit(120s)
  with_server(() => {
    officer = log_in("officer")
    (path, queue) = published(officer, today(flats: 1), [[], []])
    other = launch(officer)
    (declined, disqualified, applied) = simulate(
      only: [],
      () => tasks.all(
        () => queue[0].decline(path).answer(),
        () => disqualify(officer, path, queue[0]).answer(),
        () => queue[1].apply(other).answer(),
      ),
    )

    expect [declined, disqualified].sorted() == ["204", "already_left"]
    outcome = queue[1].result(path).text_at("outcome")
    expect (applied, outcome) == ("200", "passed_over")
      or (applied, outcome) == ("already_applied", "general")
  })
}

// ## What's saved and listed

test "a refused departure changes nothing" with scenarios {
  with_server(() => {
    officer = log_in("officer")
    path = launch(officer, today(flats: 1, draws_at: "11:00:00"))
    [a, b, rejected, outsider] = new_households(4) else panic("there are four")
    for household in [a, b, rejected] { expect household.apply(path).answer() == "200" }
    expect reject(officer, path, rejected).answer() == "204"
    for clock in ["09:30:00", "10:30:00"] {
      set_clock(clock)
      for household in [a, rejected, outsider] {
        expect household.decline(path).answer() == "not_drawn"
        expect disqualify(officer, path, household).answer() == "not_drawn"
      }

      expect officer.get("{path}/changes").answer() == "not_drawn"
    }

    draw_in_order(path, [a, b], "11:00:00")
    expect outcomes_in(officer, path, [a, b]) == "general, waiting 1"
    expect a.decline(path).answer() == "204"
    saved =
      ["launches", "applications", "placings", "changes"].map(name => scenarios.stored_rows(name))
    for (household, answer) in [(outsider, "404"), (rejected, "rejected"), (a, "already_left")] {
      expect household.decline(path).answer() == answer
        and disqualify(officer, path, household).answer() == answer
    }

    expect disqualify(a.client, path, b).answer() == "403"
      and a.client.get("{path}/changes").answer() == "403"
    for reason in ["", " ", "x".repeat(501)] {
      expect disqualify(officer, path, b, reason).answer() == "400"
    }

    expect reject(officer, path, b).answer() == "closed"
    expect anonymous().post("{path}/decline", "").answer() == "401"
    expect b.decline("/launches/nothing").answer() == "404"
    expect officer.get("/launches/nothing/changes").answer() == "404"
    expect ["launches", "applications", "placings", "changes"].map(
      name => scenarios.stored_rows(name)
    ) == saved
  })
}

fn views_of_application(officer: TestClient, path: Str, household: Household) -> List<Text> {
  replies = [
    household.application(path),
    officer.get("{path}/applications"),
    search(officer, path, household.person),
  ]
  expect replies.all(reply => reply.answer() == "200")
  replies.map(reply => reply.body)
}

test "a disqualification doesn't show in the application, or in a list or a search" with scenarios {
  with_server(() => {
    officer = log_in("officer")
    (path, queue) = published(officer, today(flats: 1), [[], [], []])
    a = queue[0]
    before = views_of_application(officer, path, a)
    expect disqualify(officer, path, a).answer() == "204"
    expect views_of_application(officer, path, a) == before
    expect rejected_listing(officer, path, a.person).is_empty()
  })
}

test "a departure and its refilling are saved together or not at all, whatever fails"
    with scenarios {
  set_time_limit(5m)
  with_server(() => {
    officer = log_in("officer")
    (path, queue) = published(officer, today(flats: 1), [[], [], []])
    expect queue[1].apply(launch(officer)).answer() == "200"
    reply = simulate(() => queue[0].decline(path))

    power_loss()
    start([])
    seen = (
      outcomes_in(officer, path, queue),
      changes_in(officer, path, queue),
      totals_in(path, ["departed"])[0],
    )
    if seen == ("general, waiting 1, waiting 2", "", 0) {
      expect reply.end is not :status(204)
    } else {
      expect seen == ("declined, passed_over, general", "A declined, B passed_over, C placed", 2)
    }
  })
}

test "changes keep their order and their words, though the clock is set back and an officer leaves"
    with scenarios {
  with_server(() => {
    (officer, second) = (log_in("officer"), add_administrator("Ms Koh"))
    (path, queue) = published(officer, today(flats: 1), [[], [], []])
    set_clock("12:00:00")
    expect disqualify(second, path, queue[0]).answer() == "204"
    first = officer.get("{path}/changes")
    at = first.text_at("items.0.at")
    expect at.starts_with("2027-03-01T12:00:0")
    item = json.object().put("at", at)
    expect first.json_at("items.0")
      == (copy item)
        .put("household", queue[0].id)
        .put("flat_type", "4-room")
        .put("event", "disqualified")
        .put("reason", "Owns a flat")
        .put("by", "Ms Koh")
        .finish()
    expect first.json_at("items.1")
      == item
        .put("household", queue[1].id)
        .put("flat_type", "4-room")
        .put("event", "placed")
        .finish()

    set_clock("09:30:00")
    start(["REMOVE_ADMIN=Ms Koh"])
    expect queue[1].decline(path).answer() == "204"
    expect changes_in(officer, path, queue) == "A disqualified, B placed, B declined, C placed"
    expect officer.get("{path}/changes?limit=2").json_at("items") == first.json_at("items")
  })
}
