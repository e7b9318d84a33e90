// Rejecting an application, and taking that back.
import json
import tasks
import server/scenarios { anonymous, consistently, day, move_clock, start, wait }
import ../main { with_server }
import ./helpers {
  Answered, add_administrator, await_draw, changes_in, draw_in_order, form, join, launch,
  launch_with_review, log_in, new_household, new_households, outcomes_in, refusal_to_take_back,
  reject, rejected_household, search, set_clock, take_back, today,
}
import /test/support/made_up { nric_of }

// ## Rejecting

test "an administrator finds and rejects an application that uses a stranger's number"
    with scenarios {
  with_server(() => {
    (officer, ann, bo) = (log_in("officer"), join("ann", 1), join("bo", 2))
    (path, both) = (launch(officer), form([ann.person, bo.person]))
    expect search(officer, path, ann.person).answer() == "404"
    expect bo.send(path, both).answer() == "200"
    expect ann.apply(path).answer() == "already_applied"

    expect search(officer, path, ann.person).text_at("household") == bo.id
    expect reject(officer, path, bo).answer() == "204"
    expect bo.application(path).text_at("rejection") == "Not your number."
    expect ann.apply(path).answer() == "200"

    // Bo can send a corrected application, but not the old one now that Ann has applied.
    expect bo.send(path, both).answer() == "already_applied"
    expect bo.apply(path).answer() == "200"
    listed = officer.get("{path}/applications")
    expect listed.int_at("items.size") == 2 and not listed.contains("rejection")

    move_clock(day)
    expect reject(officer, path, bo).answer() == "closed"
  })
}

test "an application that's sent again can be rejected between closing and the draw"
    with scenarios {
  with_server(() => {
    (officer, tan, lim) = (log_in("officer"), join("tan", 1), join("lim", 2))
    path = launch(officer, today(flats: 1, draws_at: "11:00:00"))
    expect tan.apply(path).answer() == "200"
    expect lim.apply(path).answer() == "200"
    expect reject(officer, path, tan).answer() == "204"
    expect tan.apply(path).answer() == "200"

    set_clock("10:30:00")
    expect reject(officer, path, tan).answer() == "204"
    for is_restarted in [false, true] {
      if is_restarted { start([]) }
      expect tan.apply(path).answer() == "closed"
      expect lim.apply(path).answer() == "closed"
      expect lim.withdraw(path).answer() == "closed"
      expect consistently(10s, () => anonymous().get("{path}/draw").answer() == "not_drawn")
    }

    set_clock("11:00:00")
    expect reject(officer, path, lim).answer() == "closed"
    _ = await_draw(path)
    won = lim.result(path)
    expect won.contains("number 1 of 1") and won.text_at("outcome") == "general"
    expect tan.result(path).answer() == "rejected"
    expect reject(officer, path, lim).answer() == "closed"
  })
}

test "a second rejection replaces the first, and they're taken back as one" with scenarios {
  with_server(() => {
    (officer, a) = (log_in("officer"), new_household(0))
    path = launch(officer, today(flats: 1))
    expect a.apply(path).answer() == "200"
    for reason in ["No payslip", "Owns a flat"] {
      expect reject(officer, path, a, reason).answer() == "204"
    }

    expect a.application(path).text_at("rejection") == "Owns a flat"
    found = search(officer, path, a.person, rejected: true)
    expect found.int_at("items.size") == 1
    expect found.text_at("items.0.application.rejection") == "Owns a flat"
    as_text = json.object().put("nric", nric_of(a.person)).put("rejected", "true").finish()
    expect officer.post("{path}/applications/search", as_text).answer() == "400"
    expect take_back(officer, path, a).answer() == "204"
    expect take_back(officer, path, a).answer() == "not_rejected"
  })
}

test "a rejection that races with the draw either keeps its household out or is refused"
    with scenarios {
  set_time_limit(5m)
  with_server(() => {
    (officer, households) = (log_in("officer"), new_households(4))
    path = launch(officer, today(flats: 1, draws_at: "11:00:00"))
    for household in households { expect household.apply(path).answer() == "200" }
    set_clock("10:59:57")
    delays = [2s, 2_995ms, 2_999ms, 3_001ms]
    replies = simulate(() => tasks.map_index(4, at => {
      wait(delays[at])
      reject(officer, path, households[at])
    }))

    _ = await_draw(path)
    for at, reply in replies {
      is_drawn = officer.get("{path}/results").contains(households[at].id)
      expect households[at].result(path).answer() == if is_drawn { "200" } else { "rejected" }
      if reply.end is :status(204) { expect not is_drawn }
      if reply.end is :status(409) { expect is_drawn }
    }
  })
}

// ## Taking a rejection back

test "an application whose rejection is taken back reads as before, and is drawn" with scenarios {
  with_server(() => {
    (officer, a) = (log_in("officer"), new_household(0))
    path = launch_with_review(officer)
    expect a.send(path, form([0, 1], ["X"])).answer() == "200"
    (own, listed) = (a.application(path).body, officer.get("{path}/applications").body)
    expect reject(officer, path, a, "No payslip").answer() == "204"
    expect take_back(officer, path, a).answer() == "204"
    for is_restarted in [false, true] {
      if is_restarted { start([]) }
      expect a.application(path).body == own and officer.get("{path}/applications").body == listed
      expect search(officer, path, 1).text_at("household") == a.id
    }

    expect new_household(1).apply(path).answer() == "already_applied"
    set_clock("11:00:00")
    _ = await_draw(path)
    expect outcomes_in(officer, path, [a]) == "reserved X"
  })
}

test "another administrator takes back one of two rejections after closing" with scenarios {
  with_server(() => {
    (officer, second) = (log_in("officer"), add_administrator("second"))
    (path, a, b) = (launch_with_review(officer), new_household(0), new_household(1))
    for household in [a, b] { expect household.apply(path).answer() == "200" }
    set_clock("10:30:00")
    for household in [a, b] { expect reject(officer, path, household).answer() == "204" }
    expect take_back(second, path, a).answer() == "204"
    expect a.apply(path).answer() == "closed" and a.withdraw(path).answer() == "closed"

    set_clock("11:00:00")
    expect await_draw(path).int_at("flat_types.0.applicants") == 1
    expect outcomes_in(officer, path, [a]) == "general" and b.result(path).answer() == "rejected"
    expect changes_in(officer, path, [a]) == ""
  })
}

test "an application that stands again keeps its launch, and can be rejected again" with scenarios {
  with_server(() => {
    officer = log_in("officer")
    path = launch_with_review(officer)
    a = rejected_household(officer, path, 0)
    set_clock("10:30:00")
    expect take_back(officer, path, a).answer() == "204"
    expect officer.delete(path).answer() == "has_applications"
    expect reject(officer, path, a, "Owns a flat").answer() == "204"
    expect a.application(path).text_at("rejection") == "Owns a flat"

    set_clock("11:00:00")
    expect await_draw(path).int_at("flat_types.0.applicants") == 0
    expect a.result(path).answer() == "rejected"
  })
}

test "only a rejection that's still there can be taken back" with scenarios {
  with_server(() => {
    (officer, a, b) = (log_in("officer"), new_household(0), new_household(1))
    path = launch_with_review(officer)
    (c, d) = (rejected_household(officer, path, 2), rejected_household(officer, path, 3))
    expect a.apply(path).answer() == "200" and d.apply(path, ["X"]).answer() == "200"
    expect c.withdraw(path).answer() == "204"
    expect [a, b, c, d].map(household => refusal_to_take_back(officer, path, household))
      == ["not_rejected", "404", "404", "not_rejected"]
    expect d.application(path).body == form([3], ["X"])
    expect refusal_to_take_back(officer, "/launches/nothing", a) == "404"
  })
}

test "only an administrator takes back a rejection, and only before draws_at" with scenarios {
  with_server(() => {
    officer = log_in("officer")
    path = launch_with_review(officer)
    (a, outsider) = (rejected_household(officer, path, 0), new_household(1))
    expect refusal_to_take_back(a.client, path, a) == "403"
    expect refusal_to_take_back(anonymous(), path, a) == "401"

    set_clock("11:00:00")
    expect take_back(officer, path, a).answer() == "closed"
    _ = await_draw(path)
    for clock in ["11:30:00", "10:30:00"] {
      set_clock(clock)
      for household in [a, outsider] {
        expect refusal_to_take_back(officer, path, household) == "closed"
      }
    }

    expect a.application(path).text_at("rejection") == "Not your number."
  })
}

test "a rejection can't be taken back while another application takes its account or a person"
    with scenarios {
  (is_own_account, is_same_launch) = each((true, false), (false, false), (false, true))
  with_server(() => {
    officer = log_in("officer")
    path = launch_with_review(officer)
    a = rejected_household(officer, path, 0)
    other = if is_same_launch { path } else { launch(officer) }
    (taker, body) = if is_own_account { (a, form([1])) } else { (new_household(1), form([1, 0])) }
    expect taker.send(other, body).answer() == "200"
    expect refusal_to_take_back(officer, path, a) == "already_applied"

    expect reject(officer, other, taker).answer() == "204"
    expect take_back(officer, path, a).answer() == "204"
    expect refusal_to_take_back(officer, other, taker) == "already_applied"
  })
}

test "a place that's won elsewhere keeps a rejection in force, and a wait doesn't" with scenarios {
  with_server(() => {
    officer = log_in("officer")
    (path, other) = (launch_with_review(officer), launch(officer, today(flats: 1)))
    households = List.filled_by(3, person => rejected_household(officer, path, person))
    [a, b, c] = households else panic("there are three")
    for household in households { expect household.apply(other).answer() == "200" }
    draw_in_order(other, households)
    expect refusal_to_take_back(officer, path, a) == "already_applied"
    expect take_back(officer, path, b).answer() == "204"

    expect a.decline(other).answer() == "204"
    expect outcomes_in(officer, other, households) == "declined, passed_over, general"
    expect take_back(officer, path, a).answer() == "204"
    expect refusal_to_take_back(officer, path, c) == "already_applied"
  })
}

test "taking back that races with the draw either puts its household in or is refused"
    with scenarios {
  set_time_limit(5m)
  with_server(() => {
    officer = log_in("officer")
    path = launch_with_review(officer)
    households = List.filled_by(4, person => rejected_household(officer, path, person))
    set_clock("10:59:57")
    delays = [2s, 2_995ms, 2_999ms, 3_001ms]
    replies = simulate(() => tasks.map_index(4, at => {
      wait(delays[at])
      take_back(officer, path, households[at])
    }))

    _ = await_draw(path)
    for at, reply in replies {
      is_drawn = officer.get("{path}/results").contains(households[at].id)
      expect households[at].application(path).contains("Not your number.") == not is_drawn
      if reply.end is :status(204) { expect is_drawn }
      if reply.end is :status(409) { expect not is_drawn }
    }
  })
}

test "taking back that races with a removal and a rival application beats both or loses"
    with scenarios {
  with_server(() => {
    (officer, rival) = (log_in("officer"), join("rival", 0))
    (path, other) = (launch_with_review(officer), launch(officer))
    a = rejected_household(officer, path, rival.person)
    answers = simulate(
      only: [],
      () => tasks.all(
        () => take_back(officer, path, a).answer(),
        () => officer.delete(path).answer(),
        () => rival.apply(other).answer(),
      ),
    )

    expect answers is ("204", "has_applications", "already_applied")
      | ("404" | "already_applied", "204", "200")
  })
}
