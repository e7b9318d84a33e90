// Each scene runs in two worlds that differ by a secret, and outsiders have to see no difference.
import server/scenarios { TestClient, Reply, anonymous, day, move_clock }
import server/two_worlds
import ../main { with_server }
import ./helpers {
  Answered, Household, await_draw, by_position, disqualify, form, join, launch, log_in, march,
  moved_up, new_households, reject, rejected_household, set_clock, take_back, today,
}

// `two_worlds` can't make up a decline that gets as far as a launch.
fn decline_too_early(bo: Household, path: Str) { expect bo.decline(path).answer() == "not_drawn" }

// Bo sends applications that list none of Ann's people, and that are accepted, refused as invalid,
// or refused for listing Cy. Then he looks at ids that were made after the secret.
fn apply_without_listing_ann(bo: Household, path: Str) {
  cy = join("cy", 7)
  expect cy.apply(path).answer() == "200"
  for (flat_type, quotas) in [
    ("4-room", List<Text>()),
    ("4-room", ["seniors"]),
    ("4-room", ["first-time", "near parents", "seniors"]),
    ("5-room", []),
  ] {
    expect bo.apply(path, quotas, flat_type).answer() == "200"
    expect bo.send(path, form([bo.person, cy.person], quotas, flat_type)).answer()
      == "already_applied"
    expect bo.withdraw(path).answer() == "204"
  }

  expect bo.apply(path, [], "6-room").answer() == "400"
  expect bo.apply(path, ["singles"]).answer() == "400"
  expect bo.apply(path).answer() == "200"
  decline_too_early(bo, path)
  expect bo.client.get(launch(log_in("officer"))).answer() == "200"
}

// ## Applications

// Listing one of Ann's people has to be refused (see NOTES.md), and the applications that
// `two_worlds` makes up all copy hers. So this scene sends its own, and the next excepts nothing.
test "nobody can tell that Ann has applied, except by listing her" with scenarios {
  set_time_limit(120s)
  two_worlds.run(
    with_server,
    worlds => {
      (path, ann, bo) = (launch(log_in("officer")), join("ann", 1), join("bo", 8))
      _ = worlds.secretly(
        owner: ann.client,
        outsiders: [bo.client, anonymous()],
        () => ann.apply(path, ["seniors"]),
      )
      apply_without_listing_ann(bo, path)
    },
    except: ["PUT /launches/:id/application"],
  )
}

test "listing Ann doesn't tell whether she has an application of her own" with scenarios {
  set_time_limit(120s)
  two_worlds.run(with_server, worlds => {
    path = launch(log_in("officer"))
    (ann, bo, di) = (join("ann", 1), join("bo", 8), join("di", 2))
    _ = worlds.secretly_either(
      owner: ann.client,
      outsiders: [bo.client, anonymous()],
      () => {
        expect di.apply(path).answer() == "200"
        ann.apply(path, ["seniors"])
      },
      () => di.send(path, form([di.person, ann.person])),
    )
    expect bo.send(path, form([ann.person])).answer() == "already_applied"
    expect bo.apply(path).answer() == "200"
    decline_too_early(bo, path)
  })
}

test "nobody can tell what Ann has applied for, even by listing her" with scenarios {
  set_time_limit(120s)
  two_worlds.run(with_server, worlds => {
    (path, ann, bo) = (launch(log_in("officer")), join("ann", 1), join("bo", 8))
    _ = worlds.secretly_either(
      owner: ann.client,
      outsiders: [bo.client, anonymous()],
      () => ann.apply(path, ["seniors"]),
      () => ann.send(path, form([ann.person], [], "5-room", "Lim")),
    )
    expect bo.send(path, form([ann.person])).answer() == "already_applied"
    decline_too_early(bo, path)
  })
}

test "nobody can tell which launch Ann has applied in, even by listing her" with scenarios {
  set_time_limit(120s)
  two_worlds.run(with_server, worlds => {
    (officer, ann, bo) = (log_in("officer"), join("ann", 1), join("bo", 8))
    (first, second) = (launch(officer), launch(officer))
    _ = worlds.secretly_either(
      owner: ann.client,
      outsiders: [bo.client, anonymous()],
      () => ann.apply(first),
      () => ann.apply(second),
    )
    for path in [first, second] {
      expect bo.send(path, form([ann.person])).answer() == "already_applied"
      decline_too_early(bo, path)
    }
  })
}

// ## Rejections

// The officer finds it in the list, which gives `two_worlds` that request to try as an outsider.
fn find_and_reject(officer: TestClient, path: Str, ann: Household) -> Reply {
  expect officer.get("{path}/applications").text_at("items.0.household") == ann.id
  reject(officer, path, ann)
}

// A rejection frees her people, so listing her tells here too.
test "nobody can tell that Ann was rejected, except by listing her" with scenarios {
  set_time_limit(120s)
  two_worlds.run(
    with_server,
    worlds => {
      (officer, ann, bo) = (log_in("officer"), join("ann", 1), join("bo", 8))
      path = launch(officer)
      expect ann.apply(path, ["seniors"]).answer() == "200"
      _ = worlds.secretly(
        owner: ann.client,
        outsiders: [bo.client, anonymous()],
        () => find_and_reject(officer, path, ann),
      )
      apply_without_listing_ann(bo, path)
    },
    except: ["PUT /launches/:id/application"],
  )
}

test "a rejected application looks like none at all, before the draw and after it" with scenarios {
  set_time_limit(120s)
  is_drawn = each(false, true)
  two_worlds.run(with_server, worlds => {
    (officer, ann, bo) = (log_in("officer"), join("ann", 1), join("bo", 8))
    path = launch(officer)
    _ = worlds.secretly(owner: ann.client, outsiders: [bo.client, anonymous()], () => {
      expect ann.apply(path, ["seniors"]).answer() == "200"
      find_and_reject(officer, path, ann)
    })

    apply_without_listing_ann(bo, path)
    expect bo.send(path, form([ann.person], ["seniors"])).answer() == "200"
    if is_drawn {
      move_clock(day)
      _ = await_draw(path)
      expect bo.result(path).text_at("quota") == "seniors"
      expect bo.withdraw(path).answer() == "closed"
    }
  })
}

test "nobody can tell that Ann's rejection was taken back, except by listing her" with scenarios {
  set_time_limit(120s)
  two_worlds.run(
    with_server,
    worlds => {
      (officer, bo) = (log_in("officer"), join("bo", 8))
      path = launch(officer)
      ann = rejected_household(officer, path, 1)
      _ = worlds.secretly(
        owner: ann.client,
        outsiders: [bo.client, anonymous()],
        () => take_back(officer, path, ann),
      )
      apply_without_listing_ann(bo, path)
    },
    except: ["PUT /launches/:id/application"],
  )
}

// ## Results and departures

// The totals are public, so Di gets whichever result Ann doesn't. That of the one who isn't a
// senior is a general place if there are three flats, and none if there's one, when Bo is in
// another queue.
test "nobody can tell Ann's result" with scenarios {
  set_time_limit(120s)
  (flats, flat_type_of_bo, other_outcome) = each((3, "4-room", "general"), (1, "5-room", "waiting"))
  two_worlds.run(with_server, worlds => {
    (ann, bo, di) = (join("ann", 1), join("bo", 8), join("di", 2))
    path = launch(log_in("officer"), march(four_room_flats: flats, seniors: 45))
    expect bo.apply(path, [], flat_type_of_bo).answer() == "200"
    _ = worlds.secretly_either(
      owner: ann.client,
      outsiders: [bo.client, anonymous()],
      () => {
        _ = di.apply(path)
        ann.apply(path, ["seniors"])
      },
      () => {
        _ = di.apply(path, ["seniors"])
        ann.apply(path)
      },
    )

    move_clock(day)
    _ = await_draw(path)
    outcomes = [ann, di].map(household => household.result(path).text_at("outcome"))
    expect outcomes.has("reserved") and outcomes.has(other_outcome)
    expect bo.result(path).text_at("outcome") == "general"
    expect bo.withdraw(path).answer() == "closed"
  })
}

// Listing the leaver's people in an open launch would tell that they're free, so there's none.
test "nobody can tell who has left, or why" with scenarios {
  set_time_limit(120s)
  two_worlds.run(with_server, worlds => {
    officer = log_in("officer")
    (path, households) = (launch(officer, today(flats: 2)), new_households(4))
    for household in households { expect household.apply(path).answer() == "200" }
    set_clock("10:00:00")
    _ = await_draw(path)
    [a, b, c, d] = by_position(path, households) else panic("there are four")
    _ = worlds.secretly_either(
      owner: a.client,
      outsiders: [c.client, d.client, anonymous()],
      () => a.decline(path),
      () => disqualify(officer, path, b),
    )
    expect c.result(path).contains(moved_up) and d.result(path).int_at("waiting_number") == 1
    for outsider in [c, d] { expect outsider.withdraw(path).answer() == "closed" }
  })
}
