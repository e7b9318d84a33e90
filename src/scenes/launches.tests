// Setting up, reading and removing launches.
import tasks
import server/scenarios { anonymous, becomes_true, consistently, day, move_clock }
import ../main { with_server }
import ./helpers {
  Answered, FlatType, Quota, Terms, flat_type, join, launch, log_in, march, now, reject, search,
  set_clock, today, today_at, try_launch,
}

// ## Setting one up

test "only an administrator sets up a launch" with scenarios {
  with_server(() => {
    expect try_launch(anonymous()).answer() == "401"
    expect try_launch(join("ann", 1).client).answer() == "403"
    expect try_launch(log_in("officer")).answer() == "201"
  })
}

test "bad terms are refused with the reason" with scenarios {
  with_server(() => {
    officer = log_in("officer")
    for (terms, reason) in [
      (today(flats: 4, quotas: [("X", 25), ("Y", 30), ("Z", 45.01)]), "more than 100 percent"),
      (today(flats: 4, quotas: [("X", 0)]), "percent"),
      (today(flats: 4, quotas: [("X", -1)]), "percent"),
      (today(flats: 4, quotas: [("X", 20.555)]), "percent"),
      (today(flats: 4, quotas: [("X", 25), ("Y", 30), ("X", 20)]), "two quotas with one name"),
      (
        Terms { flat_types: [flat_type("4-room", 4), flat_type("4-room", 1)] },
        "two flat types with one name",
      ),
      (today(flats: 0), "flats"),
      (today(flats: 10_001), "flats"),
      (Terms { ..march(), name: " " }, "1 to 100 characters"),
      (today(flats: 4, closes_at: "09:00:00"), "in the future"),
    ] {
      reply = try_launch(officer, terms)
      expect reply.answer() == "400" and reply.contains(reason)
    }

    all_reserved = today(flats: 4, quotas: [("X", 25), ("Y", 30), ("Z", 45)])
    expect try_launch(officer, all_reserved).answer() == "201"
  })
}

test "a launch has up to 50 flat types, 16 quotas in each and 100 characters in a name"
    with scenarios {
  with_server(() => {
    officer = log_in("officer")
    for (count, answer) in [(0, "400"), (50, "201"), (51, "400")] {
      flat_types = List.filled_by(count, at => flat_type("{at}", 1))
      expect try_launch(officer, Terms { flat_types }).answer() == answer
    }

    for (count, answer) in [(16, "201"), (17, "400")] {
      quotas = List.filled_by(count, at => Quota { name: "{at}", percent: 1 })
      kind = FlatType { name: "4-room", flats: 1, quotas }
      expect try_launch(officer, Terms { flat_types: [kind] }).answer() == answer
    }

    for (count, answer) in [(100, "201"), (101, "400")] {
      named = Terms { ..today(flats: 1), name: "é".repeat(count) }
      expect try_launch(officer, named).answer() == answer
    }
  })
}

test "draws_at is closes_at unless a later one is given" with scenarios {
  with_server(() => {
    officer = log_in("officer")
    early = try_launch(officer, today(flats: 1, closes_at: "10:00:00", draws_at: "09:59:59"))
    expect early.answer() == "400" and early.contains("draws_at before closes_at")

    (given, clock) =
      each((none, "10:00:00"), (some("10:00:00"), "10:00:00"), (some("11:00:00"), "11:00:00"))
    path = launch(officer, today(flats: 1, closes_at: "10:00:00", draws_at: given))
    expect anonymous().get(path).text_at("closes_at") == "2027-03-01T10:00:00.000Z"
    expect anonymous().get(path).text_at("draws_at") == "2027-03-01T{clock}.000Z"
    expect anonymous().get("/launches").text_at("items.0.draws_at") == "2027-03-01T{clock}.000Z"

    move_clock(today_at(clock) - 10s - now())
    expect consistently(8s, () => anonymous().get("{path}/draw").answer() == "not_drawn")
    expect becomes_true(5s, () => anonymous().get("{path}/draw").answer() == "200")
  })
}

// ## Reading them

test "anyone can read a launch, with its quotas in whole places" with scenarios {
  with_server(() => {
    shown = anonymous().get(launch(log_in("officer")))
    expect shown.json_at("flat_types.0.quotas.2") == `{"name":"seniors","percent":20.50,"places":1}`
    expect shown.int_at("flat_types.0.general_places") == 1
    expect shown.json_at("flat_types.1")
      == `{"name":"5-room","flats":1,"quotas":[],"general_places":1}`
    expect anonymous().get("/launches/nothing").answer() == "404"
  })
}

test "launches are listed in pages, newest first" with scenarios {
  with_server(() => {
    officer = log_in("officer")
    for name in ["April", "May"] { _ = launch(officer, Terms { ..march(), name }) }
    first = anonymous().get("/launches?limit=1")
    second = anonymous().get("/launches?from={first.text_at("next")}")
    expect first.text_at("items.0.name") == "May" and second.text_at("items.0.name") == "April"
    expect second.json_at("next") == "null"
  })
}

test "a page has 50 launches unless it asks for another number, up to 200" with scenarios {
  with_server(() => {
    officer = log_in("officer")
    for number in 1..=51 {
      _ = launch(officer, Terms { ..today(flats: 1), name: "{number}" })
    }

    first = anonymous().get("/launches")
    expect first.int_at("items.size") == 50
    for at in 0..50 { expect first.text_at("items.{at}.name") == "{51 - at}" }
    second = anonymous().get("/launches?from={first.text_at("next")}")
    expect second.int_at("items.size") == 1 and second.text_at("items.0.name") == "1"
    expect second.json_at("next") == "null"
    expect anonymous().get("/launches?limit=200").int_at("items.size") == 51
    for limit in [0, 201] {
      expect anonymous().get("/launches?limit={limit}").answer() == "400"
    }
  })
}

// ## Removing one

test "a launch can be removed only before its draw, and with no standing application"
    with scenarios {
  with_server(() => {
    (officer, ann) = (log_in("officer"), join("ann", 1))
    (wanted, unwanted, closed) = (launch(officer), launch(officer), launch(officer))
    _ = ann.apply(wanted)
    expect officer.delete(wanted).answer() == "has_applications"
    expect officer.delete(unwanted).answer() == "204" and ann.client.get(unwanted).answer() == "404"
    move_clock(day)
    expect officer.delete(closed).answer() == "closed"
  })
}

test "a launch can be removed once its only application is rejected" with scenarios {
  clock = each("09:30:00", "10:30:00")
  with_server(() => {
    (officer, tan) = (log_in("officer"), join("tan", 1))
    path = launch(officer, today(flats: 1, draws_at: "11:00:00"))
    expect tan.apply(path).answer() == "200"
    set_clock(clock)
    expect officer.delete(path).answer() == "has_applications"
    expect reject(officer, path, tan).answer() == "204"

    // With a slow disk, Tan looks before the application has been deleted.
    scenarios.set_disk_fault(:slow(2s))
    expect officer.delete(path).answer() == "204"
    expect tan.application(path).answer() == "404" and tan.client.get(path).answer() == "404"
    expect search(officer, path, tan.person, rejected: true).answer() == "404"
    scenarios.set_disk_fault(:ok)
    expect becomes_true(10s, () => scenarios.stored_rows("applications").is_empty())
    expect tan.apply(launch(officer, today(flats: 1, closes_at: "12:00:00"))).answer() == "200"
  })
}

test "a removal that races with an application never loses it, whatever fails" with scenarios {
  set_time_limit(5m)
  with_server(() => {
    (officer, ann, bo) = (log_in("officer"), join("ann", 1), join("bo", 2))
    path = launch(officer)
    expect bo.apply(path).answer() == "200"
    expect reject(officer, path, bo).answer() == "204"
    (removed, applied) =
      simulate(() => tasks.all(() => officer.delete(path), () => ann.apply(path)))

    answer = anonymous().get(path).answer()
    expect bo.application(path).answer() == answer
    if removed.end is :status(204) { expect answer == "404" }
    if applied.end is :status(200) { expect ann.application(path).answer() == "200" }
    if answer == "404" {
      expect becomes_true(15m, () => scenarios.stored_rows("applications").is_empty())
    }
  })
}
