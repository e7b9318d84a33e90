// Opens the stores that earlier releases saved, which are in test/. Each release wrote its store in
// a scene, and allowed or lacked something that today's doesn't.
import server/scenarios { anonymous, start }
import ../main { with_stopped_server }
import ./departures { expect_winner_can_decline }
import ./search { expect_rejections_are_found }
import ./helpers {
  Answered, all_items, await_draw, form, household_named, launch, log_in, outcomes_in, reject,
  set_clock, take_back, today, totals_in,
}

// The scene is given the paths of the launches, oldest first.
fn with_saved_data(files: [(Str, [u8])], clock: Str, scene: fn([Text])) {
  with_stopped_server(() => {
    for (name, bytes) in files { scenarios.write_file("data/{name}", bytes) }
    set_clock(clock)
    start([])
    listed = all_items(50, query => anonymous().get("/launches{query}"))
    scene(listed.reversed().map(item => "/launches/{item.text_at("id")}"))
  })
}

// ## The first release

// It had no `draws_at`, and let launches overlap. Tan won in each of the first two launches, and
// Lim has applied in both of the others, which close at 10:00.
const first_release_files = embed "../../test/first_release/"

fn lims_form() -> Text { form([7_654_321], name: "Lim") }

test "places that an earlier release gave one household stay, and it can't have another"
    with scenarios {
  as_before = `{"household":"m0668a13e0934d0fc7514ae727ffc30d0","flat_type":"4-room","position":1,`
    + `"outcome":"general","explanation":"You drew number 1 of 1 for 4-room flats. You have a `
    + `place in the general pool. You applied under no quota. The general pool had 1 place."}`
  with_saved_data(first_release_files, "09:10:00", paths => {
    tan = household_named("tan", 1_234_567)
    for path in paths[..2] { expect tan.result(path).body == as_before }
    newest = launch(log_in("officer"), today(flats: 1))
    expect tan.apply(newest).answer() == "already_applied"
  })
}

test "saved applications that overlap are drawn at closing, but can't be sent again"
    with scenarios {
  with_saved_data(first_release_files, "09:10:00", paths => {
    lim = household_named("lim", 7_654_321)
    for path in paths[2..4] {
      expect lim.client.get(path).text_at("draws_at") == "2027-03-01T10:00:00.000Z"
      expect lim.send(path, lims_form()).answer() == "already_applied"
    }

    set_clock("10:00:00")
    for path in paths[2..4] {
      _ = await_draw(path)
      expect lim.result(path).text_at("outcome") == "general"
    }
  })
}

test "saved applications that overlap can be withdrawn or rejected" with scenarios {
  is_withdrawn = each(false, true)
  with_saved_data(first_release_files, "09:10:00", paths => {
    lim = household_named("lim", 7_654_321)
    ended = if is_withdrawn {
      lim.withdraw(paths[2])
    } else {
      reject(log_in("officer"), paths[2], lim)
    }

    expect ended.answer() == "204"
    expect lim.send(paths[3], lims_form()).answer() == "200"
  })
}

// ## The second release

// Nobody could leave a queue then. It has drawn one flat among Ann, Bo and Cy, in that order, who
// list the people 0, 1 and 2.
const second_release_files = embed "../../test/second_release/"

fn expect_second_release_results(path: Str) {
  pool = "You applied under no quota. The general pool had 1 place."
  expect log_in("ann").get("{path}/result").body
    == `{"household":"m0668a13e0954601e7bda6757998a6590","flat_type":"4-room","position":1,`
      + `"outcome":"general","explanation":"You drew number 1 of 3 for 4-room flats. You have a `
      + "place in the general pool. {pool}\"}"
  for (name, id, number) in [
    ("bo", "m0668a13e096ffef73350ab6b4fa85e7d", 1),
    ("cy", "m0668a13e0993802de65ee590dab9ae07", 2),
  ] {
    expect log_in(name).get("{path}/result").body
      == "\{\"household\":\"{id}\",\"flat_type\":\"4-room\",\"position\":{number + 1},"
        + "\"outcome\":\"waiting\",\"waiting_number\":{number},\"explanation\":\"You drew number "
        + "{number + 1} of 3 for 4-room flats. You have no place, and are number {number} on the "
        + "waiting list. {pool} Households ahead of you filled it.\"}"
  }
}

test "a launch that the second release drew reads as before, and can be left" with scenarios {
  with_saved_data(second_release_files, "09:10:00", paths => {
    path = paths[0]
    expect_second_release_results(path)
    expect totals_in(path, ["departed"]) == [0]
    expect log_in("officer").get("{path}/changes").body == `{"items":[],"next":null}`
    queue = List.filled_by(3, at => household_named(["ann", "bo", "cy"][at], at))
    expect_winner_can_decline(path, queue)
  })
}

// ## The third release

// A rejection couldn't be taken back then. Its launch has two flats and a quota X, and is drawn at
// 11:00. One household applied, under no quota, and was rejected after closing.
const third_release_files = embed "../../test/third_release/"

test "a rejection that the third release saved reads as before, and can be taken back"
    with scenarios {
  with_saved_data(third_release_files, "10:30:00", paths => {
    (path, officer, a) = (paths[0], log_in("officer"), household_named("household0", 0))
    expect a.application(path).text_at("rejection") == "Not your number."
    expect take_back(officer, path, a).answer() == "204"
    set_clock("11:00:00")
    _ = await_draw(path)
    expect outcomes_in(officer, path, [a]) == "general"
  })
}

// ## The fourth release

// A stranger could list a waiting household's people then. Its first launch has drawn one flat
// among the households 0, 1 and 2, in that order. In the second, which closes the next day, Eve
// lists the person of household 1. Ann, Bo and Cy have each listed S1234567D there, and the first
// two were rejected.
const fourth_release_files = embed "../../test/fourth_release/"

test "a stranger's application that the fourth release saved stands, until it's rejected"
    with scenarios {
  (is_rejected, outcomes) =
    each((false, "declined, passed_over, general"), (true, "declined, general, waiting 1"))
  with_saved_data(fourth_release_files, "10:30:00", paths => {
    (path, other) = (paths[0], paths[1])
    (officer, eve) = (log_in("officer"), household_named("eve", 1))
    queue = List.filled_by(3, person => household_named("household{person}", person))
    expect eve.application(other).body == form([queue[1].person])
    if is_rejected { expect reject(officer, other, eve).answer() == "204" }
    expect queue[0].decline(path).answer() == "204"
    expect outcomes_in(officer, path, queue) == outcomes
    expect is_rejected
      or queue[1].result(path)
        .contains("your account or one of your people was in another application")
  })
}

test "an administrator finds the rejected applications that the fourth release saved"
    with scenarios {
  with_saved_data(fourth_release_files, "10:30:00", paths => expect_rejections_are_found(paths[1]))
}
