// Listing a launch's applications, and finding those that list a person.
import server/scenarios { anonymous, day, move_clock }
import ../main { with_server }
import ./helpers {
  Answered, all_items, await_draw, household_named, join, launch, log_in, new_household,
  new_households, reject, rejected_listing, search, take_back,
}
import /test/support/made_up { nric_of }

test "an administrator can page through all of a launch's applications, and no other's"
    with scenarios {
  with_server(() => {
    officer = log_in("officer")
    (path, other) = (launch(officer), launch(officer))
    for household in new_households(3) {
      expect household.apply(path).answer() == "200"
      expect new_household(10 + household.person).apply(other).answer() == "200"
    }

    listed = all_items(1, query => officer.get("{path}/applications{query}"))
    expect listed.map(item => item.text_at("application.people.0.nric")).sorted()
      == [0, 1, 2].map(person => "{nric_of(person)}")
  })
}

// Ann, Bo and Cy have each listed S1234567D, and Ann and Bo were rejected.
pub fn expect_rejections_are_found(path: Str) {
  (officer, person) = (log_in("officer"), 1_234_567)
  [ann, bo, cy] =
    ["ann", "bo", "cy"].map(name => household_named(name, person)) else panic("there are three")
  found = search(officer, path, person, rejected: true)
  expect found.int_at("items.size") == 2 and found.json_at("next") == "null"
  for at, (household, reason) in [(ann, "No payslip"), (bo, "Not your number")] {
    expect found.text_at("items.{at}.household") == household.id
    expect found.text_at("items.{at}.application.rejection") == reason
  }

  items = [0, 1].map(at => found.json_at("items.{at}"))
  expect rejected_listing(officer, path, person) == items

  // A plain search has no pages, and ignores them even if they're invalid.
  for flag in [none, some(false)] {
    expect search(officer, path, person, flag, "?limit=0").text_at("household") == cy.id
  }

  expect search(officer, path, person, rejected: true, query: "?limit=0").answer() == "400"
  expect cy.withdraw(path).answer() == "204"
  expect search(officer, path, person).answer() == "404"
  expect take_back(officer, path, ann).answer() == "204"
  other = launch(officer)
  for is_drawn in [false, true] {
    if is_drawn {
      move_clock(day)
      _ = await_draw(path)
    }

    expect rejected_listing(officer, path, person) == items[1..]
    expect search(officer, path, person).text_at("household") == ann.id
    expect rejected_listing(officer, path, 7_654_321).is_empty()
    expect rejected_listing(officer, other, person).is_empty()
    expect search(bo.client, path, person, rejected: true).answer() == "403"
    expect search(anonymous(), path, person, rejected: true).answer() == "401"
    expect search(officer, "/launches/nothing", person, rejected: true).answer() == "404"
  }
}

test "an administrator finds the rejected applications that list a person" with scenarios {
  with_server(() => {
    (officer, person) = (log_in("officer"), 1_234_567)
    path = launch(officer)
    for (name, reason) in [("ann", "No payslip"), ("bo", "Not your number")] {
      household = join(name, person)
      expect household.apply(path).answer() == "200"
      expect reject(officer, path, household, reason).answer() == "204"
    }

    expect join("cy", person).apply(path).answer() == "200"
    expect_rejections_are_found(path)
  })
}
