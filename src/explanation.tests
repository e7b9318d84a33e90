import ./allocation { Outcome }
import ./seating { Seat }
import ./shares { Places }
import ./terms { Quota }

// Explains a result where the young and the near have two places each, and seniors have none.
fn told(
  outcome: Outcome,
  eligible: List<Size>,
  first_seat: Seat = none,
  released: Size = 0,
  general: Size = 1,
) -> Text {
  quotas = ["young", "near", "seniors"].map(name => Quota { name, percent: 1 })
  tally = Tally {
    applicants: 9,
    places: Places { reserved: [2, 2, 0], general },
    filled: [2, 2 - released, 0],
    released,
    general_filled: general + released,
  }

  placing = Placing { flat_type: 0, position: 6, eligible, first_seat, outcome }
  explain(FlatType { name: "4-room", flats: 4 + general, quotas }, tally, placing)
}

const opening = "You drew number 6 of 9 for 4-room flats."

test "a reserved place, with and without a move" {
  expect told(:reserved(0), [0, 1], 0) == "{opening} You have a place in the young quota."
  expect told(:reserved(1), [0, 1], 0)
    == "{opening} You have a place in the near quota. You were first seated in the young quota, "
      + "and were moved so that another household could be seated too."
}

test "a general place, with a released one in the pool" {
  expect told(:general, [], released: 1)
    == "{opening} You have a place in the general pool. You applied under no quota. "
      + "The general pool had 2 places, including 1 that the quotas couldn't use."
}

test "no place, since others came first" {
  expect told(:waiting(2), [0, 1])
    == "{opening} You have no place, and are number 2 on the waiting list. "
      + "Households ahead of you filled your quotas (young, near), "
      + "and no reshuffling could make room. "
      + "The general pool had 1 place. Households ahead of you filled it."
}

test "nobody is said to have filled places that didn't exist" {
  expect told(:waiting(2), [2], general: 0)
    == "{opening} You have no place, and are number 2 on the waiting list. "
      + "Your quotas (seniors) had no places once their shares were rounded. "
      + "The quotas used every flat, so there was no general pool."
}
