import ./allocation { Outcome }
import ./brute_force { can_all_sit }
import ./draw { Entry }
import ./seating { Seat }
import ./shares { Places }
import ./terms { Quota, Terms }

// Explains a result where the young and the near have two places each, and seniors have none.
fn told(
  outcome: Outcome,
  eligible: List<Size>,
  first_seat: Seat = none,
  released: Size = 0,
  general: Size = 1,
  has_moved_up: Bool = false,
) -> Text {
  quotas = ["young", "near", "seniors"].map(name => Quota { name, percent: 1 })
  tally = Tally {
    applicants: 9,
    places: Places { reserved: [2, 2, 0], general },
    filled: [2, 2 - released, 0],
    released,
    general_filled: general + released,
  }

  placing = Placing { flat_type: 0, position: 6, eligible, first_seat, outcome, has_moved_up }
  explain(FlatType { name: "4-room", flats: 4 + general, quotas }, tally, placing)
}

const opening = "You drew number 6 of 9 for 4-room flats."

test "a reserved place, with and without a move" {
  expect told(:reserved(0), [0, 1], 0) == "{opening} You have a place in the young quota."
  expect told(:reserved(1), [0, 1], 0)
    == "{opening} You have a place in the near quota. You were first seated in the young quota, "
      + "and were moved so that another household could be seated too."
}

test "a general place, with a released one in the pool" {
  expect told(:general, [], released: 1)
    == "{opening} You have a place in the general pool. You applied under no quota. "
      + "The general pool had 2 places, including 1 that the quotas couldn't use."
}

test "no place, since others came first" {
  expect told(:waiting(2), [0, 1])
    == "{opening} You have no place, and are number 2 on the waiting list. "
      + "Households ahead of you filled your quotas (young, near), "
      + "and no reshuffling could make room. "
      + "The general pool had 1 place. Households ahead of you filled it."
}

test "nobody is said to have filled places that didn't exist" {
  expect told(:waiting(2), [2], general: 0)
    == "{opening} You have no place, and are number 2 on the waiting list. "
      + "Your quotas (seniors) had no places once their shares were rounded. "
      + "The quotas used every flat, so there was no general pool."
}

test "a quota with no places isn't listed with one that was filled" {
  expect told(:general, [0, 2])
    == "{opening} You have a place in the general pool. "
      + "Households ahead of you filled your quotas (young), and no reshuffling could make room. "
      + "Your other quotas (seniors) had no places once their shares were rounded. "
      + "The general pool had 1 place."
}

test "a place that came from the waiting list" {
  moved_up = "{opening} Your place came from the waiting list."
  expect told(:reserved(1), [1], has_moved_up: true)
    == "{moved_up} You have a place in the near quota."
  expect told(:general, [], has_moved_up: true)
    == "{moved_up} You have a place in the general pool. You applied under no quota. "
      + "The general pool had 1 place."
}

test "a household that has left is told why, and nothing of the place that it had" {
  (departure, why) = each(
    (Departure.declined, "You declined, and have left the queue."),
    (:disqualified("No."), "You were disqualified, and have left the queue."),
    (
      :passed_over,
      "When your turn came, your account or one of your people was in another application, so you were passed over and have left the queue.",
    ),
  )
  expect told(:left(departure), [0, 1], 0, has_moved_up: each(false, true)) == "{opening} {why}"
}

// ## Drawn results
//
// These check each sentence against the other households' placings, and not against the totals or
// the first seats that it was written from.

type FewFlats = Int where 1 <= it <= 6
type SmallPercent = Int where 1 <= it <= 33
type Wishes = List<[Bool; 3]> where it.size <= 9

const quota_names: List<Text> = ["young", "near", "seniors"]

// A flat type's queue, from the front, and what the draw gave each of its beginnings.
data Drawn {
  flats: Int,
  reserved: List<Size>,
  wishes: List<List<Size>>,
  turns: List<List<Outcome>>,
}

fn Drawn.outcomes(self) -> List<Outcome> { @turns.last() else [] }
fn Drawn.seated(self) -> Int { @outcomes().count(outcome => outcome is :reserved(_)) }

// Returns the draw, and each household's explanation.
fn drawn_from(
  flats: FewFlats,
  percents: [SmallPercent; 3],
  wishes: [[Bool; 3]],
) -> (Drawn, List<Text>) {
  quotas = List.filled_by(3, at => Quota {
    name: quota_names[at],
    percent: terms.Hundredths.units(percents[at] * 100),
  })

  kind = FlatType { name: "4-room", flats, quotas }
  offered = Terms { name: "March", closes_at: Moment.epoch(), flat_types: [kind] }

  // The wishes are handed out in the queue's order, which depends only on the seed and the ids.
  unsorted =
    List.filled_by(wishes.size, at => Entry { household: "{at}", flat_type: 0, eligible: [] })
  queue = draw.draw_launch(offered, "seed", unsorted).placings
  all_quotas: List<Size> = [0, 1, 2]
  wanted = wishes.map(qualifies => all_quotas.filter(quota => qualifies[quota]))
  entries = List.filled_by(wishes.size, at => {
    Entry { household: queue[at].0, flat_type: 0, eligible: wanted[at] }
  })

  turns = List.filled_by(entries.size, at => {
    draw.draw_launch(offered, "seed", entries[..at + 1]).placings
      .map(((_, placing)) => placing.outcome)
  })

  whole = draw.draw_launch(offered, "seed", entries)
  explanations = whole.placings.map(((_, placing)) => explain(kind, whole.tallies[0], placing))
  (Drawn { flats, reserved: shares.places_of(kind).reserved, wishes: wanted, turns }, explanations)
}

// What may truthfully be said of a reserved place.
fn Drawn.truth_of_seat(self, me: Size, quota: Size) -> List<Text> {
  expect @wishes[me].has(quota)
  place: Text = "You have a place in the {quota_names[quota]} quota"
  :reserved(first) = @turns[me][me] else panic("a seat is given at its household's turn")
  if first == quota { return [place] }

  // Each move seated a newcomer, all of whose quotas were full.
  for later in me + 1..@turns.size {
    if @turns[later][me] == @turns[later - 1][me] { continue }
    expect @turns[later][later] is :reserved(_)
    expect @wishes[later].all(wanted => {
      @turns[later - 1].count(outcome => outcome == :reserved(wanted)) == @reserved[wanted]
    })
  }

  [
    place,
    "You were first seated in the {quota_names[first]} quota, and were moved so that another household could be seated too",
  ]
}

// What may truthfully be said of why it has no reserved place.
fn Drawn.truth_of_quotas(self, me: Size) -> List<Text> {
  mine = @wishes[me]
  if mine.is_empty() { return ["You applied under no quota"] }
  if mine.sum(quota => @reserved[quota]) == 0 {
    return ["Your quotas ({listed(mine)}) had no places once their shares were rounded"]
  }

  ahead = @outcomes()[..me]
  expect mine.all(quota => ahead.count(outcome => outcome == :reserved(quota)) == @reserved[quota])
  var seated = List<List<Size>>()
  for other, outcome in ahead {
    if outcome is :reserved(_) { seated.push(@wishes[other]) }
  }

  expect not can_all_sit(@reserved, seated + [mine])
  used = listed(mine.filter(quota => ahead.has(:reserved(quota))))
  unused = listed(mine.filter(quota => not ahead.has(:reserved(quota))))
  full = "Households ahead of you filled your quotas ({used}), and no reshuffling could make room"
  if unused.is_empty() { return [full] }
  [full, "Your other quotas ({unused}) had no places once their shares were rounded"]
}

fn listed(quotas: [Size]) -> Text { quotas.map(quota => quota_names[quota]).join(", ") }

fn Drawn.truth_of_pool(self) -> Text {
  (pool, unused) = (@flats - @seated(), @reserved.sum() - @seated())
  size: Text = if pool == 1 {
    "The general pool had 1 place"
  } else {
    "The general pool had {pool} places"
  }

  if unused == 0 { size } else { "{size}, including {unused} that the quotas couldn't use" }
}

fn Drawn.truth(self, me: Size) -> List<Text> {
  outcomes = @outcomes()
  var said: List<Text> = ["You drew number {me + 1} of {outcomes.size} for 4-room flats"]
  match outcomes[me] {
    :reserved(quota) => said.append(@truth_of_seat(me, quota))
    :general => {
      said.push("You have a place in the general pool")
      said.append(@truth_of_quotas(me))
      said.push(@truth_of_pool())
    }
    :waiting(_) => {
      number = outcomes[..me + 1].count(outcome => outcome is :waiting(_))
      said.push("You have no place, and are number {number} on the waiting list")
      said.append(@truth_of_quotas(me))
      if @seated() == @flats {
        said.push("The quotas used every flat, so there was no general pool")
      } else {
        expect outcomes[..me].count(outcome => outcome is :general) == @flats - @seated()
        said.push(@truth_of_pool())
        said.push("Households ahead of you filled it")
      }
    }
    :left(_) => panic("nobody has left a new draw")
  }

  said
}

// Whoever is turned away from its quotas is given the right reason for each one, and no other.
fn Drawn.expect_reasons(self, me: Size, explanation: Str) {
  if @outcomes()[me] is :reserved(_) { return }
  for quota in @wishes[me] {
    is_used = @outcomes()[..me].has(:reserved(quota))
    said = explanation.split('.').filter(sentence => sentence.contains(quota_names[quota]))
    expect said.size == 1 and said[0].contains(if is_used { "filled" } else { "had no places" })
  }
}

fn expect_truth(flats: FewFlats, percents: [SmallPercent; 3], wishes: [[Bool; 3]]) -> List<Text> {
  (drawn, explanations) = drawn_from(flats, percents, wishes)
  for me, explanation in explanations {
    drawn.expect_reasons(me, explanation)
    expect explanation == "{drawn.truth(me).join(". ")}."
  }

  explanations
}

test "all that a drawn household is told is true" (
  flats: FewFlats,
  percents: [SmallPercent; 3],
  wishes: Wishes,
) {
  _ = expect_truth(flats, percents, wishes)
}

fn three_bits(bits: Int) -> [Bool; 3] { [(bits & 1) != 0, (bits & 2) != 0, (bits & 4) != 0] }

test "it's true in every queue of four, and those use every sentence" {
  set_time_limit(120s)
  var all_told = ""
  for queue in 0..4_096 {
    wishes = [0, 3, 6, 9].map(shift => three_bits(queue >> shift))

    // The first has one place in each quota and no others. The second has none for seniors.
    all_told.add(expect_truth(3, [33, 33, 33], wishes).join(""))
    all_told.add(expect_truth(3, [33, 33, 1], wishes).join(""))
  }

  for words in [
    "were moved", "no quota", "were rounded", "no reshuffling", "couldn't use", "used every flat",
    "filled it", "other quotas",
  ] {
    expect all_told.contains(words)
  }
}
