import ./application { Form, Person }
import ./terms { Name, Quota }

fn two_flat_types() -> Terms {
  quotas: List<Quota> = [Quota { name: "young", percent: 34 }, Quota { name: "near", percent: 33 }]
  flat_types: List<FlatType> = [
    FlatType { name: "3-room", flats: 3, quotas },
    FlatType { name: "4-room", flats: 1 },
  ]
  Terms { name: "March", closes_at: Moment.epoch(), flat_types }
}

fn form_of(quotas: List<Name> = [], flat_type: Name = "3-room") -> Form {
  Form { flat_type, quotas, people: [Person { name: "Tan", nric: "S1234567D" }] }
}

fn entry_of(household: Str, quotas: List<Name> = [], flat_type: Name = "3-room") -> Entry {
  form_of(quotas, flat_type).entry(household, two_flat_types())
}

fn order(seed: Str, households: [Str]) -> Text {
  drawn = draw_launch(two_flat_types(), seed, households.map(household => entry_of(household)))
  drawn.placings.map(((household, _)) => household).join("")
}

// The expected order was worked out with Python's hashlib.
test "the queue is in the order of SHA-256 of the seed, a colon and the household" {
  expect order("seed", ["a", "b", "c", "d", "e"]) == "aedcb"
}

// Each count has a mean of 1,000 and a standard deviation of 29.
test "every order of three households is about as likely" {
  var counts = Map<Text, Int>()
  for seed in 0..6_000 { counts.increment(order("{seed}", ["a", "b", "c"])) }
  expect counts.size == 6 and counts.all((_, count) => 900 < count < 1_100)
}

test "a flat type's spare places don't pass to another type" {
  entries = [entry_of("a", ["near"]), entry_of("b", [], "4-room"), entry_of("c", [], "4-room")]
  drawn = draw_launch(two_flat_types(), "seed", entries)
  expect drawn.placings.map(((_, placing)) => placing.outcome)
    == [:reserved(1), :general, :waiting(1)]
  expect drawn.tallies[0] == Tally {
    applicants: 1,
    places: Places { reserved: [1, 1], general: 1 },
    filled: [0, 1],
    released: 1,
    general_filled: 0,
  }
}

type Wish = plain | young | near | both | larger

fn Wish.form(self) -> Form {
  match self {
    :plain => form_of()
    :young => form_of(["young"])
    :near => form_of(["near"])
    :both => form_of(["near", "young"])
    :larger => form_of([], "4-room")
  }
}

test "each household has one position, in its own queue, whenever it applied" (
  seed: Text,
  wishes: List<Wish>,
) {
  offered = two_flat_types()
  entries = List.filled_by(wishes.size, at => wishes[at].form().entry("{at}", offered))
  drawn = draw_launch(offered, seed, entries)
  expect drawn == draw_launch(offered, seed, entries.reversed())
  expect drawn.placings.size == entries.size

  var positions = Set<(Size, Size)>()
  by_household = Map.of_pairs(drawn.placings)
  for at, entry in entries {
    form = wishes[at].form()
    placing = by_household.get(entry.household) else panic("a household was left out")
    kind = offered.flat_types[placing.flat_type]
    expect kind.name == form.flat_type
    expect 1 <= placing.position <= drawn.tallies[placing.flat_type].applicants
    expect placing.eligible.map(quota => "{kind.quotas[quota].name}").sorted()
      == form.quotas.sorted()
    if placing.outcome is :reserved(quota) { expect form.quotas.has(kind.quotas[quota].name) }
    positions.add((placing.flat_type, placing.position))
  }

  expect positions.size == entries.size
}
