// Tells a household why it got its result, without saying anything about who the others are.
import ./allocation { Departure }
import ./draw { Placing, Tally }
import ./terms { FlatType }

pub fn explain(kind: FlatType, tally: Tally, placing: Placing) -> Text {
  position = "You drew number {placing.position} of {tally.applicants} for {kind.name} flats."
  var sentences: List<Text> = match placing.outcome {
    :reserved(quota) => [position, reserved_place(kind, placing, quota)]
    :general => [
      position,
      "You have a place in the general pool.",
      why_not_reserved(kind, tally, placing),
      general_pool(tally),
    ]
    :waiting(number) => [
      position,
      "You have no place, and are number {number} on the waiting list.",
      why_not_reserved(kind, tally, placing),
      why_not_general(tally),
    ]
    :left(departure) => [position, why_left(departure)]
  }

  if placing.has_moved_up and placing.outcome.is_place() {
    sentences.insert(1, "Your place came from the waiting list.")
  }

  sentences.join(" ")
}

table why_left(departure: Departure) -> Str {
  :declined        => "You declined, and have left the queue."
  :disqualified(_) => "You were disqualified, and have left the queue."
  :passed_over     => "When your turn came, your account or one of your people was in another application, so you were passed over and have left the queue."
}

fn reserved_place(kind: FlatType, placing: Placing, quota: Size) -> Text {
  var text = "You have a place in the {kind.quotas[quota].name} quota."
  if placing.first_seat is some(first) and first != quota {
    text.add(" You were first seated in the {kind.quotas[first].name} quota,")
    text.add(" and were moved so that another household could be seated too.")
  }

  text
}

fn why_not_reserved(kind: FlatType, tally: Tally, placing: Placing) -> Text {
  if placing.eligible.is_empty() { return "You applied under no quota." }

  filled = placing.eligible.filter(quota => tally.places.reserved[quota] > 0)
  empty = placing.eligible.filter(quota => tally.places.reserved[quota] == 0)
  no_places = "quotas ({names(kind, empty)}) had no places once their shares were rounded."
  if filled.is_empty() { return "Your {no_places}" }

  var text = "Households ahead of you filled your quotas ({names(kind, filled)}),"
  text.add(" and no reshuffling could make room.")
  if not empty.is_empty() { text.add(" Your other {no_places}") }
  text
}

fn names(kind: FlatType, quotas: [Size]) -> Text {
  quotas.map(quota => "{kind.quotas[quota].name}").join(", ")
}

fn general_pool(tally: Tally) -> Text {
  size = "The general pool had {tally.general_pool().with_noun("place", "places")}"
  if tally.released == 0 {
    "{size}."
  } else {
    "{size}, including {tally.released} that the quotas couldn't use."
  }
}

fn why_not_general(tally: Tally) -> Text {
  if tally.general_pool() == 0 {
    return "The quotas used every flat, so there was no general pool."
  }

  "{general_pool(tally)} Households ahead of you filled it."
}
