// A launch's draw. It depends only on the terms, the seed and the entries, so a draw that was cut
// short can be made again with the same result.
import sha256
import ./allocation { Allocation, Outcome }
import ./seating { Seat }
import ./shares { Places }
import ./terms { FlatType, Terms }

// All that the draw knows of an application.
pub data Entry { household: Text, flat_type: Text, quotas: List<Text> }

// One household's result. Flat types and quotas are indexes into the launch's terms, which never
// change. Each flat type has its own queue, whose first `position` is 1.
pub data Placing {
  flat_type: Size,
  position: Size,
  eligible: List<Size>,
  first_seat: Seat,
  outcome: Outcome,
}

// One flat type's totals. `filled` is by quota.
pub data Tally {
  applicants: Size,
  places: Places,
  filled: List<Size>,
  released: Size,
  general_filled: Size,
}

pub fn Tally.general_pool(self) -> Int { @places.general + @released }

// `placings` has each household's id, and `tallies` is by flat type.
pub data Draw { placings: List<(Text, Placing)> = [], tallies: List<Tally> = [] }

pub fn draw_launch(offered: Terms, seed: Str, entries: [Entry]) -> Draw {
  var drawn = Draw {}
  for flat_type, kind in offered.flat_types {
    queue = queue_for(kind, seed, entries)
    eligible = queue.map(entry => eligible_quotas(kind, entry))
    places = shares.places_of(kind)
    given = allocation.allocate(places, eligible)
    for at, entry in queue {
      placing = Placing {
        flat_type,
        position: at + 1,
        eligible: eligible[at],
        first_seat: given.first_seats[at],
        outcome: given.outcomes[at],
      }

      drawn.placings.push((entry.household, placing))
    }

    drawn.tallies.push(tally_of(places, given))
  }

  drawn
}

// The order comes from a hash of the seed and the account's id. The seed isn't chosen until the
// launch has closed, so nothing that a household does can improve its position.
fn queue_for(kind: FlatType, seed: Str, entries: [Entry]) -> List<Entry> {
  claim is_permutation(result, entries.filter(entry => entry.flat_type == kind.name))

  applicants = entries.filter(entry => entry.flat_type == kind.name)
  var tickets = applicants.map(entry => (sha256.sha256("{seed}:{entry.household}"), entry))
  tickets.sort_by(((ticket, _)) => ticket)
  tickets.map(((_, entry)) => entry)
}

fn eligible_quotas(kind: FlatType, entry: Entry) -> List<Size> {
  claim every at, quota in kind.quotas { result.has(at) == entry.quotas.has(quota.name) }

  var eligible = List<Size>()
  for at, quota in kind.quotas {
    if entry.quotas.has(quota.name) { eligible.push(at) }
  }

  eligible
}

fn tally_of(places: Places, given: Allocation) -> Tally {
  Tally {
    applicants: given.outcomes.size,
    places,
    filled: List.filled_by(
      places.reserved.size,
      quota => given.outcomes.count(outcome => outcome == :reserved(quota)),
    ),
    released: given.released,
    general_filled: given.outcomes.count(outcome => outcome is :general),
  }
}
