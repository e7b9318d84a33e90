// Seats a queue of households in overlapping quotas.
//
// Households and quotas are known by their indexes. `eligible[household]` lists the quotas that a
// household qualifies for, and `places[quota]` is how many a quota can seat.
//
// This is bipartite matching by augmenting paths. Households are taken in the queue's order, and
// one that's seated may later be moved to another quota, but never loses its seat.
part proofs/seating

// The quota that a household sits in, if any.
pub type Seat = Size?

// `first_seats` is where each household sat at its own turn, before any move.
pub data Seating { seats: List<Seat>, first_seats: List<Seat> }

pub spec fn seated_in(seats: [Seat], quota: Int) -> Int {
  seats.count(seat => seat is some(at) and at == quota)
}

// Each household qualifies for its seat, and no quota has more households than places.
pub spec fn is_allowed(places: [Size], eligible: [List<Size>], seats: [Seat]) -> Bool {
  seats.size <= eligible.size
    and (every household, seat in seats {
      if seat is some(quota) { quota < places.size and eligible[household].has(quota) }
    })
    and every quota in 0..places.size { seated_in(seats, quota) <= places[quota] }
}

pub spec fn taken(seats: [Seat]) -> Int { seats.count(seat => seat is not none) }

// However the first `length` households are reshuffled, no more than `count` of them are seated.
pub spec fn seats_at_most(places: [Size], eligible: [List<Size>], length: Int, count: Int) -> Bool {
  opaque
  every other: List<Seat> {
    if other.size == length and is_allowed(places, eligible, other) { taken(other) <= count }
  }
}

// No reshuffling seats more of the whole queue, or of its first households. So no place is wasted,
// and nobody is passed over for someone behind them.
pub spec fn is_always_fullest(places: [Size], eligible: [List<Size>], seats: [Seat]) -> Bool {
  every length in 0..=seats.size {
    seats_at_most(places, eligible, length, taken(seats[..length]))
  }
}

// The quota is full, and all of its households are ahead of this one.
spec fn is_filled_before(places: [Size], seats: [Seat], quota: Size, household: Int) -> Bool {
  quota < places.size and seated_in(seats, quota) == places[quota] and every other, seat in seats {
    if seat == quota { other < household }
  }
}

// This is what a household without a seat is told: those ahead of it filled each of its quotas.
pub spec fn refuses_fairly(places: [Size], eligible: [List<Size>], seats: [Seat]) -> Bool {
  seats.size <= eligible.size and every household, seat in seats {
    if seat is none {
      every quota in eligible[household] { is_filled_before(places, seats, quota, household) }
    }
  }
}

// The first of a household's quotas that has a free place.
spec fn first_with_room(places: [Size], seats: [Seat], quotas: [Size]) -> Seat {
  quotas.first_where(quota => quota < places.size and seated_in(seats, quota) < places[quota])
}

// A turn adds one household to the seating, in the first of its quotas that has room. Others are
// moved only if none has and that seats it, and they never gain or lose a seat.
spec fn is_turn(places: [Size], quotas: [Size], was: [Seat], now: [Seat]) -> Bool {
  vacant = first_with_room(places, was, quotas)
  now == was + [vacant]
    or (vacant is none
      and now.size == was.size + 1
      and now[was.size] is not none
      and every household, seat in was { (seat is none) == (now[household] is none) })
}

// The seating before any turn, and then after each one.
pub spec data History { seatings: List<List<Seat>> }

spec fn History.explains(
  self,
  places: [Size],
  eligible: [List<Size>],
  first_seats: [Seat],
) -> Bool {
  first_seats.size <= eligible.size
    and @seatings.size == first_seats.size + 1
    and (every turns, seats in @seatings {
      seats.size == turns and is_allowed(places, eligible, seats)
    })
    and every household, first in first_seats {
      is_turn(places, eligible[household], @seatings[household], @seatings[household + 1])
        and @seatings[household + 1][household] == first
    }
}

// The seats come from giving each household its turn, and `first_seats` is where that put it.
pub spec fn took_turns(
  places: [Size],
  eligible: [List<Size>],
  first_seats: [Seat],
  seats: [Seat],
) -> Bool {
  opaque
  any history: History {
    history.explains(places, eligible, first_seats) and history.seatings[first_seats.size] == seats
  }
}

// This is what a household that was moved is told: someone behind it found no room, and was seated.
pub proof fn moves_admit_someone(
  places: [Size],
  eligible: [List<Size>],
  first_seats: [Seat],
  history: History,
  moved: Size,
  end: Size,
) {
  require history.explains(places, eligible, first_seats) and moved < end <= first_seats.size
  claim history.seatings[end][moved] == first_seats[moved] or any later in moved + 1..end {
    first_with_room(places, history.seatings[later], eligible[later]) is none
      and history.seatings[end][later] is not none
  }

  if moved + 1 < end {
    moves_admit_someone(places, eligible, first_seats, history, moved, end - 1)
  }
}

pub fn seat_queue(places: [Size], eligible: [List<Size>]) -> Seating {
  claim result.seats.size == eligible.size and result.first_seats.size == eligible.size
  claim is_allowed(places, eligible, result.seats)
  claim took_turns(places, eligible, result.first_seats, result.seats)
  claim is_always_fullest(places, eligible, result.seats)
  claim refuses_fairly(places, eligible, result.seats)

  var hall = Hall {
    places: copy places,
    seats: [],
    used: List.filled(places.size, 0),
    searched: List.filled(places.size, false),
  }

  var movers = Movers(places.size), first_seats = List<Seat>()
  spec var history = History { seatings: [[]] }
  for household in 0..eligible.size {
    invariant first_seats.size == household and history.explains(places, eligible, first_seats)
    invariant history.seatings[household] == hall.seats
    invariant hall.is_sound(eligible) and hall.is_listed_in(movers, eligible)
    invariant hall.places == places and hall.has_dead_ends(eligible)

    // The dead ends show this for each turn as it ends, and later moves unseat nobody.
    invariant is_always_fullest(places, eligible, hall.seats)

    spec earlier = hall.seats

    // What a failed search went through can never make room, so it stays marked as searched.
    dead_ends = copy hall.searched
    hall.seats.push(none)
    if hall.find_seat(eligible, edit movers, household) { hall.searched = dead_ends }

    proof dead_ends_are_fullest(hall, eligible)
    proof stays_fullest(places, eligible, earlier, hall.seats)
    prove is_turn(places, eligible[household], earlier, hall.seats)
    first_seats.push(hall.seats[household])
    spec history = History { seatings: history.seatings + [hall.seats] }
  }

  Seating { seats: hall.seats, first_seats }
}

// A seating in progress. `seats` covers the households whose turn has come, and the other lists
// are by quota.
type Hall { seats: List<Seat>, places: List<Size>, used: List<Size>, searched: List<Bool> }

// Moves the household to a quota that hasn't been searched, shifting others only if it has to.
// allow(may-not-terminate): each level of the recursion marks one more quota as searched.
fn Hall.find_seat(edit self, eligible: [List<Size>], edit movers: Movers, household: Size) -> Bool {
  proved require @is_sound(eligible) and @is_listed_in(movers, eligible) and @searched_are_full()
  proved require household < @seats.size
    and (@seats[household] is none or @sits_in_searched(household))
  claim @is_sound(eligible) and @extends(old self) and @is_listed_in(movers, eligible)
  claim if result {
    @moved_one(old self, household)
  } else {
    @found_nothing(old self, eligible) and @has_searched(eligible[household])
  }

  claim if first_with_room(@places, old @seats, eligible[household]) is some(vacant) {
    result and @seats == (old @seats).with_item_at(household, vacant)
  }

  if eligible[household].first_where(quota => @used[quota] < @places[quota]) is some(vacant) {
    @move(household, vacant)
    movers.add(household, vacant, eligible[household])
    return true
  }

  for quota in eligible[household] {
    invariant @is_sound(eligible) and @extends(old self) and @found_nothing(old self, eligible)
    invariant @is_listed_in(movers, eligible)

    if not @searched[quota] and @make_room(eligible, edit movers, quota) {
      @move(household, quota)
      movers.add(household, quota, eligible[household])
      return true
    }
  }

  false
}

// Frees a place in a full quota, by finding one of its households another seat.
fn Hall.make_room(edit self, eligible: [List<Size>], edit movers: Movers, quota: Size) -> Bool {
  proved require @is_sound(eligible) and @is_listed_in(movers, eligible) and @searched_are_full()
  proved require quota < @places.size and not @searched[quota] and @used[quota] == @places[quota]
  claim @is_sound(eligible) and @extends(old self) and @is_listed_in(movers, eligible)
  claim if result {
    @made_room(old self, quota)
  } else {
    @found_nothing(old self, eligible) and @searched[quota]
  }

  @searched[quota] = true
  spec start = self
  loop {
    invariant @is_sound(eligible) and @extends(start) and @found_nothing(start, eligible)

    // A household that finds no seat has searched all of its quotas, so it doesn't come up again.
    household = movers.earliest(@seats, quota, @searched) else return false
    if @find_seat(eligible, edit movers, household) { return true }
  }
}

fn Hall.move(edit self, household: Size, quota: Size) {
  if @seats[household] is some(left) { @used[left] -= 1 }
  @used[quota] += 1
  @seats[household] = quota
}

// For each quota and each other one, the households that sit in the first and qualify for the
// second. Without this, a search would go through everyone who is seated, and each departure seats
// them anew. One that has moved out stays in its heaps until it comes to the top.
type Movers { heaps: List<List<Heap<Size>>> }

fn Movers.new(quotas: Size) -> Movers {
  claim result.is_for(quotas)

  Movers { heaps: List.filled(quotas, List.filled(quotas, Heap<Size>())) }
}

fn Movers.add(edit self, household: Size, quota: Size, others: [Size]) {
  claim @extends(old self) and every other in others { @lists(quota, other, household) }

  for other in others { @heaps[quota][other].push(household, (a, b) => a < b) }
}

// The earliest household that sits in this quota and qualifies for one that hasn't been searched.
fn Movers.earliest(edit self, seats: [Seat], quota: Size, searched: [Bool]) -> Size? {
  claim @keeps_seated(old self, seats)
  claim if result is some(household) { sits_in(seats, household, quota) }
  claim if result is none {
    every other, is_searched in searched {
      is_searched or every household in 0..seats.size {
        not (sits_in(seats, household, quota) and (old self).lists(quota, other, household))
      }
    }
  }

  var earliest: Size? = none
  for other, is_searched in searched {
    if is_searched { continue }
    household = first_seated(edit @heaps[quota][other], seats, quota) else continue
    earliest = min(household, earliest else household)
  }

  earliest
}

fn first_seated(edit heap: Heap<Size>, seats: [Seat], quota: Size) -> Size? {
  claim every household in (old heap).items() {
    if sits_in(seats, household, quota) { heap.items().has(household) and result is not none }
  }

  claim if result is some(household) { sits_in(seats, household, quota) }

  loop {
    household = try heap.peek()
    if seats[household] == quota { return household }
    heap.pop((a, b) => a < b)
  }
}
