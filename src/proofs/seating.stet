// What's true of a Hall as it's searched, and why no seating is fuller than the one that it ends
// with.
part of seating

spec fn Hall.is_sound(self, eligible: [List<Size>]) -> Bool {
  @used.size == @places.size
    and @searched.size == @places.size
    and is_allowed(@places, eligible, @seats)
    and every quota in 0..@places.size { @used[quota] == seated_in(@seats, quota) }
}

spec fn Hall.is_listed_in(self, movers: Movers, eligible: [List<Size>]) -> Bool {
  movers.is_for(@places.size) and @seats.size <= eligible.size and every household, seat in @seats {
    if seat is some(quota) {
      every other in eligible[household] { movers.lists(quota, other, household) }
    }
  }
}

spec fn Hall.is_searched(self, quota: Int) -> Bool {
  0 <= quota < @searched.size and @searched[quota]
}

spec fn Hall.has_searched(self, quotas: [Size]) -> Bool {
  every quota in quotas { @is_searched(quota) }
}

spec fn Hall.sits_in_searched(self, household: Int) -> Bool {
  0 <= household < @seats.size and @seats[household] is some(quota) and @is_searched(quota)
}

spec fn Hall.searched_are_full(self) -> Bool {
  @used.size == @places.size and every quota in 0..@places.size {
    if @is_searched(quota) { @used[quota] == @places[quota] }
  }
}

// The searched quotas are full, and no household that's in one, or has no seat, qualifies for any
// other. This holds between turns.
spec fn Hall.has_dead_ends(self, eligible: [List<Size>]) -> Bool {
  @searched_are_full() and @seats.size <= eligible.size and every household, seat in @seats {
    if seat is none or @sits_in_searched(household) { @has_searched(eligible[household]) }
  }
}

// ## Who could move

spec fn Movers.lists(self, quota: Int, other: Int, household: Size) -> Bool {
  0 <= quota < @heaps.size
    and 0 <= other < @heaps[quota].size
    and @heaps[quota][other].items().has(household)
}

spec fn Movers.is_for(self, quotas: Int) -> Bool {
  @heaps.size == quotas and every row in @heaps { row.size == quotas }
}

// Nobody has been dropped.
spec fn Movers.extends(self, start: Movers) -> Bool {
  (not start.is_for(start.heaps.size) or @is_for(start.heaps.size))
    and every quota: Int, other: Int, household: Size {
      if start.lists(quota, other, household) { @lists(quota, other, household) }
    }
}

spec fn sits_in(seats: [Seat], household: Int, quota: Int) -> Bool {
  0 <= household < seats.size and seats[household] is some(at) and at == quota
}

// Nobody has been dropped from the heaps of the quota that it sits in.
spec fn Movers.keeps_seated(self, start: Movers, seats: [Seat]) -> Bool {
  (not start.is_for(start.heaps.size) or @is_for(start.heaps.size))
    and every quota: Int, other: Int, household: Size {
      if sits_in(seats, household, quota) and start.lists(quota, other, household) {
        @lists(quota, other, household)
      }
    }
}

// ## How a search ends

spec fn Hall.extends(self, start: Hall) -> Bool {
  @places == start.places and @seats.size == start.seats.size and every quota in 0..@places.size {
    if start.is_searched(quota) { @is_searched(quota) }
  }
}

// Nobody has moved, and every way out of the newly searched quotas has been searched too.
spec fn Hall.found_nothing(self, start: Hall, eligible: [List<Size>]) -> Bool {
  @seats == start.seats
    and @used == start.used
    and @searched_are_full()
    and @seats.size <= eligible.size
    and every household in 0..@seats.size {
      if @sits_in_searched(household) and not start.sits_in_searched(household) {
        @has_searched(eligible[household])
      }
    }
}

// The household has a seat just if it had one, and hasn't entered or left a searched quota.
spec fn Hall.may_become(self, was: Seat, now: Seat) -> Bool {
  was == now
    or (was is some(left)
      and now is some(entered)
      and not @is_searched(left)
      and not @is_searched(entered))
}

spec fn Hall.made_room(self, start: Hall, freed: Size) -> Bool {
  @seats.size == start.seats.size
    and @used.size == start.used.size
    and freed < @used.size
    and (every household, seat in @seats { start.may_become(start.seats[household], seat) })
    and (every quota in 0..@used.size {
      if start.is_searched(quota) { @used[quota] == start.used[quota] }
    })
    and @used[freed] < start.used[freed]
}

spec fn Hall.moved_one(self, start: Hall, mover: Size) -> Bool {
  @seats.size == start.seats.size
    and @used.size == start.used.size
    and mover < @seats.size
    and (every household, seat in @seats {
      household == mover or start.may_become(start.seats[household], seat)
    })
    and (every quota in 0..@used.size {
      if start.is_searched(quota) {
        @used[quota] == start.used[quota] - Int(start.seats[mover] is some(left) and left == quota)
      }
    })
    and @seats[mover] is some(entered)
    and not start.is_searched(entered)
}

// ## No seating is fuller

// Moves don't change how many of the first households are seated.
proof fn stays_fullest(places: [Size], eligible: [List<Size>], was: [Seat], now: [Seat]) {
  require now.size == was.size + 1 and is_always_fullest(places, eligible, was)
  require every household, seat in was { (seat is none) == (now[household] is none) }
  require seats_at_most(places, eligible, now.size, taken(now))
  claim is_always_fullest(places, eligible, now)
}

// How many households sit in the searched quotas below `end`.
spec fn Hall.in_dead_ends(self, seats: [Seat], end: Int) -> Int {
  seats.count(seat => seat is some(quota) and quota < end and @is_searched(quota))
}

proof fn counts_by_quota(hall: Hall, seats: [Seat], quota: Int) {
  claim hall.in_dead_ends(seats, quota + 1)
    == hall.in_dead_ends(seats, quota)
      + if hall.is_searched(quota) { seated_in(seats, quota) } else { 0 }
}

// The dead ends are full, so another seating can't put more households in them.
proof fn no_more_inside(hall: Hall, eligible: [List<Size>], other: [Seat], end: Int) {
  require hall.is_sound(eligible) and hall.searched_are_full()
  require is_allowed(hall.places, eligible, other) and 0 <= end <= hall.places.size
  claim hall.in_dead_ends(other, end) <= hall.in_dead_ends(hall.seats, end)

  if end > 0 {
    no_more_inside(hall, eligible, other, end - 1)
    counts_by_quota(hall, other, end - 1)
  }
}

spec fn Hall.outside_dead_ends(self, seats: [Seat]) -> Int {
  seats.count(seat => seat is some(quota) and not @is_searched(quota))
}

// Every household that could sit outside the dead ends already does.
proof fn no_more_outside(hall: Hall, eligible: [List<Size>], other: [Seat], length: Int) {
  require hall.has_dead_ends(eligible) and is_allowed(hall.places, eligible, other)
  require other.size == hall.seats.size and 0 <= length <= other.size
  claim hall.outside_dead_ends(other[..length]) <= hall.outside_dead_ends(hall.seats[..length])

  if length > 0 { no_more_outside(hall, eligible, other, length - 1) }
}

proof fn inside_or_outside(hall: Hall, seats: [Seat]) {
  claim taken(seats) == hall.in_dead_ends(seats, hall.searched.size) + hall.outside_dead_ends(seats)
}

// This is the easy half of König's theorem.
proof fn dead_ends_are_fullest(hall: Hall, eligible: [List<Size>]) {
  require hall.is_sound(eligible) and hall.has_dead_ends(eligible)
  claim seats_at_most(hall.places, eligible, hall.seats.size, taken(hall.seats))

  prove every other: List<Seat> {
    if other.size == hall.seats.size and is_allowed(hall.places, eligible, other) {
      taken(other) <= taken(hall.seats)
    }
  } by {
    no_more_inside(hall, eligible, other, hall.places.size)
    no_more_outside(hall, eligible, other, other.size)
    inside_or_outside(hall, other)
    inside_or_outside(hall, hall.seats)
  }
}
