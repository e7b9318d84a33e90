// What's true of a Hall as it's searched.
part of seating

spec fn Hall.is_sound(self, eligible: [List<Size>]) -> Bool {
  @used.size == @places.size
    and @searched.size == @places.size
    and is_allowed(@places, eligible, @seats)
    and every quota in 0..@places.size { @used[quota] == seated_in(@seats, quota) }
}

spec fn Hall.is_listed_in(self, seated: [Size]) -> Bool {
  every household, seat in @seats { seat is none or seated.has(household) }
}

spec fn Hall.is_searched(self, quota: Int) -> Bool {
  0 <= quota < @searched.size and @searched[quota]
}

spec fn Hall.has_searched(self, quotas: [Size]) -> Bool {
  every quota in quotas { @is_searched(quota) }
}

spec fn Hall.sits_in_searched(self, household: Int) -> Bool {
  0 <= household < @seats.size and @seats[household] is some(quota) and @is_searched(quota)
}

spec fn Hall.searched_are_full(self) -> Bool {
  @used.size == @places.size and every quota in 0..@places.size {
    if @is_searched(quota) { @used[quota] == @places[quota] }
  }
}

// The searched quotas are full, and no household that's in one, or has no seat, qualifies for any
// other. This holds between turns.
spec fn Hall.has_dead_ends(self, eligible: [List<Size>]) -> Bool {
  @searched_are_full() and @seats.size <= eligible.size and every household, seat in @seats {
    if seat is none or @sits_in_searched(household) { @has_searched(eligible[household]) }
  }
}

// ## How a search ends

spec fn Hall.extends(self, start: Hall) -> Bool {
  @places == start.places and @seats.size == start.seats.size and every quota in 0..@places.size {
    if start.is_searched(quota) { @is_searched(quota) }
  }
}

// Nobody has moved, and every way out of the newly searched quotas has been searched too.
spec fn Hall.found_nothing(self, start: Hall, eligible: [List<Size>]) -> Bool {
  @seats == start.seats
    and @used == start.used
    and @searched_are_full()
    and @seats.size <= eligible.size
    and every household in 0..@seats.size {
      if @sits_in_searched(household) and not start.sits_in_searched(household) {
        @has_searched(eligible[household])
      }
    }
}

// The household has a seat just if it had one, and hasn't entered or left a searched quota.
spec fn Hall.may_become(self, was: Seat, now: Seat) -> Bool {
  was == now
    or (was is some(left)
      and now is some(entered)
      and not @is_searched(left)
      and not @is_searched(entered))
}

spec fn Hall.made_room(self, start: Hall, freed: Size) -> Bool {
  @seats.size == start.seats.size
    and @used.size == start.used.size
    and freed < @used.size
    and (every household, seat in @seats { start.may_become(start.seats[household], seat) })
    and (every quota in 0..@used.size {
      if start.is_searched(quota) { @used[quota] == start.used[quota] }
    })
    and @used[freed] < start.used[freed]
}

spec fn Hall.moved_one(self, start: Hall, mover: Size) -> Bool {
  @seats.size == start.seats.size
    and @used.size == start.used.size
    and mover < @seats.size
    and (every household, seat in @seats {
      household == mover or start.may_become(start.seats[household], seat)
    })
    and (every quota in 0..@used.size {
      if start.is_searched(quota) {
        @used[quota] == start.used[quota] - Int(start.seats[mover] is some(left) and left == quota)
      }
    })
    and @seats[mover] is some(entered)
    and not start.is_searched(entered)
}
