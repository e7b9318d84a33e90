// The lookups and checks with which several routes refuse a request. closing.stet refuses a late
// one.
part of state

pub fn State.launch(self, id: Str) -> Launch { error.found(@launches.get(id)) }

pub data DrawnLaunch { flat_types: List<FlatType>, seed: Text, tallies: List<Tally> }

// Call this before showing a placing, since those of an unfinished draw are saved too.
pub fn State.drawn_launch(self, id: Str) -> DrawnLaunch {
  launch = @launch(id)
  :drawn(seed, tallies) =
    launch.stage else fail error.conflict("The launch hasn't been drawn yet.", code: "not_drawn")
  DrawnLaunch { flat_types: launch.terms.flat_types, seed, tallies }
}

// There's one refusal for every cause, so that it doesn't tell of a launch or a result.
pub fn State.check_may_stand(self, key: HouseholdKey, form: Form) {
  if @is_taken(key, form) or @lists_one_who_waits(key.1, form) {
    fail error.conflict(
      "This account or one of these people is in another application.",
      code: "already_applied",
    )
  }
}
