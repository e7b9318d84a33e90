// Who is taken, and who waits. Both decide whether an application may stand.
part of state

// Whether another application than the one at `key`, in any launch, takes that account or one of
// the form's people.
pub fn State.is_taken(self, key: HouseholdKey, form: Form) -> Bool {
  claim result == @has_rival(key, form)

  @has_taker(@standing_of_account(key.1), key)
    or form.people.any(person => @has_taker(@standing_of_person(person.nric), key))
}

spec fn State.has_rival(self, key: HouseholdKey, form: Form) -> Bool {
  opaque  // Without this, the proofs that `take_back` keeps the other rules get lost in it.

  any other: HouseholdKey {
    other != key
      and @standing_form(other) is some(held)
      and not @is_freed(other)
      and (other.1 == key.1 or any person in form.people { held.lists(person.nric) })
  }
}

pub fn State.is_saved_form_taken(self, key: HouseholdKey) -> Bool {
  claim @standing_form(key) is none
    or (@standing_form(key) is some(form) and result == @is_taken(key, form))

  @applications.read(key, stored => @is_taken(key, open_row(stored).form))
    else panic("a household in a queue has an application")
}

// Whether the form lists one of the people of a household that waits, under another account.
pub fn State.lists_one_who_waits(self, account: Str, form: Form) -> Bool {
  claim result == @threatens_turn(account, form)

  form.people.any(person => {
    @standing_of_person(person.nric).any(other => other.1 != account and @is_waiting(other))
  })
}

spec fn State.threatens_turn(self, account: Str, form: Form) -> Bool {
  opaque

  any other: HouseholdKey {
    other.1 != account
      and @standing_form(other) is some(held)
      and @is_waiting(other)
      and any person in form.people { held.lists(person.nric) }
  }
}

// The claims rest on this, so it shares neither `open_row` nor `stands` with the code.
pub spec fn State.standing_form(self, key: HouseholdKey) -> Form? {
  stored = try @applications.row(key)
  applied = try stored.read(private_rows.read_as(stored.owner))
  if applied.rejection is none { applied.form } else { none }
}

fn State.standing_of_account(self, household: Str) -> List<HouseholdKey> {
  claim every key: HouseholdKey {
    result.has(key) == (@standing_form(key) is not none and key.1 == household)
  }

  @applications.all_with_key(it => it.account, household).keys()
}

fn State.standing_of_person(self, number: Str) -> List<HouseholdKey> {
  claim every key: HouseholdKey {
    result.has(key) == (@standing_form(key) is some(held) and held.lists(number))
  }

  @applications.all_with_key(it => it.person, number).keys()
}

fn State.has_taker(self, standing: [HouseholdKey], own: HouseholdKey) -> Bool {
  standing.any(other => other != own and not @is_freed(other))
}

// A result is saved before it's published, and frees nobody until then.
fn State.is_freed(self, key: HouseholdKey) -> Bool {
  @launches.read(key.0, launch => launch.stage is :drawn(_, _)) == true
    and @placings.get(key) is some(stored)
    and open_row(stored).outcome is :waiting(_) | :left(_)
}

// Unlike `is_freed`, this needn't ask whether the result is published. Until then the household's
// people are taken, so listing one gets the same refusal whatever this says.
fn State.is_waiting(self, key: HouseholdKey) -> Bool {
  @placings.get(key) is some(stored) and open_row(stored).outcome is :waiting(_)
}
