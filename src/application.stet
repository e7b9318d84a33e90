// What a household declares when it applies.
import json { Json }
import ./draw { Entry }
import ./nric { Nric }
import ./terms { FlatType, Name, Terms, are_distinct }

pub data Person { name: Name, nric: Nric }

// `quotas` names those of the flat type's quotas that the household qualifies for.
pub data Form { flat_type: Name, quotas: List<Name> = [], people: List<Person> }
  where 1 <= people.size <= 12, "must list 1 to 12 people",
    are_distinct(people.map(person => person.nric)), "can't list a person twice",
    are_distinct(quotas), "can't list a quota twice"

pub Form is Json

pub spec fn Form.lists(self, number: Str) -> Bool {
  any person in @people { person.nric == number }
}

pub type Reason = Text
  where not it.is_blank() and it.char_count() <= 500, "must be 1 to 500 characters"

// A rejected application is kept so that its household can read the reason. It takes no part in the
// draw, and its people are free to apply again.
pub data Application { form: Form, rejection: Reason? = none }

pub fn Application.stands(self) -> Bool { @rejection is none }

pub data ApplicationView {
  flat_type: Text,
  quotas: List<Text>,
  people: List<Person>,
  rejection: Text?,
}

pub ApplicationView is Json

pub fn Application.view(self) -> ApplicationView {
  Form { flat_type, quotas, people } = @form
  ApplicationView { flat_type, quotas, people, rejection: @rejection }
}

pub type Mismatch = unknown_flat_type | unknown_quota

// Says what the form asks for that the launch doesn't offer, if anything.
pub fn Form.mismatch(self, offered: Terms) -> Mismatch? {
  claim (result is none) == any kind in offered.flat_types {
    kind.name == @flat_type and every name in @quotas {
      any quota in kind.quotas { quota.name == name }
    }
  }

  kind =
    offered.flat_types.first_where(other => other.name == @flat_type) else return :unknown_flat_type
  is_offered = @quotas.all(name => kind.quotas.any(quota => quota.name == name))
  if is_offered { none } else { :unknown_quota }
}

// What the draw is given for a form that has no mismatch.
pub fn Form.entry(self, household: Str, offered: Terms) -> Entry {
  claim result.household == household and @is_entered_as(result, offered)

  flat_type = offered.flat_types.find_where(kind => kind.name == @flat_type)
    else panic("a standing application asks only for what its launch offers")
  var eligible = List<Size>()
  for at, quota in offered.flat_types[flat_type].quotas {
    if @quotas.has(quota.name) { eligible.push(at) }
  }

  Entry { household, flat_type, eligible }
}

pub spec fn Form.is_entered_as(self, entry: Entry, offered: Terms) -> Bool {
  offered.flat_types.get(entry.flat_type) is some(kind)
    and kind.name == @flat_type
    and entry.eligible == @declared(kind)
}

// These are in the launch's order, whatever order the household gave them in.
spec fn Form.declared(self, kind: FlatType) -> List<Int> {
  range_list(0, kind.quotas.size)
    .filter(at => 0 <= at < kind.quotas.size and @quotas.has(kind.quotas[at].name))
}
