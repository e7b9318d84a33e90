// The terms and the forms of a launch that has as many households as its limits allow.
import random
import /src/application { Form, Person }
import /src/terms { Flats, FlatType, Name, Quota, Terms }
import ./made_up { nric_of }

pub const households = 100_000

// Which of sixteen quotas each household declares. In `chained` it's two neighbors, and mostly
// early ones, so that seating it takes a long chain of moves. In `nested` it's the first few, so
// that those who declare only one keep moving the others along. In `scattered` it's any of them,
// and the later ones are rarer.
pub type Declared = no_quota | every_quota | chained | nested | scattered

// How large the launch and each application are. Unless they're `ordinary`, every name has 100
// characters, and in `largest` those have four bytes each.
pub table Bulk | people: Int | flat_types: Int | letter: Str {
  ordinary     | 3           | 1               | "x"
  large        | 12          | 50              | "x"
  largest      | 12          | 50              | "𠀀"
}

// The households are spread evenly over the first `popular_types` flat types.
pub data Crowd { declared: Declared, bulk: Bulk, flats: Flats = 10_000, popular_types: Int = 1 }

// An ordinary crowd's ids are as long as real ones, since they count toward README.md's memory.
pub fn Crowd.launch_id(self) -> Text {
  if @bulk is :ordinary { "0668a13e093c8031e856a9e965ee4fd7" } else { "largest" }
}

pub fn Crowd.next_launch_id(self) -> Text {
  if @bulk is :ordinary { "0668a2149cadb8acfbe7488d556b5899" } else { "next" }
}

fn Crowd.name(self, ordinary: Str, number: Int) -> Name {
  if @bulk is :ordinary { ordinary } else { @bulk.letter.repeat(93) + number.zero_pad(7) }
}

pub fn Crowd.flat_type(self, at: Int) -> Name { @name("4-room", at) }

fn Crowd.quota(self, at: Int) -> Name { @name("a quota, numbered {at.zero_pad(2)}", at) }

pub fn Crowd.person(self, number: Int) -> Person {
  Person { name: @name("Tan Mei Ling S{number.zero_pad(7)}", number), nric: nric_of(number) }
}

// A reason that's as long as it can be.
pub fn Crowd.reason(self) -> Text { @bulk.letter.repeat(500) }

pub fn Crowd.terms(self, closes_at: Moment) -> Terms {
  count = if @declared is :no_quota { 0 } else { 16 }
  quotas = List.filled_by(count, at => Quota { name: @quota(at), percent: 6 })
  flat_types =
    List.filled_by(@bulk.flat_types, at => FlatType { name: @flat_type(at), flats: @flats, quotas })
  Terms { name: @name("Tengah", 0), closes_at, flat_types }
}

fn Declared.quotas(self, household: Int) -> List<Int> {
  var rng = random.new(u64(household))
  match self {
    :no_quota => []
    :every_quota => List.filled_by(16, at => at)
    :chained => {
      first = min(rng.below(15), rng.below(15))
      [first, first + 1]
    }
    :nested => List.filled_by(1 + rng.below(16), at => at)
    :scattered => List.filled_by(16, at => at).filter(at => rng.below(2 + at * at) == 0)
  }
}

// allow(slow-guard): the fixture should be checked as a request would be.
pub fn Crowd.form(self, household: Int) -> Form {
  Form {
    flat_type: @flat_type(household % @popular_types),
    quotas: @declared.quotas(household).map(at => @quota(at)),
    people: List.filled_by(@bulk.people, at => @person(household * @bulk.people + at)),
  }
}
