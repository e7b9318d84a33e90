// What a launch offers. These types refuse bad terms as they're read from a request.
import json { Json }

pub type Name = Text
  where not it.is_blank() and it.char_count() <= 100, "must be 1 to 100 characters"

pub type Flats = Int where 1 <= it <= 10_000

pub type Hundredths = Decimal(2)
pub type Percent = Hundredths where 0 < it <= 100

// A share of one flat type that's reserved for the households that qualify.
pub data Quota { name: Name, percent: Percent }

pub data FlatType { name: Name, flats: Flats, quotas: List<Quota> = [] }
  where quotas.size <= 16, "can have at most 16 quotas",
    are_distinct(quotas.map(quota => quota.name)), "can't have two quotas with one name",
    quotas.sum(quota => quota.percent.units) <= 100_00, "can't reserve more than 100 percent"

pub data Terms {
  name: Name,
  closes_at: Moment,
  draws_at: Moment? = none,
  flat_types: List<FlatType>,
}
  where 1 <= flat_types.size <= 50, "must have 1 to 50 flat types",
    are_distinct(flat_types.map(kind => kind.name)), "can't have two flat types with one name",
    closes_at <= (draws_at else closes_at), "can't have draws_at before closes_at"

pub Terms is Json

pub fn Terms.draw_time(self) -> Moment { @draws_at else @closes_at }

pub fn are_distinct(texts: [Text]) -> Bool { Set.of(texts).size == texts.size }
