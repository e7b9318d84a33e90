// Rounds a flat type's percentages to whole places.
import ./terms { FlatType }

// `reserved` has a number for each of the flat type's quotas, in their order.
pub data Places { reserved: List<Size>, general: Size }

type WholeFlats = Decimal(0)

// This is the largest remainder method, with the general pool as the last share. So a tie goes to
// the quota that's listed first, and to any quota before the general pool.
pub fn places_of(kind: FlatType) -> Places {
  claim result.reserved.sum() + result.general == kind.flats
  claim result.reserved.size == kind.quotas.size

  // Each quota is less than one flat away from its exact share.
  claim every at, quota in kind.quotas {
    -100_00 < result.reserved[at] * 100_00 - kind.flats * quota.percent.units < 100_00
  }

  var weights: List<Int> = kind.quotas.map(quota => quota.percent.units)
  weights.push(100_00 - weights.sum())
  shares = WholeFlats.units(kind.flats).split_by_weights(weights)
    else panic("the quotas reserve at most 100 percent")
  Places {
    reserved: shares[..kind.quotas.size].map(share => Size(share.units)),
    general: shares[kind.quotas.size].units,
  }
}
