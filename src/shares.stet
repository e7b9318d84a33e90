// Rounds a flat type's percentages to whole places.
import ./terms { Flats, FlatType }

// `reserved` has a number for each of the flat type's quotas, in their order.
pub data Places { reserved: List<Size>, general: Size }

// How far a share's places fall short of its exact size, in ten-thousandths of a flat. The quotas
// come first, and then the general pool, whose share is all that they don't reserve.
spec fn shortfall(kind: FlatType, places: Places, share: Int) -> Int {
  if 0 <= share < kind.quotas.size and share < places.reserved.size {
    kind.flats * kind.quotas[share].percent.units - places.reserved[share] * 100_00
  } else {
    kind.flats * (100_00 - kind.quotas.sum(quota => quota.percent.units)) - places.general * 100_00
  }
}

spec fn keeps_its_flat(shortfall_of_giver: Int, shortfall_of_taker: Int, is_earlier: Bool) -> Bool {
  gap = shortfall_of_taker - shortfall_of_giver
  gap < 100_00 or (gap == 100_00 and is_earlier)
}

// The largest remainder method, with the general pool as the last share. So a tie goes to the quota
// that's listed first, and to any quota before the general pool.
pub spec fn Places.are_rounded_from(self, kind: FlatType) -> Bool {
  @reserved.sum() + @general == kind.flats
    and @reserved.size == kind.quotas.size
    // Each quota, and the general pool, is less than one flat away from its exact share.
    and (every share in 0..=kind.quotas.size { -100_00 < shortfall(kind, self, share) < 100_00 })
    // Moving a flat from one share to another would leave those two further from their exact sizes,
    // or else as far, and then the earlier one has it. Only one rounding is like that.
    and every giver in 0..=kind.quotas.size {
      every taker in 0..=kind.quotas.size {
        keeps_its_flat(shortfall(kind, self, giver), shortfall(kind, self, taker), giver < taker)
      }
    }
}

pub fn places_of(kind: FlatType) -> Places {
  claim result.are_rounded_from(kind)

  var weights: List<Int> = kind.quotas.map(quota => quota.percent.units)
  weights.push(100_00 - weights.sum())
  shares = round_shares(kind.flats, weights)
  Places { reserved: shares[..kind.quotas.size], general: shares[kind.quotas.size] }
}

// Rounds each share down, and gives each spare flat to the first share that's furthest short.
// `Decimal.split_by_weights` does the same, but doesn't claim where the spare ones go.
fn round_shares(flats: Flats, weights: [Int]) -> List<Size> {
  proved require weights.sum() == 100_00 and every weight in weights { 0 <= weight <= 100_00 }
  claim result.sum() == flats and is_rounding(flats, weights, result)

  var shares = weights.map(weight => Size(flats * weight / 100_00))
  var shortfalls = weights.map(weight => flats * weight % 100_00)
  proof remainders_add_up(flats, weights, shares, shortfalls, weights.size)
  spare = flats - shares.sum()
  for given in 0..spare {
    invariant is_rounding(flats, weights, shares) and shares.sum() == flats - spare + given
    invariant shortfalls.size == weights.size and shortfalls.sum() == (spare - given) * 100_00
    invariant every at, short in shortfalls { short == flats * weights[at] - shares[at] * 100_00 }

    neediest = shortfalls.find_max_by(short => short) else panic("there's a general pool")
    prove shortfalls[neediest] > 0
    shares[neediest] += 1
    shortfalls[neediest] -= 100_00
  }

  shares
}

spec fn is_rounding(flats: Int, weights: [Int], shares: [Size]) -> Bool {
  shares.size == weights.size and every giver, share in shares {
    short = flats * weights[giver] - share * 100_00
    -100_00 < short < 100_00 and every taker, other in shares {
      keeps_its_flat(short, flats * weights[taker] - other * 100_00, giver < taker)
    }
  }
}

proof fn remainders_add_up(
  flats: Int,
  weights: [Int],
  shares: [Size],
  shortfalls: [Int],
  end: Int,
) {
  require shares.size == weights.size
    and shortfalls.size == weights.size
    and 0 <= end <= weights.size
  require every at, short in shortfalls { short == flats * weights[at] - shares[at] * 100_00 }
  claim shortfalls[..end].sum() == flats * weights[..end].sum() - shares[..end].sum() * 100_00

  if end > 0 {
    remainders_add_up(flats, weights, shares, shortfalls, end - 1)
  }
}
