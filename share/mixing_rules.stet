// What it means for pours to be right, and what follows from that. None of this runs: mixing.stet
// claims to meet it, and the prover checks that for every set of bottles.
import ./mixing { Source }

pub spec fn all_flow(sources: [Source]) -> Int { sources.sum(source => source.flow.units) }

// How far bottle i's pour is below its exact share. To keep to whole numbers, it's multiplied by
// the total flow, so a shortfall of `all_flow` is one milliliter.
pub spec fn shortfall(sources: [Source], total_ml: Int, pours: [Int], i: Int) -> Int {
  sources[i].flow.units * total_ml - pours[i] * all_flow(sources)
}

// The pours add up, each is less than a milliliter from its exact share, and moving a milliliter
// from one bottle to another wouldn't bring them closer.
pub spec fn is_closest(sources: [Source], total_ml: Int, pours: [Int]) -> Bool {
  milliliter = all_flow(sources)
  pours.size == sources.size
    and pours.sum() == total_ml
    and every i in 0..pours.size {
      pours[i] >= 0 and -milliliter < shortfall(sources, total_ml, pours, i) < milliliter
    }
    and every i in 0..pours.size {
      every j in 0..pours.size {
        shortfall(sources, total_ml, pours, i) - shortfall(sources, total_ml, pours, j)
          <= milliliter
      }
    }
}

pub spec fn is_within_reserves(sources: [Source], pours: [Int]) -> Bool {
  every i in 0..sources.size { pours[i] <= sources[i].spare_ml }
}

// Whether there's any way at all to pour this amount, however ties are settled.
pub spec fn is_possible(sources: [Source], total_ml: Int) -> Bool {
  any pours: List<Int> {
    is_closest(sources, total_ml, pours) and is_within_reserves(sources, pours)
  }
}

pub proof fn wetter_weeks_count_for_more(
  sources: [Source],
  total_ml: Size,
  pours: [Int],
  i: Size,
  j: Size,
) {
  require all_flow(sources) > 0 and i < sources.size and j < sources.size
  require is_closest(sources, total_ml, pours)
  claim if sources[i].flow > sources[j].flow { pours[i] >= pours[j] }
  claim if sources[i].flow.units == 0 { pours[i] == 0 }
}

// ## Steps of the proofs in mixing.stet

// Where a milliliter could as well have come from bottle i as from j, i had no more room for it.
pub spec fn spares_the_emptier(sources: [Source], total_ml: Int, pours: [Int]) -> Bool {
  every i in 0..sources.size {
    every j in 0..sources.size {
      gap = shortfall(sources, total_ml, pours, i) - shortfall(sources, total_ml, pours, j)
      if gap == all_flow(sources) {
        sources[i].spare_ml - pours[i] <= sources[j].spare_ml - pours[j] + 1
      }
    }
  }
}

pub proof fn fits_if_any_rounding_does(sources: [Source], total_ml: Int, pours: [Int]) {
  require all_flow(sources) > 0 and is_closest(sources, total_ml, pours)
  require spares_the_emptier(sources, total_ml, pours)
  claim is_within_reserves(sources, pours) == is_possible(sources, total_ml)

  prove every other: List<Int> {
    if is_closest(sources, total_ml, other) and is_within_reserves(sources, other) {
      is_within_reserves(sources, pours)
    }
  } by {
    if is_closest(sources, total_ml, other) and is_within_reserves(sources, other) {
      prove every j in 0..sources.size { pours[j] <= sources[j].spare_ml } by {
        fits_one_bottle(sources, total_ml, pours, other, j)
      }
    }
  }
}

// If bottle j gave too much, `other` would have to take that milliliter from a bottle that ties
// with it, and none of those has room.
proof fn fits_one_bottle(sources: [Source], total_ml: Int, pours: [Int], other: [Int], j: Int) {
  require all_flow(sources) > 0 and 0 <= j < sources.size
  require is_closest(sources, total_ml, pours) and spares_the_emptier(sources, total_ml, pours)
  require is_closest(sources, total_ml, other) and is_within_reserves(sources, other)
  claim pours[j] <= sources[j].spare_ml

  if pours[j] > sources[j].spare_ml {
    prove every i in 0..pours.size { other[i] <= pours[i] } by {
      if other[i] > pours[i] {
        prove shortfall(sources, total_ml, other, j)
          >= shortfall(sources, total_ml, pours, j) + all_flow(sources)
        prove shortfall(sources, total_ml, other, i)
          <= shortfall(sources, total_ml, pours, i) - all_flow(sources)
      }
    }

    smaller_sum(other, pours, j)
  }
}

proof fn smaller_sum(smaller: [Int], larger: [Int], j: Int) {
  require smaller.size == larger.size and every i in 0..larger.size { smaller[i] <= larger[i] }
  claim smaller.sum() <= larger.sum()
  claim if 0 <= j < larger.size and smaller[j] < larger[j] { smaller.sum() < larger.sum() }

  if larger.size > 0 { smaller_sum(smaller[1..], larger[1..], j - 1) }
}

pub proof fn too_much_for_one_bottle(sources: [Source], total_ml: Int, i: Size) {
  require all_flow(sources) > 0 and i < sources.size
  claim if sources[i].flow.units * total_ml >= (sources[i].spare_ml + 1) * all_flow(sources) {
    not is_possible(sources, total_ml)
  }
}

pub proof fn no_more_than_is_spare(sources: [Source]) {
  claim every total_ml: Int {
    if total_ml > sources.sum(source => source.spare_ml) { not is_possible(sources, total_ml) }
  }

  prove every pours: List<Int> {
    if pours.size == sources.size and is_within_reserves(sources, pours) {
      pours.sum() <= sources.sum(source => source.spare_ml)
    }
  } by {
    smaller_sum(pours, sources.map(source => Int(source.spare_ml)), 0)
  }
}

pub proof fn no_more_than_beside(
  sources: [Source],
  short: Size,
  lowest: Int,
  highest: Int,
  most_ml: Int,
) {
  require sources.size <= mixing.max_sources and all_flow(sources) > 0 and short < sources.size
  require 0 <= lowest <= highest <= 2_000_000
  require most_ml == sources.sum(
    source => mixing.most_beside(sources[short], source, all_flow(sources), lowest, highest)
  )
  claim every total_ml: Int {
    if lowest <= total_ml <= highest and total_ml > most_ml { not is_possible(sources, total_ml) }
  }

  most = sources.map(
    source => mixing.most_beside(sources[short], source, all_flow(sources), lowest, highest)
  )
  prove every total_ml: Int {
    every pours: List<Int> {
      if lowest <= total_ml <= highest
          and is_closest(sources, total_ml, pours)
          and is_within_reserves(sources, pours) {
        total_ml <= most_ml
      }
    }
  } by {
    if lowest <= total_ml <= highest
        and is_closest(sources, total_ml, pours)
        and is_within_reserves(sources, pours) {
      prove every i in 0..pours.size { pours[i] <= most[i] } by {
        one_bottle_beside(
          sources[short],
          sources[i],
          all_flow(sources),
          lowest,
          highest,
          total_ml,
          pours[short],
          pours[i],
        )
      }

      smaller_sum(pours, most, 0)
    }
  }
}

proof fn one_bottle_beside(
  short: Source,
  source: Source,
  whole: Int,
  lowest: Int,
  highest: Int,
  total_ml: Int,
  short_ml: Int,
  ml: Int,
) {
  require whole > 0 and 0 <= lowest <= total_ml <= highest <= 2_000_000
  require short_ml <= short.spare_ml and ml <= source.spare_ml
  require (short.flow.units * total_ml - short_ml * whole)
      - (source.flow.units * total_ml - ml * whole)
    <= whole
  claim ml <= mixing.most_beside(short, source, whole, lowest, highest)

  wetter_by = source.flow.units - short.flow.units
  lead = wetter_by * if wetter_by > 0 { highest } else { lowest }
  prove wetter_by * total_ml <= lead
  prove (ml - short_ml - 1) * whole <= lead
}

// So the amount that a refusal falls back to is never 0 mL.
pub proof fn nothing_fits_unless_one_milliliter_does(
  sources: [Source],
  total_ml: Int,
  pours: [Int],
) {
  require all_flow(sources) > 0 and is_closest(sources, total_ml, pours)
  require spares_the_emptier(sources, total_ml, pours)
  claim if total_ml == 1 and not is_within_reserves(sources, pours) { makes_nothing(sources) }

  if total_ml == 1 and not is_within_reserves(sources, pours) {
    prove every larger: Size {
      every more: List<Int> {
        if larger >= 1 and is_closest(sources, larger, more) and is_within_reserves(sources, more) {
          false
        }
      }
    } by {
      one_milliliter_fits(sources, pours, more, larger)
    }
  }
}

pub spec fn makes_nothing(sources: [Source]) -> Bool {
  every total_ml: Size {
    if total_ml >= 1 { not is_possible(sources, total_ml) }
  }
}

proof fn one_milliliter_fits(sources: [Source], one: [Int], more: [Int], total_ml: Size) {
  require all_flow(sources) > 0 and total_ml >= 1
  require is_closest(sources, 1, one) and spares_the_emptier(sources, 1, one)
  require is_closest(sources, total_ml, more) and is_within_reserves(sources, more)
  claim is_within_reserves(sources, one)

  // The milliliter comes from a wettest week, which also gives the most to any larger mixture.
  prove every j in 0..sources.size { one[j] <= sources[j].spare_ml } by {
    if one[j] > sources[j].spare_ml {
      prove every i in 0..sources.size { more[i] <= 0 } by {
        if i != j {
          two_items_of_sum(one, i, j)
          prove one[i] == 0 and one[j] == 1
          prove sources[i].flow <= sources[j].flow
          wetter_weeks_count_for_more(sources, total_ml, more, j, i)
        }
      }

      prove more.sum() <= 0
    }
  }
}

proof fn two_items_of_sum(pours: [Int], i: Size, j: Size) {
  require i < pours.size and j < pours.size and every pour in pours { pour >= 0 }
  claim pours[i] + (if i == j { 0 } else { pours[j] }) <= pours.sum()
}
