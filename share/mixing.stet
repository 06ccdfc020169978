// The arithmetic of a flow-weighted mixture. The page uses it to show a plan as it's typed, and the
// server to work out the pours that it saves. mixing_rules.stet says what a right answer is.
import ./measures { Flow, Milliliters, max_bottle_ml }
import ./mixing_rules { all_flow, is_closest, is_possible, is_within_reserves, shortfall }

// A chosen bottle: the flow that it counts for, and the water that it has above its reserve.
pub data Source { flow: Flow, spare_ml: Milliliters }

// A month has at most eight bottles to choose from, and 366 days have 54. Up to this many, no sum
// can overflow.
pub const max_sources = 100
const max_total_ml = max_sources * max_bottle_ml

// In tenths of a cubic meter. There's no mixture to make unless it's more than 0.
pub fn total_flow(sources: [Source]) -> Int {
  require sources.size <= max_sources
  claim never panics

  sources.sum(source => source.flow.units)
}

// Returns the pour from each bottle. Each gets its exact share, rounded down, and the milliliters
// that are left go to those that lost the most by that. In a tie, they go to the bottle with more
// to spare, and then to the earlier one.
pub fn split(sources: [Source], total_ml: Size) -> List<Int> {
  require sources.size <= max_sources and total_flow(sources) > 0 and total_ml <= max_total_ml + 1
  claim never panics
  claim is_closest(sources, total_ml, result)
  claim is_within_reserves(sources, result) == is_possible(sources, total_ml)
  claim if total_ml == 1 and not is_possible(sources, 1) { mixing_rules.makes_nothing(sources) }

  whole = total_flow(sources)
  var pours = List<Int>(), owed = List<Int>()
  for at, source in sources {
    invariant pours.size == at and owed.size == at
    invariant every i in 0..at { owed[i] == shortfall(sources, total_ml, pours, i) }
    invariant every i in 0..at { 0 <= owed[i] < whole and pours[i] >= 0 }
    invariant pours.sum() * whole + owed.sum() == total_ml * all_flow(sources[..at])

    due = source.flow.units * total_ml
    prove all_flow(sources[..at + 1]) == all_flow(sources[..at]) + source.flow.units
    pours.push(due / whole)
    owed.push(due % whole)
  }

  var left = total_ml - pours.sum()
  while left > 0 {
    invariant pours.size == sources.size and owed.size == sources.size
    invariant left >= 0 and pours.sum() + left == total_ml and owed.sum() == left * whole
    invariant every i in 0..owed.size { owed[i] == shortfall(sources, total_ml, pours, i) }
    invariant every i in 0..owed.size { -whole < owed[i] < whole and pours[i] >= 0 }
    invariant every i in 0..owed.size {
      every j in 0..owed.size { owed[i] - owed[j] <= whole }
    }

    invariant mixing_rules.spares_the_emptier(sources, total_ml, pours)

    next = most_owed(sources, pours, owed)
    pours[next] += 1
    owed[next] -= whole
    left -= 1
  }

  proof mixing_rules.fits_if_any_rounding_does(sources, total_ml, pours)
  proof mixing_rules.nothing_fits_unless_one_milliliter_does(sources, total_ml, pours)
  pours
}

fn most_owed(sources: [Source], pours: [Int], owed: [Int]) -> Size {
  require sources.size > 0 and pours.size == sources.size and owed.size == sources.size
  claim result < owed.size
  claim every i in 0..owed.size { owed[i] <= owed[result] }
  claim every i in 0..owed.size {
    if owed[i] == owed[result] {
      sources[i].spare_ml - pours[i] <= sources[result].spare_ml - pours[result]
    }
  }

  var best: Size = 0
  for at in 0..owed.size {
    invariant best < owed.size
    invariant every i in 0..at { owed[i] <= owed[best] }
    invariant every i in 0..at {
      if owed[i] == owed[best] {
        sources[i].spare_ml - pours[i] <= sources[best].spare_ml - pours[best]
      }
    }

    has_more_room = sources[at].spare_ml - pours[at] > sources[best].spare_ml - pours[best]
    if owed[at] > owed[best] or (owed[at] == owed[best] and has_more_room) { best = at }
  }

  best
}

// Returns the position of the first bottle that its pour would take below its reserve, if any.
pub fn first_short(sources: [Source], pours: [Int]) -> Size? {
  require pours.size == sources.size
  claim (result is none) == is_within_reserves(sources, pours)
  claim if result is some(i) { i < sources.size and pours[i] > sources[i].spare_ml }
  claim if result is some(first) {
    every i in 0..first { pours[i] <= sources[i].spare_ml }
  }

  for at, source in sources {
    invariant every i in 0..at { pours[i] <= sources[i].spare_ml }

    if pours[at] > source.spare_ml { return at }
  }

  none
}

// Returns the largest amount up to `limit_ml` that the bottles can give. It works down from the
// top, since rounding can ask a bottle for more in one mixture than in a slightly larger one.
pub fn largest_up_to(sources: [Source], limit_ml: Size) -> Size {
  require sources.size <= max_sources and total_flow(sources) > 0
  claim never panics
  claim result <= limit_ml and is_possible(sources, result)
  claim if result == 0 and limit_ml > 0 { mixing_rules.makes_nothing(sources) }
  claim every larger: Int {
    if result < larger <= limit_ml { not is_possible(sources, larger) }
  }

  var total_ml: Size = min(limit_ml, upper_bound(sources))
  while first_short(sources, split(sources, total_ml)) is some(short) {
    invariant total_ml <= limit_ml
    invariant if total_ml == 0 and limit_ml > 0 { mixing_rules.makes_nothing(sources) }
    invariant every larger: Int {
      if total_ml < larger <= limit_ml { not is_possible(sources, larger) }
    }

    total_ml = next_to_try(sources, short, total_ml - 1)
  }

  total_ml
}

// Passes over the amounts, from `total_ml` down, that the other bottles can't make up without more
// from the one that's short. With a year's bottles there can be 400,000, which is too many to
// split.
fn next_to_try(sources: [Source], short: Size, total_ml: Size) -> Size {
  require sources.size <= max_sources and total_flow(sources) > 0
  require short < sources.size and total_ml <= max_total_ml
  claim never panics
  claim min(1, total_ml) <= result <= total_ml
  claim every larger: Int {
    if result < larger <= total_ml { not is_possible(sources, larger) }
  }

  whole = total_flow(sources)
  var highest = total_ml
  while highest > 1 {
    invariant min(1, total_ml) <= highest <= total_ml
    invariant every larger: Int {
      if highest < larger <= total_ml { not is_possible(sources, larger) }
    }

    lowest = max(2, highest - sources.size)
    most_ml = sources.sum(source => most_beside(sources[short], source, whole, lowest, highest))
    proof mixing_rules.no_more_than_beside(sources, short, lowest, highest, most_ml)
    if most_ml >= highest { break }
    highest = max(most_ml, lowest - 1)
  }

  highest
}

// The most that a bottle can give to any amount from `lowest` to `highest`, while the short one
// keeps its reserve. With more, a milliliter would be better taken from the short one.
pub fn most_beside(short: Source, source: Source, whole: Int, lowest: Int, highest: Int) -> Int {
  wetter_by = source.flow.units - short.flow.units
  lead = wetter_by * if wetter_by > 0 { highest } else { lowest }
  min(source.spare_ml, short.spare_ml + 1 + lead.floor_div(whole))
}

// Beyond this there isn't the water, or some bottle's share is more than it can spare even when
// it's rounded down.
fn upper_bound(sources: [Source]) -> Size {
  require sources.size <= max_sources and total_flow(sources) > 0
  claim never panics
  claim result <= max_total_ml
  claim every larger: Int {
    if larger > result { not is_possible(sources, larger) }
  }

  whole = total_flow(sources)
  var bound: Size = sources.sum(source => source.spare_ml)
  proof mixing_rules.no_more_than_is_spare(sources)
  for at, source in sources {
    invariant bound <= max_total_ml
    invariant every larger: Int {
      if larger > bound { not is_possible(sources, larger) }
    }

    if source.flow.units == 0 { continue }
    own: Size = (source.spare_ml + 1) * whole / source.flow.units
    prove every larger: Int {
      if larger > own { not is_possible(sources, larger) }
    } by {
      mixing_rules.too_much_for_one_bottle(sources, larger, at)
    }

    bound = min(own, bound)
  }

  bound
}

// The largest mixture, and the position of the bottle that can't give its part of a larger one.
pub data Limit { total_ml: Size, bottle: Size }

pub fn limit(sources: [Source]) -> Limit {
  require sources.size <= max_sources and total_flow(sources) > 0
  claim never panics
  claim is_possible(sources, result.total_ml)
  claim every larger: Int {
    if larger > result.total_ml { not is_possible(sources, larger) }
  }

  claim result.total_ml <= max_total_ml and result.bottle < sources.size
  claim any pours: List<Int> {
    is_closest(sources, result.total_ml + 1, pours)
      and pours[result.bottle] > sources[result.bottle].spare_ml
      and every earlier in 0..result.bottle { pours[earlier] <= sources[earlier].spare_ml }
  }

  total_ml = largest_up_to(sources, upper_bound(sources))
  bottle = first_short(sources, split(sources, total_ml + 1)) else panic("no larger mixture fits")
  Limit { total_ml, bottle }
}
