// Runs of days: those that a bottle's flow is for, and how much of it counts in a mixture for exact
// dates.
import time { Date, YearMonth, days_between }
import ./measures { Flow }

// Both ends are included.
pub data DayRange { first: Date, last: Date } where days_between(first, last) >= 0

pub fn DayRange.size(self) -> Int { days_between(@first, @last) + 1 }

// In the claims, a day goes by its number.
pub spec fn DayRange.has(self, day: Int) -> Bool {
  @first.day_number() <= day <= @last.day_number()
}

pub spec fn overlap(a: DayRange, b: DayRange) -> Bool {
  days_between(a.first, b.last) >= 0 and days_between(b.first, a.last) >= 0
}

pub spec fn is_among(ranges: [DayRange], day: Int) -> Bool {
  any range in ranges { range.has(day) }
}

pub const max_days = 366

// A mixture's exact dates.
pub type Period = DayRange where it.size() <= max_days, "A mixture spans 1 to 366 days."

// What a mixture stands for.
pub type Span = month(YearMonth) | dates(Period)

// The days that a bottle's flow is for. `previous` is when its stream's bottle of the week before
// was collected, if there is one.
pub fn days_of(collected_on: Date, previous: Date?) -> DayRange {
  first = if previous is some(day) { day.plus_days(1) } else { collected_on.plus_days(-6) }
  DayRange { first: first else panic("no bottle is dated before 1900"), last: collected_on }
}

// How a bottle counts in a mixture for exact dates. `days` has all of its days, and `days_counted`
// is how many of them are inside the dates.
pub data Portion { days: DayRange, days_counted: Int, counted_flow: Flow }

// It's none if the bottle has no day inside the dates. The flow is taken to be even over its days.
pub fn portion(dates: Period, days: DayRange, flow: Flow) -> Portion? {
  // The rules and the code both call this, so only these claims would notice a mistake in it.
  claim (result is not none) == overlap(dates, days)
  claim if result is some(part) {
    before = max(0, days_between(days.first, dates.first))
    after = max(0, days_between(dates.last, days.last))
    rounded_up_by = part.counted_flow.units * days.size() - flow.units * part.days_counted
    part.days == days
      and part.days_counted == days.size() - before - after
      and -days.size() < 2 * rounded_up_by <= days.size()
  }

  // No flow is made up, and none is lost from a bottle that's wholly inside.
  claim if result is some(part) {
    1 <= part.days_counted <= min(days.size(), dates.size())
      and part.counted_flow <= flow
      and (if dates.has(days.first.day_number()) and dates.has(days.last.day_number()) {
        part.counted_flow == flow
      })
  }

  first = max(dates.first.day_number(), days.first.day_number())
  last = min(dates.last.day_number(), days.last.day_number())
  if last < first { return none }
  days_counted = last - first + 1
  tenths = (2 * flow.units * days_counted + days.size()) / (2 * days.size())
  Portion { days, days_counted, counted_flow: Flow.units(tenths) }
}

// Returns the dates that are in none of the covered ranges, earliest first.
pub fn missing(dates: Period, covered: [DayRange]) -> List<DayRange> {
  claim every day: Int {
    is_among(result, day) == (dates.has(day) and not is_among(covered, day))
  }

  claim every i in 1..result.size { days_between(result[i - 1].last, result[i].first) > 1 }

  end = dates.last.day_number() + 1
  var gaps = List<DayRange>(), next: Int = dates.first.day_number()
  in_order = covered.sorted_by(it => it.first.day_number())
  for at, days in in_order {
    invariant next >= dates.first.day_number()
    invariant every i in 0..at { in_order[i].last.day_number() < next }
    invariant every gap in gaps { gap.last.day_number() + 1 < next }
    invariant every i in 1..gaps.size { days_between(gaps[i - 1].last, gaps[i].first) > 1 }
    invariant every day: Int {
      is_among(gaps, day) == (dates.has(day) and day < next and not is_among(in_order, day))
    }

    gap_end = min(days.first.day_number(), end)
    prove every i in at..in_order.size { gap_end <= in_order[i].first.day_number() }
    prove every day in next..gap_end { not is_among(in_order, day) }
    if next < gap_end { gaps.push(numbered(next, gap_end - 1)) }
    next = max(next, days.last.day_number() + 1)
  }

  prove every day: Int { is_among(in_order, day) == is_among(covered, day) }
  prove every day in next..end { not is_among(in_order, day) }
  if next < end { gaps.push(numbered(next, end - 1)) }
  gaps
}

fn numbered(first: time.DayNumber, last: time.DayNumber) -> DayRange {
  require first <= last
  claim result.first.day_number() == first and result.last.day_number() == last

  DayRange { first: Date.from_day_number(first), last: Date.from_day_number(last) }
}
