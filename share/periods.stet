// Runs of days: those that a bottle's flow is for, and how much of it counts in a mixture for exact
// dates.
import time { Date, YearMonth, days_between }
import ./measures { Flow }

// Both ends are included.
pub data DayRange { first: Date, last: Date } where days_between(first, last) >= 0

pub fn DayRange.size(self) -> Int { days_between(@first, @last) + 1 }

pub fn DayRange.has(self, day: Date) -> Bool {
  days_between(@first, day) >= 0 and days_between(day, @last) >= 0
}

pub spec fn overlap(a: DayRange, b: DayRange) -> Bool {
  days_between(a.first, b.last) >= 0 and days_between(b.first, a.last) >= 0
}

pub const max_days = 366

// A mixture's exact dates.
pub type Period = DayRange where it.size() <= max_days, "A mixture spans 1 to 366 days."

// What a mixture stands for.
pub type Span = month(YearMonth) | dates(Period)

// The days that a bottle's flow is for. `previous` is when its stream's bottle of the week before
// was collected, if there is one.
pub fn days_of(collected_on: Date, previous: Date?) -> DayRange {
  first = if previous is some(day) { day.plus_days(1) } else { collected_on.plus_days(-6) }
  DayRange { first: first else panic("no bottle is dated before 1900"), last: collected_on }
}

// How a bottle counts in a mixture for exact dates. `days` has all of its days, and `days_counted`
// is how many of them are inside the dates.
pub data Portion { days: DayRange, days_counted: Int, counted_flow: Flow }

// It's none if the bottle has no day inside the dates. The flow is taken to be even over its days.
pub fn portion(dates: Period, days: DayRange, flow: Flow) -> Portion? {
  first = max(dates.first.day_number(), days.first.day_number())
  last = min(dates.last.day_number(), days.last.day_number())
  if last < first { return none }
  days_counted = last - first + 1
  tenths = (2 * flow.units * days_counted + days.size()) / (2 * days.size())
  Portion { days, days_counted, counted_flow: Flow.units(tenths) }
}

// Returns the dates that are in none of the covered ranges, earliest first.
pub fn missing(dates: Period, covered: [DayRange]) -> List<DayRange> {
  end = dates.last.day_number() + 1
  var gaps = List<DayRange>(), next: Int = dates.first.day_number()
  for days in covered.sorted_by(it => it.first.day_number()) {
    gap_end = min(days.first.day_number(), end)
    if next < gap_end { gaps.push(numbered(next, gap_end - 1)) }
    next = max(next, days.last.day_number() + 1)
  }

  if next < end { gaps.push(numbered(next, end - 1)) }
  gaps
}

fn numbered(first: time.DayNumber, last: time.DayNumber) -> DayRange {
  DayRange { first: Date.from_day_number(first), last: Date.from_day_number(last) }
}
