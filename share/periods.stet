// Runs of days, and which of them a bottle's flow is for.
import time { Date, days_between }

// Both ends are included.
pub data DayRange { first: Date, last: Date } where days_between(first, last) >= 0

pub fn DayRange.size(self) -> Int { days_between(@first, @last) + 1 }

// The days that a bottle's flow is for. `previous` is when its stream's bottle of the week before
// was collected, if there is one.
pub fn days_of(collected_on: Date, previous: Date?) -> DayRange {
  first = if previous is some(day) { day.plus_days(1) } else { collected_on.plus_days(-6) }
  DayRange { first: first else panic("no bottle is dated before 1900"), last: collected_on }
}
