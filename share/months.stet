// How weekly bottles fall into months.
import time { Date, YearMonth }

// Whether a bottle may go in a month's mixture. Weeks straddle months, so that includes the seven
// days on either side.
pub fn is_near(month: YearMonth, collected_on: Date) -> Bool {
  // The claims about a request call this too. These show that it takes the month's own days, and
  // none from beyond the months on either side.
  spec months_apart = 12 * (collected_on.year - month.year) + collected_on.month - month.month
  claim if months_apart == 0 { result }
  claim if result { -1 <= months_apart <= 1 }

  time.days_between(month.first_day(), collected_on) >= -7
    and time.days_between(month.last_day(), collected_on) <= 7
}

// Returns the days in a month when a bottle was due, but whose week has none. A bottle is due on
// the same weekday as the month's first, or if it has none, as the first that's near it.
pub fn uncovered_days(month: YearMonth, collected: [Date]) -> List<Date> {
  own = collected.filter(day => day.year_month() == month)
  first = own.min() else collected.min() else return []
  var due = due_days(month, first)

  // If the first was collected late, its weekday can miss the month's last week. That week's bottle
  // is then due on the weekday of the month's last.
  last_week = month.last_day().monday()
  if own.max() is some(last) and not due.any(day => day.monday() == last_week) {
    due.append(due_days(month, last).filter(day => day.monday() == last_week))
  }

  due.filter(day => not collected.any(other => other.monday() == day.monday()))
}

// Returns the month's days that are on the same weekday as that one.
fn due_days(month: YearMonth, usual: Date) -> List<Date> {
  month.first_day().through(month.last_day()).filter(day => day.weekday() == usual.weekday())
}

// Returns the days whose bottles a mixture would also need, to stand for the whole month.
pub fn missing_from_mixture(month: YearMonth, offered: [Date], chosen: [Date]) -> List<Date> {
  left_out = offered.filter(day => day.year_month() == month and not chosen.has(day))
  (uncovered_days(month, left_out + chosen) + left_out).sorted()
}

// The same for a mixture that has been requested, whose bottles may since have gone or been
// redated. `own` has the days of the month's bottles, and `kept` has those of the mixture's that
// are left.
pub fn missing_from_request(
  month: YearMonth,
  own: [Date],
  kept: [Date],
  first_pour: Date,
) -> List<Date> {
  chosen = kept.filter(day => is_near(month, day))
  if own.is_empty() and chosen.is_empty() {
    due_days(month, first_pour)  // The shelf has no weekday to go by.
  } else {
    missing_from_mixture(month, own, chosen)
  }
}

// A date for a refusal's message, such as "Mar 1, 2027". The server doesn't know the reader's
// locale.
pub fn written(day: Date) -> Text {
  "{time.month_names[day.month - 1].first_bytes(3)} {day.day}, {day.year}"
}
