fn day(text: Str) -> Date { Date.parse(text) else panic("that's a date") }

fn range(first: Str, last: Str) -> DayRange { DayRange { first: day(first), last: day(last) } }

fn counted(dates: Period, days: DayRange, flow: Flow) -> (Int, Text)? {
  portion(dates, days, flow).map(it => (it.days_counted, "{it.counted_flow}"))
}

test "a flow is divided by its days, to the nearest tenth, with halves up" {
  dates = range("2026-02-07", "2026-02-12")
  expect counted(dates, range("2026-02-03", "2026-02-10"), 100.1) == (4, "50.1")
  expect counted(dates, range("2026-02-11", "2026-02-16"), 100.0) == (2, "33.3")
  expect counted(dates, range("2026-02-03", "2026-02-15"), 100.0) == (6, "46.2")
  expect counted(dates, range("2026-02-12", "2026-02-18"), 0.3) == (1, "0.0")
  expect counted(dates, range("2026-02-08", "2026-02-09"), 1_000_000_000.0) == (2, "1000000000.0")
  expect counted(
    dates,
    each(range("2026-01-31", "2026-02-06"), range("2026-02-13", "2026-02-19")),
    5.0,
  ) is none
}

test "a mixture spans up to 366 days" {
  expect Period.of(range("2025-10-01", "2026-10-01")) is not none
  expect Period.of(range("2025-10-01", "2026-10-02")) is none
}

type Offset = Int where -5 <= it <= 25
type Length = Int where 0 <= it <= 12

fn in_february(offset: Offset, length: Length) -> DayRange {
  first = day("2026-02-01").day_number() + offset
  numbered(first, first + length)
}

test "the missing days are named once each, in order, and in as few ranges as can be" (
  offset: Offset,
  length: Length,
  drawn: List<(Offset, Length)>,
) {
  dates = in_february(offset, length)
  covered = drawn[..min(4, drawn.size)].map(it => in_february(it.0, it.1 / 3))
  gaps = missing(dates, covered)
  expect gaps.flat_map(gap => gap.first.through(gap.last))
    == dates.first.through(dates.last)
      .filter(it => covered.all(days => it < days.first or it > days.last))
  expect every i in 1..gaps.size { days_between(gaps[i - 1].last, gaps[i].first) > 1 }
}

test "the calendar's first and last days can be missing" {
  dates = each(range("0000-01-01", "0000-01-01"), range("9999-12-31", "9999-12-31"))
  expect missing(dates, []) == [dates] and missing(dates, [dates]).is_empty()
}

type Weekday = Int where 0 <= it <= 6

test "366 days have at most 54 bottles, which have each of those days once" (
  starts_on: Weekday,
  collected_on: [Weekday; 58],
) {
  monday = day("2025-09-15").day_number()
  dates = numbered(monday + 14 + starts_on, monday + 14 + starts_on + 365)
  collected =
    List.filled_by(58, week => Date.from_day_number(monday + 7 * week + collected_on[week]))
  var portions = List<Portion>()
  for week in 1..58 {
    days = days_of(collected[week], collected[week - 1])
    if portion(dates, days, 1.0) is some(part) { portions.push(part) }
  }

  expect portions.size <= 54 and portions.sum(it => it.days_counted) == 366
  expect missing(dates, portions.map(it => it.days)).is_empty()
}
