fn day(text: Str) -> Date { Date.parse(text) else panic("that's a date") }

const march = YearMonth { year: 2027, month: 3 }

test "a month reaches seven days to either side" {
  expect is_near(march, day(each("2027-02-22", "2027-03-15", "2027-04-07")))
  expect not is_near(march, day(each("2027-02-21", "2027-04-08", "2026-03-15", "9999-12-31")))
}

// The calendar repeats every 400 years. The limits on an Amount and on a plan's bottles rest on
// this.
test "a month and the days near it touch at most eight weeks" {
  for month in YearMonth { year: 2000, month: 1 }.through(YearMonth { year: 2399, month: 12 }) {
    around = (month.first_day().plus_days(-20) else panic("that's a date")).through(
      month.last_day().plus_days(20) else panic("that's a date")
    )
    expect Set.of(around.filter(it => is_near(month, it)).map(it => it.monday())).size <= 8
  }
}

test "a week is uncovered unless it has a bottle, even a late one or next month's" {
  collected = ["2027-04-01", "2027-03-17", "2027-03-08"].map(day)
  expect uncovered_days(march, collected) == ["2027-03-01", "2027-03-22"].map(day)
  expect uncovered_days(march, [day("2027-04-01")]).map(it => Int(it.day)) == [4, 11, 18, 25]
  expect uncovered_days(march, []).is_empty()
}

test "a request goes by its first pour's weekday only when the shelf has no bottle to go by" {
  (monday, tuesday, far) = (day("2027-03-01"), day("2027-03-02"), day("2026-03-04"))
  lacked = [
    missing_from_request(march, [], [], monday),
    missing_from_request(march, [], [far], monday),
    missing_from_request(march, [tuesday], [], monday),
    missing_from_request(march, [], [day("2027-04-01")], monday),
  ]
  expect lacked.map(days => days.map(it => "{it.day}").join(" "))
    == ["1 8 15 22 29", "1 8 15 22 29", "2 9 16 23 30", "4 11 18 25"]
}

expect written(day("2027-12-06")) == "Dec 6, 2027"

// ## What a mixture lacks, for drawn months, collecting days and ticks

type MonthNumber = Int where 1 <= it <= 12
type DaysLate = Int where 0 <= it <= 6
type Fate = ticked | unticked | missed
data Week { days_late: DaysLate, fate: Fate }

// Returns the days of the bottles that the planner would offer, and of those that are ticked.
fn days_of(month: YearMonth, weeks: [Week]) -> (List<Date>, List<Date>) {
  var offered = List<Date>(), chosen = List<Date>()
  for at, week in weeks {
    date = month.first_day().monday().plus_days(7 * (at - 1) + week.days_late)
      else panic("that's a date")
    if week.fate is :missed or not is_near(month, date) { continue }
    offered.push(date)
    if week.fate is :ticked { chosen.push(date) }
  }

  (offered, chosen)
}

test "every whole week that a mixture lacks is named, and no week that it has" (
  number: MonthNumber,
  weeks: [Week; 8],
) {
  month = YearMonth { year: 2027, month: number }
  (offered, chosen) = days_of(month, weeks)
  if chosen.is_empty() { return }
  named = missing_from_mixture(month, offered, chosen).map(it => it.monday())
  mondays = month.first_day().through(month.last_day()).map(it => it.monday())
  for monday in mondays {
    if chosen.any(it => it.monday() == monday) {
      expect not named.has(monday)
    } else if mondays.count(it => it == monday) == 7 {
      expect named.count(it => it == monday) == 1
    }
  }
}

test "another month's bottle makes no difference until it's ticked" (
  number: MonthNumber,
  weeks: [Week; 8],
) {
  month = YearMonth { year: 2027, month: number }
  (offered, chosen) = days_of(month, weeks)
  fewer = offered.filter(it => it.year_month() == month or chosen.has(it))
  expect missing_from_mixture(month, offered, chosen) == missing_from_mixture(month, fewer, chosen)
}

// Counts the month's days whose flow is in none of the chosen bottles. A bottle is for the days
// after that of the week before, or else for seven.
fn days_lacked(month: YearMonth, offered: [Date], chosen: [Date]) -> Int {
  month.first_day().through(month.last_day()).count(date => not chosen.any(own => {
    previous = offered.first_where(it => time.days_between(it.monday(), own.monday()) == 7)
    date <= own and if previous is some(it) { date > it } else { time.days_between(date, own) < 7 }
  }))
}

type YearOfCycle = Int where 2026 <= it < 2054

// Drawn fates seldom leave a mixture nearly whole, so this also ticks each run of the weeks.
test "a mixture that has no bottle for seven of its days always says so" (
  year: YearOfCycle,
  number: MonthNumber,
  drawn: [Week; 8],
) {
  month = YearMonth { year, month: number }
  for first in 0..8 {
    for end in first..=8 {
      weeks = List.filled_by(8, at => {
        if first <= at < end { Week { ..drawn[at], fate: :ticked } } else { drawn[at] }
      })

      (offered, chosen) = days_of(month, weeks)
      if chosen.is_empty() { continue }
      named = missing_from_mixture(month, offered, chosen)
      if days_lacked(month, offered, chosen) >= 7 { expect not named.is_empty() }
      for date in named {
        expect date.year_month() == month
        expect (named + chosen).count(it => it.monday() == date.monday()) == 1
      }
    }
  }
}
