fn day(text: Str) -> Date { Date.parse(text) else panic("that's a date") }

const march = YearMonth { year: 2027, month: 3 }

test "a month reaches seven days to either side" {
  expect is_near(march, day(each("2027-02-22", "2027-03-15", "2027-04-07")))
  expect not is_near(march, day(each("2027-02-21", "2027-04-08", "2026-03-15", "9999-12-31")))
}

// The calendar repeats every 400 years. The limits on an Amount and on a plan's bottles rest on
// this.
test "a month and the days near it touch at most eight weeks" {
  for month in YearMonth { year: 2000, month: 1 }.through(YearMonth { year: 2399, month: 12 }) {
    around = (month.first_day().plus_days(-20) else panic("that's a date")).through(
      month.last_day().plus_days(20) else panic("that's a date")
    )
    expect Set.of(around.filter(it => is_near(month, it)).map(it => it.monday())).size <= 8
  }
}

test "a week is uncovered unless it has a bottle, even a late one or next month's" {
  collected = ["2027-04-01", "2027-03-17", "2027-03-08"].map(day)
  expect uncovered_days(march, collected) == ["2027-03-01", "2027-03-22"].map(day)
  expect uncovered_days(march, [day("2027-02-22")]).is_empty()
}

expect written(day("2027-12-06")) == "Dec 6, 2027"
