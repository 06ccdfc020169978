// Reading a stream's shelf.
import time { Date, YearMonth }
import server/backend { User }
import server/store
import ../share/months
import ../share/periods { DayRange, Span }
import ../share/shelved { ShelfBottle }
import ./access
import ./state { Bottle, BottleIndexes, State }

pub fn shelved(id: Str, bottle: Bottle) -> ShelfBottle {
  claim shows(result, id, bottle)

  ShelfBottle {
    id,
    stream_id: bottle.stream_id,
    collected_on: bottle.sample.collected_on,
    flow: bottle.sample.flow,
    volume_ml: bottle.sample.volume_ml,
    remaining_ml: bottle.remaining_ml(),
    reserve_ml: bottle.reserve_ml,
    note: bottle.sample.note,
  }
}

pub spec fn shows(shown: ShelfBottle, id: Str, bottle: Bottle) -> Bool {
  shown.id == id
    and shown.collected_on == bottle.sample.collected_on
    and shown.flow == bottle.sample.flow
    and shown.remaining_ml == bottle.sample.volume_ml - bottle.poured_ml - bottle.spilled_ml
    and shown.reserve_ml == bottle.reserve_ml
}

// Gives the oldest first.
pub fn bottles_of(db: State, stream_id: Str) -> List<ShelfBottle> {
  claim every shown in result {
    db.bottles.row(shown.id) is some(bottle)
      and bottle.stream_id == stream_id
      and shows(shown, shown.id, bottle)
      and shown.portion is none
  }

  claim every id: Text {
    if db.bottles.row(id) is some(bottle) and bottle.stream_id == stream_id {
      any shown in result { shown.id == id }
    }
  }

  claim every i in 0..result.size {
    every j in 0..i {
      result[j].collected_on.monday() <= result[i].collected_on.monday()
    }
  }

  rows = db.bottles.all_by(it => it.week).under(stream_id).to_list()
  rows.map(((id, bottle)) => shelved(id, bottle))
}

// Returns the bottle as it would count in such a mixture, or none if it can't go in one.
pub fn offered(db: State, stream_id: Text, span: Span, bottle: ShelfBottle) -> ShelfBottle? {
  match span {
    :month(month) => if months.is_near(month, bottle.collected_on) { bottle } else { none }
    :dates(dates) => {
      days = days_of(db.bottles, stream_id, bottle.collected_on)
      ShelfBottle { ..bottle, portion: try periods.portion(dates, days, bottle.flow) }
    }
  }
}

pub type Bottles = store.Table<Text, Bottle, store.InMemory, BottleIndexes>

// The days that a bottle's flow is for, with its stream's shelf as it is now.
pub fn days_of(bottles: Bottles, stream_id: Text, collected_on: Date) -> DayRange {
  // The rules and the code both call this, so only these claims would notice a mistake in it.
  claim result.last == collected_on and time.days_between(result.first, collected_on.monday()) < 7
  claim every id: Text {
    if day_in_week_before(bottles, stream_id, collected_on, id) is some(previous) {
      time.days_between(previous, result.first) == 1
    }
  }

  claim if every id: Text {
    day_in_week_before(bottles, stream_id, collected_on, id) is none
  } {
    result.size() == 7
  }

  week_before = collected_on.monday().plus_days(-7) else panic("no bottle is dated before 1900")
  previous = bottles.find(it => it.week, (stream_id, week_before))
  periods.days_of(collected_on, previous.map(((_, found)) => found.sample.collected_on))
}

// A bottle's days begin after the last day of any earlier week's bottle. A stream has one bottle
// for a week, so no day can count twice in a mixture.
pub proof fn no_day_is_shared(bottles: Bottles, earlier_id: Text, later: Date) {
  claim if bottles.row(earlier_id) is some(earlier)
      and earlier.sample.collected_on.year >= 1900
      and time.days_between(earlier.sample.collected_on.monday(), later.monday()) > 0 {
    if days_of(bottles, earlier.stream_id, later) returns days {
      time.days_between(earlier.sample.collected_on, days.first) > 0
    }
  }

  bottle = bottles.row(earlier_id) else return
  collected_on = bottle.sample.collected_on
  days_apart = time.days_between(collected_on.monday(), later.monday())
  if days_apart <= 0 or collected_on.year < 1900 { return }
  prove collected_on.day_number() > -30_000
  prove days_apart == 7 or days_apart >= 14
  prove time.days_between(collected_on.monday(), collected_on) < 7
  if days_apart == 7 {
    prove day_in_week_before(bottles, bottle.stream_id, later, earlier_id) == collected_on
  }
}

// It's none unless that bottle is the stream's, from the week before the day's.
spec fn day_in_week_before(bottles: Bottles, stream_id: Text, day: Date, id: Text) -> Date? {
  bottle = try bottles.row(id)
  is_previous = time.days_between(bottle.sample.collected_on.monday(), day.monday()) == 7
  if bottle.stream_id == stream_id and is_previous { bottle.sample.collected_on } else { none }
}

// The days of a month on which a stream's bottles were collected. It reads only that month's weeks.
pub fn days_in(db: State, stream_id: Text, month: YearMonth) -> List<Date> {
  weeks = db.bottles
    .all_by(it => it.week)
    .from((stream_id, month.first_day().monday()))
    .through((stream_id, month.last_day()))
  days = weeks.map(row => row.read(bottle => bottle.sample.collected_on))
  days.filter(day => day.year_month() == month)
}

// Twelve months of one stream. `bottles` also has those that are near the first and last month.
// `earlier` and `later` are what to pass as `until` to see more.
pub data Shelf {
  stream_id: Text,
  months: List<YearMonth> = [],
  bottles: List<ShelfBottle> = [],
  earlier: YearMonth? = none,
  later: YearMonth? = none,
}

// The defaults are the first stream, and its newest bottle's month. It's none if there are no
// streams yet.
export query year(_user: User, db: State, stream: Text?, until: YearMonth?) -> Shelf? {
  stream_id = stream else try db.streams.all().keys().first()
  _ = access.stream(db, stream_id)
  bottles = bottles_of(db, stream_id)
  stocked = bottles.map(bottle => bottle.collected_on.year_month())
  newest = stocked.last() else return Shelf { stream_id }
  last = until else newest
  first = last.plus_months(-11) else last
  shown = first.through(last)
  next = stocked.first_where(month => month > last)
  Shelf {
    stream_id,
    bottles: bottles.filter(
      bottle => shown.any(month => months.is_near(month, bottle.collected_on))
    ),
    months: shown,
    earlier: stocked.last_where(month => month < first),
    later: next.map(month => min(month.plus_months(11) else newest, newest)),
  }
}
