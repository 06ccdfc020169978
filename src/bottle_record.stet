// Reading one bottle, and all that has happened to it.
import server/backend { User }
import ../share/periods { DayRange }
import ../share/shelved { ShelfBottle }
import ./access
import ./account
import ./shelf
import ./spills { Spill }
import ./state { Event, Sample, State }

// If the line records a spill, `spill` is how that stands now.
pub data Line {
  key id: Text,
  at: Moment,
  person: Text,
  event: Event,
  remaining_ml: Int,
  spill: Spill?,
}

pub data BottleRecord {
  stream_id: Text,
  stream_name: Text,
  shelved: ShelfBottle,
  sample: Sample,
  days: DayRange,  // that its flow is for
  is_untouched: Bool,
  may_remove: Bool,
  history: List<Line>,  // newest first
}

export query one(user: User, db: State, id: Text) -> BottleRecord {
  bottle = access.bottle(db, id)
  BottleRecord {
    stream_id: bottle.stream_id,
    stream_name: db.stream_name(bottle.stream_id),
    shelved: shelf.shelved(id, bottle),
    sample: bottle.sample,
    days: shelf.days_of(db.bottles, bottle.stream_id, bottle.sample.collected_on),
    is_untouched: bottle.is_untouched(),
    may_remove: access.may_remove(db, user.role, bottle),
    history: history_of(db, id),
  }
}

pub fn history_of(db: State, bottle_id: Str) -> List<Line> {
  db.history.all().under(bottle_id).reversed().map(row => {
    entry = row.value()
    person = account.name_of(db, entry.user_id)
    Line {
      id: row.key().1,
      at: entry.at,
      person,
      event: entry.event,
      remaining_ml: entry.remaining_ml,
      spill: spills.find(db, bottle_id, row.key().1),
    }
  })
}
