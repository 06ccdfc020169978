// Reading one bottle, and all that has happened to it.
import server/backend { User }
import ../share/periods { DayRange }
import ../share/shelved { ShelfBottle }
import ./access
import ./account
import ./shelf
import ./spills { Spill }
import ./state { Event, Sample, State }

// If the line records a spill, `spill` is how that stands now. If it records a move,
// `stream_names` has the present names of the stream that it left and the one that it went to.
pub data Line {
  key id: Text,
  at: Moment,
  person: Text,
  event: Event,
  remaining_ml: Int,
  spill: Spill?,
  stream_names: (Text, Text)?,
}

// A bottle as someone saw it. Each change adds a line to its history, so one that's changed and
// then changed back isn't as it was seen.
pub data Revision { key id: Text, line_count: Int }

pub fn revision_of(db: State, id: Text) -> Revision {
  Revision { id, line_count: db.history.count_under(id) }
}

pub data BottleRecord {
  stream_id: Text,
  stream_name: Text,
  shelved: ShelfBottle,
  revision: Revision,
  sample: Sample,
  days: DayRange,  // that its flow is for
  is_untouched: Bool,
  may_remove: Bool,
  history: List<Line>,  // newest first
}

export query one(user: User, db: State, id: Text) -> BottleRecord {
  bottle = access.bottle(db, id)
  BottleRecord {
    stream_id: bottle.stream_id,
    stream_name: db.stream_name(bottle.stream_id),
    shelved: shelf.shelved(id, bottle),
    revision: revision_of(db, id),
    sample: bottle.sample,
    days: shelf.days_of(db.bottles, bottle.stream_id, bottle.sample.collected_on),
    is_untouched: bottle.is_untouched(),
    may_remove: access.may_move_or_remove(db, user.role, bottle),
    history: history_of(db, id),
  }
}

pub fn history_of(db: State, bottle_id: Str) -> List<Line> {
  db.history.all().under(bottle_id).reversed().map(row => {
    entry = row.value()
    person = account.name_of(db, entry.user_id)
    Line {
      id: row.key().1,
      at: entry.at,
      person,
      event: entry.event,
      remaining_ml: entry.remaining_ml,
      spill: spills.find(db, bottle_id, row.key().1),
      stream_names: if entry.event is :moved(from, to, _) {
        (db.stream_name(from), db.stream_name(to))
      } else {
        none
      },
    }
  })
}
