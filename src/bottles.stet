// Logging a bottle.
import calls
import time
import server/backend { Tx }
import ../share/months
import ./access
import ./state { Bottle, State }

pub type Sample = state.Sample

// Returns the new bottle's id.
export mutation log(edit db: State, edit tx: Tx, stream_id: Text, sample: Sample) -> Text {
  access.permit(tx, :log_bottles)
  stream = access.stream(db, stream_id)
  id = tx.new_id()
  check_date(db, tx.now, stream_id, id, sample.collected_on)
  db.bottles.insert(id, Bottle { stream_id, sample, reserve_ml: stream.usual_reserve_ml })
  id
}

// The server doesn't know the forest's time zone, so it allows the date in the earliest of them.
const earliest_zone = 14h

fn check_date(db: State, now: Moment, stream_id: Str, bottle_id: Str, day: time.Date) {
  if day > time.date(now + earliest_zone) {
    fail calls.invalid("That day hasn't come yet.", field: "collected_on")
  }

  if day.year < 1900 { fail calls.invalid("Check the year.", field: "collected_on") }

  (other_id, other) = db.bottles.find(it => it.week, (stream_id, day.monday())) else return
  if other_id != bottle_id {
    other_day = months.written(other.sample.collected_on)
    message = "This stream already has a bottle for that week, collected on {other_day}."
    fail calls.invalid(message, field: "collected_on")
  }
}
