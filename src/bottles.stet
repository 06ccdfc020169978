// Logging a bottle, and everything but a pouring that can happen to it afterward.
import calls { Edit, Seen }
import time
import server/backend { Tx }
import ../share/measures { Milliliters, Reason, Volume }
import ../share/months
import ../share/shelved { ShelfBottle }
import ./access
import ./bottle_record { Revision }
import ./roles { Role }
import ./shelf
import ./spills { Spill }
import ./state { Bottle, State }

pub type Sample = state.Sample

// Returns the new bottle's id.
export mutation log(edit db: State, edit tx: Tx, stream_id: Text, sample: Sample) -> Text {
  claim if succeeds {
    db.bottles.differs_only_at((old db).bottles, result)
      and db.bottles.row(result) is some(saved)
      and saved.stream_id == stream_id
      and saved.sample == sample
      and db.streams.row(stream_id)?.usual_reserve_ml == saved.reserve_ml
  }

  access.permit(tx, :log_bottles)
  stream = access.stream(db, stream_id)
  id = tx.new_id()
  check_date(db, tx.now, stream_id, id, sample.collected_on)
  db.add_bottle(edit tx, id, Bottle { stream_id, sample, reserve_ml: stream.usual_reserve_ml })
  id
}

export mutation correct(edit db: State, edit tx: Tx, id: Text, change: Edit<Sample>) -> Sample {
  access.permit(tx, :log_bottles)
  bottle = access.bottle(db, id)
  (was, now) = (bottle.sample, change.over(bottle.sample))
  if now == was { return now }
  if not bottle.is_untouched()
      and (now.collected_on != was.collected_on or now.volume_ml != was.volume_ml) {
    fail calls.invalid(
      "Water has left this bottle, so only its flow and its note can be corrected."
    )
  }

  check_date(db, tx.now, bottle.stream_id, id, now.collected_on)
  db.put_bottle(edit tx, id, Bottle { ..bottle, sample: now }, :corrected(was, now))
  now
}

// For a bottle that was logged under the wrong stream.
export mutation move(edit db: State, edit tx: Tx, seen: Seen<Revision>, stream_id: Text) {
  spec found = (old db).bottles.row(seen.value.id)
  claim succeeds
    == (old tx.role >= Role.field_staff.rank()
      and found is some(was)
      and was.remaining_ml() == was.sample.volume_ml
      and (old db).streams.row(was.stream_id) is some(home)
      and (was.reserve_ml <= home.usual_reserve_ml or old tx.role >= Role.manager.rank())
      and (old db).history.count_in(:under(seen.value.id)) == seen.value.line_count
      and (old db).streams.row(stream_id) is not none
      and stream_id != was.stream_id
      and has_free_week(old db, stream_id, was.sample.collected_on))
  claim if succeeds {
    db.bottles.differs_only_at((old db).bottles, seen.value.id)
      and found is some(was)
      and db.streams.row(stream_id) is some(chosen)
      and db.bottles.row(seen.value.id)
        == Bottle { ..was, stream_id, reserve_ml: chosen.usual_reserve_ml }
      and every any_id: Text {
        db.history.count_in(:under(any_id)) - (old db).history.count_in(:under(any_id))
          == if any_id == seen.value.id { 1 } else { 0 }
      }
  } else {
    identical(db, old db)
  }

  claim identical(db, State { ..old db, bottles: db.bottles, history: db.history })

  id = seen.value.id
  bottle = access.bottle_for(db, tx, id, :move)
  seen.check_unchanged(
    bottle_record.revision_of(db, id),
    message: "This bottle has been moved or changed since you saw it. Look again before you move it.",
  )
  stream = access.stream(db, stream_id)
  if stream_id == bottle.stream_id { fail calls.invalid("It's already in {stream.name}.") }

  if week_taken(db, stream_id, id, bottle.sample.collected_on) is some(reason) {
    fail calls.invalid("{stream.name} {reason}")
  }

  moved = Bottle { ..bottle, stream_id, reserve_ml: stream.usual_reserve_ml }
  db.put_bottle(edit tx, id, moved, :moved(bottle.stream_id, stream_id, moved.reserve_ml))
}

spec fn has_free_week(db: State, stream_id: Text, day: time.Date) -> Bool {
  every id: Text {
    if db.bottles.row(id) is some(other) and other.stream_id == stream_id {
      other.sample.collected_on.monday() != day.monday()
    }
  }
}

// For a bottle that was logged by mistake.
export mutation remove(edit db: State, edit tx: Tx, seen: Seen<ShelfBottle>) {
  id = seen.value.id
  bottle = access.bottle_for(db, tx, id, :removal)
  seen.check_unchanged(shelf.shelved(id, bottle))
  db.remove_bottle(edit tx, id, bottle)
}

export mutation set_reserve(
  edit db: State,
  edit tx: Tx,
  id: Text,
  change: Edit<Milliliters>,
) -> Milliliters {
  access.permit(tx, :manage_shelf)
  bottle = access.bottle(db, id)
  reserve_ml = change.over(bottle.reserve_ml)
  if reserve_ml != bottle.reserve_ml {
    db.put_bottle(edit tx, id, Bottle { ..bottle, reserve_ml }, :reserve_set(reserve_ml))
  }

  reserve_ml
}

// The water is already gone, so the reserve doesn't stop this. `seen` keeps two managers from both
// recording one spill.
export mutation record_spill(
  edit db: State,
  edit tx: Tx,
  seen: Seen<ShelfBottle>,
  lost_ml: Volume,
  reason: Reason,
) {
  claim if succeeds {
    db.bottles.differs_only_at((old db).bottles, seen.value.id)
      and (old db).bottles.row(seen.value.id) is some(was)
      and db.bottles.row(seen.value.id)?.spilled_ml == was.spilled_ml + lost_ml
  }

  access.permit(tx, :manage_shelf)
  id = seen.value.id
  bottle = access.bottle(db, id)
  seen.check_unchanged(shelf.shelved(id, bottle))
  if lost_ml > bottle.remaining_ml() {
    fail calls.invalid("It has only {bottle.remaining_ml().with_commas()} mL.", field: "lost_ml")
  }

  spilled = Bottle { ..bottle, spilled_ml: bottle.spilled_ml + lost_ml }
  db.put_bottle(edit tx, id, spilled, :spilled(lost_ml, reason))
}

// `lost_ml` is what was really lost. The reserve doesn't stop this either.
export mutation correct_spill(
  edit db: State,
  edit tx: Tx,
  seen: Seen<Spill>,
  lost_ml: Milliliters,
  reason: Reason,
) {
  spec found = (old db).bottles.row(seen.value.bottle_id)
  claim succeeds
    == (old tx.role >= Role.manager.rank()
      and found is some(was)
      and spills.find(old db, seen.value.bottle_id, seen.value.id) == seen.value
      and lost_ml != seen.value.lost_ml
      and was.remaining_ml() + seen.value.lost_ml - lost_ml >= 0)
  claim if succeeds {
    db.bottles.differs_only_at((old db).bottles, seen.value.bottle_id)
      and found is some(was)
      and db.bottles.row(seen.value.bottle_id) is some(now)
      and now.remaining_ml() == was.remaining_ml() + seen.value.lost_ml - lost_ml
      and now.remaining_ml() <= was.sample.volume_ml - was.poured_ml
  }

  access.permit(tx, :manage_shelf)
  id = seen.value.bottle_id
  bottle = access.bottle(db, id)
  spill = access.spill(db, id, seen.value.id)
  seen.check_unchanged(spill)
  if lost_ml == spill.lost_ml {
    fail calls.invalid("It's already recorded as {lost_ml.with_commas()} mL.", field: "lost_ml")
  }

  most_ml = spill.lost_ml + bottle.remaining_ml()
  if lost_ml > most_ml {
    message = "It can be at most {most_ml.with_commas()} mL, which would leave the bottle empty."
    fail calls.invalid(message, field: "lost_ml")
  }

  corrected = Bottle { ..bottle, spilled_ml: bottle.spilled_ml - spill.lost_ml + lost_ml }
  db.put_bottle(edit tx, id, corrected, :spill_corrected(spill.id, spill.lost_ml, lost_ml, reason))
}

// The server doesn't know the forest's time zone, so it allows the date in the earliest of them.
const earliest_zone = 14h

fn check_date(db: State, now: Moment, stream_id: Str, bottle_id: Str, day: time.Date) {
  if day > time.date(now + earliest_zone) {
    fail calls.invalid("That day hasn't come yet.", field: "collected_on")
  }

  if day.year < 1900 { fail calls.invalid("Check the year.", field: "collected_on") }

  if week_taken(db, stream_id, bottle_id, day) is some(reason) {
    fail calls.invalid("This stream {reason}", field: "collected_on")
  }
}

// If another of the stream's bottles has that day's week, this returns the end of a sentence about
// the stream that says so.
fn week_taken(db: State, stream_id: Str, bottle_id: Str, day: time.Date) -> Text? {
  (other_id, other) = try db.bottles.find(it => it.week, (stream_id, day.monday()))
  if other_id == bottle_id { return none }
  "already has a bottle for that week, collected on {months.written(other.sample.collected_on)}."
}
