// How much a spill is now taken to have lost. That's in the last line of history about it.
import ../share/measures { Milliliters }
import ./state { State }

// `id` is the line that recorded it. `revision` is the last line about it, so a spill that's
// corrected and then corrected back isn't as it was seen.
pub data Spill { key id: Text, bottle_id: Text, lost_ml: Milliliters, revision: Text }

// It's none unless that line of the bottle's history is a spill.
pub fn find(db: State, bottle_id: Text, id: Text) -> Spill? {
  // The rules and the code both call this, so only these claims would notice a mistake in it.
  claim if result is some(spill) {
    spill.id == id
      and spill.bottle_id == bottle_id
      and amount_in(db, (bottle_id, spill.revision), id) == spill.lost_ml
  }

  claim every line_id: Text {
    if amount_in(db, (bottle_id, line_id), id) is not none {
      result is some(spill) and line_id <= spill.revision
    }
  }

  lines = db.history.all_with_key(it => it.spill, (bottle_id, id))
  ((_, revision), entry) = try lines.reversed().limit(1).to_list().first()
  match entry.event {
    :spilled(ml, _) => Spill { id, bottle_id, lost_ml: ml, revision }
    :spill_corrected(_, _, now_ml, _) => Spill { id, bottle_id, lost_ml: now_ml, revision }
    else => panic("the index has no other lines")
  }
}

// The amount that a line gives for a spill. It's none if the line isn't about that spill.
spec fn amount_in(db: State, key: (Text, Text), spill_id: Text) -> Int? {
  match db.history.row(key)?.event {
    some(:spilled(ml, _)) if key.1 == spill_id => ml
    some(:spill_corrected(id, _, now_ml, _)) if id == spill_id => now_ml
    else => none
  }
}
