// How much a spill is now taken to have lost. That's in the last line of history about it.
import ../share/measures { Milliliters }
import ./state { State }

// `id` is the line that recorded it. `revision` is the last line about it, so a spill that's
// corrected and then corrected back isn't as it was seen.
pub data Spill { key id: Text, bottle_id: Text, lost_ml: Milliliters, revision: Text }

// It's none unless that line of the bottle's history is a spill.
pub fn find(db: State, bottle_id: Text, id: Text) -> Spill? {
  lines = db.history.all_with_key(it => it.spill, (bottle_id, id))
  ((_, revision), entry) = try lines.reversed().limit(1).to_list().first()
  match entry.event {
    :spilled(ml, _) => Spill { id, bottle_id, lost_ml: ml, revision }
    :spill_corrected(_, _, now_ml, _) => Spill { id, bottle_id, lost_ml: now_ml, revision }
    else => panic("the index has no other lines")
  }
}
