// Reading the bottles that have been removed. All that's kept of one is its history.
import calls
import server/backend { User }
import ./account
import ./bottle_record { Line }
import ./mixtures { Signature }
import ./state { Entry, Sample, State }

// `sample` is as it last stood. An early removal didn't save the bottle's stream.
pub data RemovedBottle { key id: Text, stream_name: Text?, sample: Sample, removed: Signature }

pub data RemovedRecord { bottle: RemovedBottle, history: List<Line> }

// Gives the latest removal first.
export query list(_user: User, db: State) -> List<RemovedBottle> { all_removed(db) }

export query one(_user: User, db: State, id: Text) -> RemovedRecord {
  lines = db.history.all().under(id).reversed().limit(1).values()
  removal = lines.first_where(line => line.event.is_removal())
    else fail calls.not_found("There's no such removed bottle.")
  RemovedRecord {
    bottle: removed_bottle(db, id, removal),
    history: bottle_record.history_of(db, id),
  }
}

fn all_removed(db: State) -> List<RemovedBottle> {
  removals = db.history.all_by(it => it.removal).reversed()
  removals.map(row => removed_bottle(db, row.key().0, row.value()))
}

fn removed_bottle(db: State, id: Str, removal: Entry) -> RemovedBottle {
  RemovedBottle {
    id,
    stream_name: if removal.event is :removed_from(stream_id) {
      db.stream_name(stream_id)
    } else {
      none
    },
    sample: last_sample(db, id),
    removed: Signature { person: account.name_of(db, removal.user_id), at: removal.at },
  }
}

fn last_sample(db: State, id: Str) -> Sample {
  for row in db.history.all().under(id).reversed() {
    if row.value().event is :logged(sample) | :corrected(_, sample) { return sample }
  }

  panic("a history begins with its bottle's logging")
}
