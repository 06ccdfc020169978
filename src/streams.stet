// The streams that the lab samples.
import calls { Edit }
import server/backend { Tx, User }
import ../share/measures { Milliliters }
import ./access
import ./names
import ./state { State, Stream, StreamName }

pub data StreamDetails { name: StreamName, usual_reserve_ml: Milliliters }
pub data ListedStream { key id: Text, details: StreamDetails }

fn details_of(stream: Stream) -> StreamDetails {
  StreamDetails { name: stream.name, usual_reserve_ml: stream.usual_reserve_ml }
}

// Gives them in the order that they were added.
export query list(_user: User, db: State) -> List<ListedStream> {
  db.streams.all().map(row => ListedStream { id: row.key(), details: details_of(row.value()) })
}

export mutation add(edit db: State, edit tx: Tx, details: StreamDetails) -> Text {
  access.permit(tx, :manage_shelf)
  id = tx.new_id()
  save(edit db, id, details)
  id
}

export mutation update(
  edit db: State,
  edit tx: Tx,
  id: Text,
  change: Edit<StreamDetails>,
) -> StreamDetails {
  access.permit(tx, :manage_shelf)
  details = change.over(details_of(access.stream(db, id)))
  save(edit db, id, details)
  details
}

fn save(edit db: State, id: Str, details: StreamDetails) {
  key = names.key(details.name)
  for row in db.streams.all() {
    if row.key() != id and names.key(row.value().name) == key {
      fail calls.invalid("There's already a stream with that name.", field: "name")
    }
  }

  db.streams.put(id, Stream { name: details.name, usual_reserve_ml: details.usual_reserve_ml })
}
