// These tests break each rule in `State.rules` on purpose. The mutations never do, so nothing else
// would notice if a rule were weakened or removed.

const brook = Stream { name: "Bear Brook", usual_reserve_ml: 100 }

fn bottle_of(day: time.Day) -> Bottle {
  collected_on = time.Date { year: 2027, month: 2, day }
  sample = Sample { collected_on, volume_ml: 500, flow: 10.0, note: "" }
  Bottle { stream_id: "brook", sample, reserve_ml: 100 }
}

fn sample_state() -> State {
  var sample = State {}
  sample.streams.insert("brook", brook)
  sample.bottles.insert("first", bottle_of(1))
  sample.bottles.insert("second", bottle_of(8))
  sample
}

// Returns the name of the rule that stops Ann from making this edit, or "" if none does.
fn broken_rule(role: Role, make_edit: fn(edit State)) -> Text {
  before = sample_state()
  var after = copy before, tx = saved_state.fake_tx("ann", Moment.epoch(), role.rank())
  make_edit(edit after)
  saved_state.run_rules(before, after, edit tx)
  if tx.broken_rule is some(broken) { "{broken.text()}" } else { "" }
}

test "only a manager can set someone else's name" {
  expect broken_rule(:researcher, db => db.names.put("ann", "Ann")) == ""
  expect broken_rule(:manager, db => db.names.put("bo", "Bo")) == ""
  expect broken_rule(:field_staff, db => db.names.put("bo", "Bo")).contains("someone else's name")
}

test "only a manager adds or edits a stream, and nobody removes one" {
  (id, creek) = (each("brook", "creek"), Stream { name: "Creek", usual_reserve_ml: 0 })
  expect broken_rule(:manager, db => db.streams.put(id, creek)) == ""
  expect broken_rule(:field_staff, db => db.streams.put(id, creek)).contains("edits a stream")
  expect broken_rule(:manager, db => db.streams.remove("brook")).contains("nobody removes one")
}

test "only field staff and managers log, correct or remove a bottle" {
  id = each("first", "third")
  expect broken_rule(:field_staff, db => db.bottles.put(id, bottle_of(15))) == ""
  expect broken_rule(:researcher, db => db.bottles.put(id, bottle_of(15))).contains("field staff")
  expect broken_rule(:researcher, db => db.bottles.remove("first")).contains("field staff")
}
