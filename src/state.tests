// These tests break each rule in `State.rules` on purpose. The mutations never do, so nothing else
// would notice if a rule were weakened or removed.

import ../share/periods { DayRange, Portion }
import ../share/recipes { Pour }

const brook = Stream { name: "Bear Brook", usual_reserve_ml: 100 }

fn bottle_of(day: time.Day) -> Bottle {
  collected_on = time.Date { year: 2027, month: 2, day }
  sample = Sample { collected_on, volume_ml: 500, flow: 10.0, note: "" }
  Bottle { stream_id: "brook", sample, reserve_ml: 100 }
}

fn entry_by(user_id: Str) -> Entry {
  Entry { at: Moment.epoch(), user_id, event: :removed, remaining_ml: 0 }
}

fn by(user_id: Str) -> Stamp { Stamp { user_id, at: Moment.epoch() } }

// A mixture of equal parts of the two bottles.
fn mixture_for(user_id: Str, each_ml: Milliliters = 200) -> Mixture {
  pours = [("first", bottle_of(1)), ("second", bottle_of(8))].map(((bottle_id, bottle)) => {
    Pour { bottle_id, collected_on: bottle.sample.collected_on, flow: 10.0, ml: each_ml }
  })

  Mixture {
    stream_id: "brook",
    span: :month(time.YearMonth { year: 2027, month: 2 }),
    purpose: "Nitrate",
    recipe: Recipe { total_ml: 2 * each_ml, pours },
    requested: by(user_id),
  }
}

// Saves or removes a bottle as Ann, with none of a mutation's checks. The rule that reads the event
// comes last, so a change that should break another rule can leave it out.
fn force(edit db: State, id: Str, bottle: Bottle?, event: Event = :removed_from("brook")) {
  remaining_ml = bottle?.remaining_ml() else 0
  db.history.put((id, "1"), Entry { ..entry_by("ann"), event, remaining_ml })
  if bottle is some(saved) { db.bottles.put(id, saved) } else { db.bottles.remove(id) }
}

// The first bottle is untouched, and 50 mL of the second has been spilled. No mixture uses the
// last.
fn sample_state() -> State {
  var sample = State {}
  sample.streams.insert("brook", brook)
  sample.bottles.insert("first", bottle_of(1))
  sample.bottles.insert("second", Bottle { ..bottle_of(8), spilled_ml: 50 })
  sample.bottles.insert("last", bottle_of(22))
  sample.history.insert(("first", "0"), entry_by("bo"))
  sample.mixtures.insert("small", mixture_for("bo"))
  sample.mixtures.insert("large", mixture_for("bo", each_ml: 351))
  sample.mixtures.insert("old", Mixture {
    ..mixture_for("ann"),
    status: :canceled(by("ann"), "Oops"),
  })

  sample
}

// Returns the name of the rule that stops Ann from making this edit, or "" if none does.
fn broken_rule(role: Role, make_edit: fn(edit State)) -> Text {
  broken_from(sample_state(), role, make_edit)
}

fn broken_from(before: State, role: Role, make_edit: fn(edit State)) -> Text {
  var after = copy before, tx = saved_state.fake_tx("ann", Moment.epoch(), role.rank())
  make_edit(edit after)
  saved_state.run_rules(before, after, edit tx)
  if tx.broken_rule is some(broken) { "{broken.text()}" } else { "" }
}

test "only a manager can set someone else's name" {
  expect broken_rule(:researcher, db => db.names.put("ann", "Ann")) == ""
  expect broken_rule(:manager, db => db.names.put("bo", "Bo")) == ""
  expect broken_rule(:field_staff, db => db.names.put("bo", "Bo")).contains("someone else's name")
}

test "no person or stream gets another's name" {
  var before = sample_state()
  for id in ["bo", "cy"] { before.names.put(id, "Sam") }
  expect broken_from(before, :manager, db => db.names.put("ann", " sam")).contains("another's name")
  expect broken_from(before, :manager, db => db.streams.put("creek", brook))
    .contains("another's name")
  expect broken_from(before, :manager, db => db.names.put(each("ann", "bo"), "Sam B.")) == ""
}

test "a person's new name is plain, though an old one or a stream's needn't be" {
  var before = sample_state()
  before.names.put("bo", "Bo 🌲")
  expect broken_from(before, :manager, db => db.names.put(each("ann", "bo"), "Sam\u{2800}"))
    .contains("is plain")
  expect broken_from(before, :manager, db => db.names.put("bo", each("Bo", "Bo 🌲"))) == ""
  expect broken_from(before, :researcher, db => db.names.put("ann", "Ann")) == ""
  creek = Stream { name: "Creek → weir", usual_reserve_ml: 0 }
  expect broken_from(before, :manager, db => db.streams.put("creek", creek)) == ""
}

test "only a manager adds or edits a stream, and nobody removes one" {
  (id, creek) = (each("brook", "creek"), Stream { name: "Creek", usual_reserve_ml: 0 })
  expect broken_rule(:manager, db => db.streams.put(id, creek)) == ""
  expect broken_rule(:field_staff, db => db.streams.put(id, creek)).contains("edits a stream")
  expect broken_rule(:manager, db => db.streams.remove("brook")).contains("nobody removes one")
}

test "only field staff and managers log, correct or remove a bottle" {
  (was, now) = (bottle_of(1).sample, bottle_of(15).sample)
  (id, event) = each(("first", Event.corrected(was, now)), ("third", Event.logged(now)))
  expect broken_rule(:field_staff, db => force(edit db, id, bottle_of(15), event: event)) == ""
  expect broken_rule(:researcher, db => force(edit db, id, bottle_of(15))).contains("field staff")
  expect broken_rule(:researcher, db => force(edit db, "first", none)).contains("field staff")
}

test "only a manager changes a reserve, or takes water from a bottle" {
  id = each("first", "third")
  changed =
    each(Bottle { ..bottle_of(15), reserve_ml: 0 }, Bottle { ..bottle_of(15), spilled_ml: 1 })
  expect broken_rule(:field_staff, db => force(edit db, id, changed)).contains("changes a reserve")

  (fair, event) = each(
    (Bottle { ..bottle_of(1), reserve_ml: 0 }, Event.reserve_set(0)),
    (Bottle { ..bottle_of(1), spilled_ml: 1 }, Event.spilled(1, "Oops")),
  )
  expect broken_rule(:manager, db => force(edit db, "first", fair, event: event)) == ""
  expect broken_rule(:field_staff, db => force(edit db, "first", fair, event: event))
    .contains("changes a reserve")
}

test "only a manager removes a bottle that keeps more than the usual reserve" {
  var before = sample_state()
  before.bottles.put("first", Bottle { ..bottle_of(1), reserve_ml: 101 })
  expect broken_from(before, :field_staff, db => force(edit db, "first", none))
    .contains("changes a reserve")
  expect broken_from(before, :manager, db => force(edit db, "first", none)) == ""
  expect broken_from(before, :field_staff, db => force(edit db, "last", none)) == ""
}

// Moves a bottle to a creek, whose usual reserve is 150 mL.
fn broken_by_move(role: Role, was: Bottle, now: Bottle, event: Event? = none) -> Text {
  var before = sample_state()
  before.streams.insert("creek", Stream { name: "Creek", usual_reserve_ml: 150 })
  before.bottles.put("first", was)
  line = event else :moved("brook", "creek", now.reserve_ml)
  broken_from(before, role, db => force(edit db, "first", now, event: line))
}

const moved = Bottle { ..bottle_of(1), stream_id: "creek", reserve_ml: 150 }

test "only field staff and managers move a bottle, and never one that water has left" {
  expect broken_by_move(each(:field_staff, :manager), bottle_of(1), moved) == ""
  expect broken_by_move(:researcher, bottle_of(1), moved).contains("field staff")
  (poured_ml, spilled_ml) = each((1, 0), (0, 1))
  used = Bottle { ..bottle_of(1), poured_ml, spilled_ml }
  expect broken_by_move(:manager, used, Bottle { ..moved, poured_ml, spilled_ml })
    .contains("keeps its stream")
}

test "field staff can't choose a reserve by a move, or get rid of a raised one" {
  expect broken_by_move(:field_staff, bottle_of(1), Bottle { ..moved, reserve_ml: each(100, 151) })
    .contains("changes a reserve")
  raised = Bottle { ..bottle_of(1), reserve_ml: 101 }
  expect broken_by_move(:field_staff, raised, moved).contains("changes a reserve")
  expect broken_by_move(:manager, raised, moved) == ""
}

test "a move leaves a bottle's water, date and flow as they were" {
  more = each(
    Bottle { ..moved, spilled_ml: 1 },
    Bottle { ..moved, sample: bottle_of(2).sample },
    Bottle { ..moved, sample: Sample { ..moved.sample, volume_ml: 499 } },
    Bottle { ..moved, sample: Sample { ..moved.sample, flow: 10.1 } },
  )
  expect broken_by_move(:manager, bottle_of(1), more).contains("just what happened")
}

test "a move's line has the streams and the reserve that were really saved" {
  change: (Bottle, Event) = each(
    (moved, :moved("run", "creek", 150)),
    (moved, :moved("brook", "run", 150)),
    (moved, :moved("brook", "creek", 100)),
    (moved, :reserve_set(150)),
    (Bottle { ..moved, stream_id: "brook" }, :moved("brook", "brook", 150)),
  )
  expect broken_by_move(:manager, bottle_of(1), change.0, event: change.1)
    .contains("just what happened")
}

test "a bottle that isn't full stays, with its date and volume" {
  used = Bottle { ..bottle_of(8), spilled_ml: 50 }
  new_flow = Bottle { ..used, sample: Sample { ..used.sample, flow: 99.0 } }
  event = Event.corrected(used.sample, new_flow.sample)
  expect broken_rule(:field_staff, db => force(edit db, "second", new_flow, event: event)) == ""
  changed: Bottle? = each(
    none,
    some(Bottle { ..bottle_of(9), spilled_ml: 50 }),
    some(Bottle { ..used, sample: Sample { ..used.sample, volume_ml: 900 } }),
  )
  expect broken_rule(:manager, db => force(edit db, "second", changed)).contains("stays gone")
}

test "spilled water doesn't come back without a correction" {
  expect broken_rule(:manager, db => force(edit db, "second", bottle_of(8)))
    .contains("just what happened")
}

// The second bottle gave 200 mL to a mixture. It spilled 40 mL, which was corrected to 20, and then
// 30 mL. The first bottle spilled 25 mL.
fn state_with_spills() -> State {
  var before = sample_state()
  before.bottles.put("first", Bottle { ..bottle_of(1), spilled_ml: 25 })
  before.bottles.put("second", Bottle { ..bottle_of(8), poured_ml: 200, spilled_ml: 50 })
  lines: List<((Text, Text), Event)> = [
    (("first", "0e"), :spilled(25, "Oops")),
    (("second", "0a"), :poured(200, "small")),
    (("second", "0b"), :spilled(40, "Oops")),
    (("second", "0c"), :spill_corrected("0b", 40, 20, "Mistyped")),
    (("second", "0d"), :spilled(30, "Oops")),
  ]
  for (key, event) in lines {
    before.history.insert(key, Entry { ..entry_by("bo"), event })
  }

  before
}

// Corrects one of the second bottle's lines to 10 mL, and leaves the bottle with these totals.
fn broken_by_correction(
  role: Role,
  spill_id: Str,
  was_ml: Milliliters,
  spilled_ml: Milliliters,
  poured_ml: Milliliters = 200,
) -> Text {
  bottle = Bottle { ..bottle_of(8), poured_ml, spilled_ml }
  event = Event.spill_corrected(spill_id, was_ml, 10, "Mistyped")
  broken_from(state_with_spills(), role, db => force(edit db, "second", bottle, event: event))
}

test "only a manager corrects a spill, and that never gives back poured water" {
  expect broken_by_correction(:manager, "0b", 20, 40) == ""
  expect broken_by_correction(:manager, "0d", 30, 30) == ""
  expect broken_by_correction(:field_staff, "0b", 20, 40).contains("corrects a spill")
  expect broken_by_correction(:manager, "0b", 20, 50, poured_ml: 190).contains("stays gone")
}

test "a correction starts from the last amount of one of its bottle's spills, and moves just the difference" {
  (spill_id, was_ml, spilled_ml) = each(
    ("0b", 40, 20),  // an amount that has been replaced
    ("0b", 20, 39),
    ("0a", 20, 40),  // a pour
    ("0c", 20, 40),  // a correction
    ("0e", 25, 35),  // another bottle's spill
    ("nonsense", 20, 40),
  )
  expect broken_by_correction(:manager, spill_id, was_ml, spilled_ml).contains("just what happened")
}

test "every change to a bottle is in its history, which is never rewritten" {
  expect broken_rule(:manager, db => db.bottles.put("first", bottle_of(2))).contains("history")
  expect broken_rule(:manager, db => db.history.remove(("first", "0"))).contains("history")
  expect broken_rule(:manager, db => db.history.put(("first", "0"), entry_by("ann")))
    .contains("history")
  expect broken_rule(:manager, db => db.history.put(("first", "1"), entry_by("bo")))
    .contains("history")
}

// The first bottle, once 20 of its 500 mL have been spilled.
const spilled = Bottle { ..bottle_of(1), spilled_ml: 20 }
const spill_line = Entry { ..entry_by("ann"), event: :spilled(20, "Oops"), remaining_ml: 480 }

test "a change isn't written in the history twice" {
  broken = broken_rule(:manager, db => {
    db.bottles.put("first", spilled)
    for line in ["1", "2"] { db.history.put(("first", line), spill_line) }
  })

  expect broken.contains("adds one line")
}

fn broken_by_line(bottle: Bottle, line: Entry) -> Text {
  broken_rule(:manager, db => {
    db.bottles.put("first", bottle)
    db.history.put(("first", "1"), line)
  })
}

test "a line of history has the right person, time, event and volume left" {
  expect broken_by_line(spilled, spill_line) == ""
  wrong = each(
    Entry { ..spill_line, user_id: "bo" },
    Entry { ..spill_line, at: Moment.epoch() + 1s },
    Entry { ..spill_line, remaining_ml: 500 },
    Entry { ..spill_line, event: :spilled(19, "Oops") },
    Entry { ..spill_line, event: :poured(20, "small") },
    Entry { ..spill_line, event: :reserve_set(100) },
    Entry { ..spill_line, event: :corrected(spilled.sample, spilled.sample) },
    Entry { ..spill_line, event: :logged(spilled.sample) },
    Entry { ..spill_line, event: :removed },
    Entry { ..spill_line, event: :removed_from("brook") },
  )
  expect broken_by_line(spilled, wrong).contains("just what happened")
}

test "a line of history leaves out nothing that changed" {
  more = each(
    Bottle { ..spilled, reserve_ml: 0 },
    Bottle { ..spilled, stream_id: "creek" },
    Bottle { ..spilled, sample: Sample { ..spilled.sample, note: "Cloudy" } },
  )
  expect broken_by_line(more, spill_line).contains("just what happened")
}

test "the history has the samples, the reserve and the removal that were really saved" {
  (was, now, other) = (bottle_of(1).sample, bottle_of(2).sample, bottle_of(3).sample)
  change: (Text, Bottle?, Event) = each(
    ("first", bottle_of(2), :corrected(other, now)),
    ("first", bottle_of(2), :corrected(was, other)),
    ("first", Bottle { ..bottle_of(1), reserve_ml: 5 }, :reserve_set(6)),
    ("first", bottle_of(1), :reserve_set(100)),
    ("first", none, :spilled(500, "Oops")),
    ("third", bottle_of(15), :logged(other)),
    ("third", Bottle { ..bottle_of(15), spilled_ml: 1 }, :logged(bottle_of(15).sample)),
    ("third", none, :removed_from("brook")),
    ("first", none, :removed_from("creek")),
    ("first", none, :removed),
  )
  (id, bottle, event) = change
  expect broken_rule(:manager, db => force(edit db, id, bottle, event: event))
    .contains("just what happened")
  expect broken_rule(:manager, db => force(edit db, "first", none, event: :removed_from("brook")))
    == ""
}

test "a pour in a bottle's history names the mixture that it went into" {
  event = Event.poured(200, each("large", "old", "nonsense"))
  broken = broken_rule(:manager, db => {
    force_pour(edit db, "small", 200, 200)
    _ = db.history.update(("first", "1"), entry => { entry.event = event })
  })

  expect broken.contains("just what happened")
}

test "only researchers and managers request a mixture, and in their own name" {
  (own, other) = (mixture_for("ann"), mixture_for("bo"))
  expect broken_rule(each(:researcher, :manager), db => db.mixtures.put("new", own)) == ""
  expect broken_rule(:field_staff, db => db.mixtures.put("new", own)).contains("request a mixture")
  expect broken_rule(:manager, db => db.mixtures.put("new", other)).contains("their own name")
}

test "a mixture's pours come from its stream's bottles, and their flows" {
  elsewhere = Mixture { ..mixture_for("ann"), stream_id: "creek" }
  expect broken_rule(:manager, db => db.mixtures.put("new", elsewhere)).contains("stream's bottles")
  wetter = Bottle { ..bottle_of(1), sample: Sample { ..bottle_of(1).sample, flow: 99.0 } }
  broken = broken_rule(:manager, db => {
    force(edit db, "first", each(none, some(wetter)))
    db.mixtures.put("new", mixture_for("ann"))
  })

  expect broken.contains("stream's bottles")
}

test "new pours have their bottles' dates, are for a month near those, and keep the reserves" {
  expect broken_rule(:manager, db => db.mixtures.put("new", mixture_for("ann", each_ml: 350))) == ""
  wrong = each(mixture_for("ann", each_ml: 351), Mixture {
    ..mixture_for("ann"),
    span: :month(time.YearMonth { year: 2027, month: 1 }),
  })

  expect broken_rule(:manager, db => db.mixtures.put("new", wrong)).contains("stream's bottles")
  broken = broken_rule(:manager, db => {
    force(edit db, "first", bottle_of(2))
    db.mixtures.put("new", mixture_for("ann"))
  })

  expect broken.contains("stream's bottles")
}

fn february(first: time.Day, last: time.Day) -> DayRange {
  DayRange {
    first: bottle_of(first).sample.collected_on,
    last: bottle_of(last).sample.collected_on,
  }
}

// Ann's request for February 1 to 2, which has one of each bottle's seven days.
fn dated_mixture() -> Mixture {
  whole = mixture_for("ann")
  pours = whole.recipe.pours.map(pour => {
    days = periods.days_of(pour.collected_on, none)
    Pour { ..pour, portion: Portion { days, days_counted: 1, counted_flow: 1.4 } }
  })

  Mixture { ..whole, span: :dates(february(1, 2)), recipe: Recipe { ..whole.recipe, pours } }
}

test "new pours for exact dates count just their bottles' days inside those, and a month's count whole" {
  (whole, dated) = (mixture_for("ann"), dated_mixture())
  expect broken_rule(:manager, db => db.mixtures.put("new", dated)) == ""
  second = dated.recipe.pours[1]
  with_second = [
    Portion { days: february(1, 8), days_counted: 1, counted_flow: 1.4 },
    Portion { days: february(2, 8), days_counted: 2, counted_flow: 1.4 },
    Portion { days: february(2, 8), days_counted: 1, counted_flow: 1.5 },
  ].map(portion => Recipe { total_ml: 200, pours: [Pour { ..second, portion }] })
  wrong = each(
    Mixture { ..dated, span: whole.span },
    Mixture { ..whole, span: dated.span },
    Mixture { ..whole, span: :dates(february(20, 21)) },
    Mixture { ..dated, span: :dates(february(1, 1)) },
    Mixture { ..dated, span: :dates(february(1, 3)) },
    Mixture { ..dated, recipe: with_second[0] },
    Mixture { ..dated, recipe: with_second[1] },
    Mixture { ..dated, recipe: with_second[2] },
  )
  expect broken_rule(:manager, db => db.mixtures.put("new", wrong)).contains("stream's bottles")
}

test "a request stays on the record, with its requester, purpose, month or dates, and bottles" {
  own = mixture_for("ann")
  var before = sample_state()
  before.mixtures.insert("own", own)
  smaller = mixture_for("ann", each_ml: 5)
  expect broken_from(before, :researcher, db => db.mixtures.put("own", smaller)) == ""

  last = Pour {
    bottle_id: "last",
    collected_on: bottle_of(22).sample.collected_on,
    flow: 10.0,
    ml: 200,
  }

  changed = each(
    Mixture { ..own, purpose: "Sulfate" },
    dated_mixture(),
    Mixture { ..own, requested: Stamp { user_id: "ann", at: Moment.epoch() + 1s } },
    Mixture { ..own, recipe: Recipe { total_ml: 200, pours: [own.recipe.pours[0]] } },
    Mixture { ..own, recipe: Recipe { total_ml: 600, pours: own.recipe.pours + [last] } },
  )
  expect broken_from(before, :researcher, db => db.mixtures.put("own", changed))
    .contains("stays on the record")
  expect broken_from(before, :researcher, db => db.mixtures.remove("own"))
    .contains("stays on the record")

  // A manager who took over a request could then change its amount.
  expect broken_rule(:manager, db => db.mixtures.put("small", own)).contains("stays on the record")
}

test "whoever cancels a request does so in their own name" {
  canceled = Mixture { ..mixture_for("bo"), status: :canceled(by("bo"), "No") }
  expect broken_rule(:manager, db => db.mixtures.put("small", canceled))
    .contains("cancels a request")
}

// Marks a mixture as poured, and takes these amounts from the two bottles.
fn force_pour(edit db: State, id: Str, first_ml: Volume, second_ml: Volume, user_id: Str = "ann") {
  _ = db.mixtures.update(id, mixture => { mixture.status = :poured(by(user_id)) })
  first = Bottle { ..bottle_of(1), poured_ml: first_ml }
  second = Bottle { ..bottle_of(8), spilled_ml: 50, poured_ml: second_ml }
  force(edit db, "first", first, event: :poured(first_ml, id))
  force(edit db, "second", second, event: :poured(second_ml, id))
}

test "a mixture that's been poured or canceled never changes" {
  expect broken_rule(:manager, db => force_pour(edit db, "old", 200, 200)).contains("never changes")
  expect broken_rule(:manager, db => db.mixtures.remove("old")).contains("never changes")
}

test "only a manager records a pouring, and in their own name" {
  expect broken_rule(:manager, db => force_pour(edit db, "small", 200, 200)) == ""
  expect broken_rule(:manager, db => force_pour(edit db, "small", 200, 200, user_id: "bo"))
    .contains("records a pouring")
  broken = broken_rule(each(:researcher, :field_staff), db => {
    _ = db.mixtures.update("small", mixture => { mixture.status = :poured(by("ann")) })
  })

  expect broken.contains("records a pouring")
}

test "no pouring takes a bottle below its reserve, even by lowering that" {
  broken = broken_rule(:manager, db => {
    force_pour(edit db, "large", 351, 351)
    _ = db.bottles.update("second", bottle => { bottle.reserve_ml = each(100, 0) })
  })

  expect broken.contains("below its reserve")
}

test "a pouring takes exactly its pour from each bottle" {
  expect broken_rule(:manager, db => force_pour(edit db, "small", 199, 201))
    .contains("exactly its pour")
}

test "nothing is poured by a flow or a date that has been corrected" {
  var before = sample_state()
  corrected = each(bottle_of(2).sample, Sample { ..bottle_of(1).sample, flow: 10.1 })
  before.bottles.put("first", Bottle { ..bottle_of(1), sample: corrected })
  broken = broken_from(before, :manager, db => {
    force_pour(edit db, "small", 200, 200)
    _ = db.bottles.update("first", bottle => { bottle.sample = corrected })
  })

  expect broken.contains("that are current")
}

test "nothing is poured from a bottle that's now another stream's" {
  var before = sample_state()
  before.bottles.put("first", Bottle { ..bottle_of(1), stream_id: "creek" })
  broken = broken_from(before, :manager, db => {
    force_pour(edit db, "small", 200, 200)
    _ = db.bottles.update("first", bottle => { bottle.stream_id = "creek" })
  })

  expect broken.contains("that are current")
}

test "nothing is poured by days that another bottle has changed" {
  var before = sample_state()
  before.mixtures.put("small", dated_mixture())
  expect broken_from(before, :manager, db => force_pour(edit db, "small", 200, 200)) == ""

  // The first bottle is then for February 1 alone, though that's all of it that counted before.
  collected_on = time.Date { year: 2027, month: 1, day: 31 }
  before.bottles.put("new", Bottle {
    ..bottle_of(1),
    sample: Sample { ..bottle_of(1).sample, collected_on },
  })

  expect broken_from(before, :manager, db => force_pour(edit db, "small", 200, 200))
    .contains("that are current")
}

test "a pouring changes no other bottle" {
  other: Bottle? = each(
    some(Bottle { ..bottle_of(22), spilled_ml: 1 }),
    some(Bottle { ..bottle_of(22), sample: Sample { ..bottle_of(22).sample, volume_ml: 499 } }),
    none,
  )
  broken = broken_rule(:manager, db => {
    force_pour(edit db, "small", 200, 200)
    force(edit db, "last", other)
  })

  expect broken.contains("no other bottle")
}

test "a pouring changes nothing else about its own bottles" {
  lower = Bottle { ..bottle_of(1), poured_ml: 200 }
  changed = each(
    Bottle { ..lower, poured_ml: 199, spilled_ml: 1 },
    Bottle { ..lower, reserve_ml: 0 },
    Bottle { ..lower, sample: Sample { ..lower.sample, flow: 99.0 } },
  )
  broken = broken_rule(:manager, db => {
    force_pour(edit db, "small", 200, 200)
    force(edit db, "first", changed)
  })

  expect broken.contains("nothing else about its own")
}

test "only its requester changes a request's amount, and only they or a manager change the rest" {
  canceled = Mixture { ..mixture_for("bo"), status: :canceled(by("ann"), "No") }
  expect broken_rule(:manager, db => db.mixtures.put("small", canceled)) == ""
  expect broken_rule(:researcher, db => db.mixtures.put("small", canceled))
    .contains("its requester")
  smaller = mixture_for("bo", each_ml: 5)
  expect broken_rule(:manager, db => db.mixtures.put("small", smaller)).contains("its requester")
}

test "all the water that's been poured from bottles is in poured mixtures" {
  // No true line of history can be written for water that went into no mixture.
  lower = Bottle { ..bottle_of(1), poured_ml: 10 }
  expect broken_rule(:manager, db => force(edit db, "first", lower, event: :poured(10, "small")))
    .contains("just what happened")

  // Only the total notices two mixtures that claim the same water.
  var before = sample_state()
  before.mixtures.insert("twin", mixture_for("bo"))
  broken = broken_from(before, :manager, db => {
    force_pour(edit db, "twin", 200, 200)
    force_pour(edit db, "small", 200, 200)
  })

  expect broken.contains("in poured mixtures")
}

test "a mixture that an earlier release saved is a month's" {
  now = Mixture { ..mixture_for("bo"), status: :poured(by("ann")) }
  was = MixtureV1 {
    stream_id: "brook",
    month: time.YearMonth { year: 2027, month: 2 },
    purpose: "Nitrate",
    recipe: now.recipe,
    requested: by("bo"),
    status: :poured(by("ann")),
  }

  expect Mixture.upgrade(was) == now
}
