// Drawn sequences of changes, made on both the real server and lab_model.tests. The bottles are
// tiny, so that ties, shortages and stale requests are common.
import calls { CallError, Edit, Seen }
import random
import time { Date }
import server/scenarios { TestClient, kill, start }
import ../share/measures { Flow }
import ../share/periods { DayRange, Span }
import ./bottle_record
import ./bottles { Sample }
import ./lab { Lab, day, empty_lab, february, spills_in }
import ./lab_model { Answer, Label, Line, Model, Part, Person, Site }
import ./main { play }
import ./mixtures { Stage }
import ./people { invited }
import ./planning { Choice }
import ./pouring
import ./requests
import ./removed_bottles

with scenarios

test "the server agrees with a plain version of the lab" (seed: Int) {
  set_time_limit(5m)
  play(() => { _ = run_from(seed) })
}

// Without this, the test above could pass on steps that were all refused.
test "a few sequences have each kind of step accepted, forbidden and refused" {
  set_time_limit(5m)
  var outcomes = List<(Kind, Answer)>()
  for seed in 0..14 { play(() => outcomes.append(run_from(seed))) }
  for kind in Kind.all {
    expect outcomes.has((kind, :accepted))
    expect outcomes.has((kind, :forbidden)) == (kind is not :restart)
    expect outcomes.has((kind, :refused)) == (kind is not :restart | :set_reserve)
  }
}

// Returns how each step ended. After many more than this, the bottles are mostly empty.
fn run_from(seed: Int) -> List<(Kind, Answer)> {
  var run = Run.new(seed), outcomes = List<(Kind, Answer)>()
  for _ in 0..104 {
    if run.step() is some(outcome) { outcomes.push(outcome) }
    run.compare()
  }

  run.compare_histories()
  outcomes
}

// `usual` is who mostly tries it, and `weight` is how often it's drawn.
table Kind      | usual: Person | weight: Int {
  log           | :finn         | 4
  correct       | :finn         | 4
  move          | :finn         | 4
  remove        | :finn         | 1
  set_reserve   | :manager      | 2
  spill         | :manager      | 2
  correct_spill | :manager      | 3
  request       | :rosa         | 7
  request_dates | :rosa         | 7
  rework        | :rosa         | 5
  cancel        | :rosa         | 1
  pour          | :manager      | 5
  restart       | :manager      | 1
}

// These have two days in one week, the first day in February's reach, and the day before that.
const days: [Str] = [
  "2027-01-24", "2027-01-25", "2027-02-01", "2027-02-07", "2027-02-08", "2027-02-16", "2027-02-22",
  "2027-03-01",
]

// `lab` is at work on the brook.
type Run { lab: Lab, creek: Lab, ravi: TestClient, model: Model, rng: random.Rng }

fn Run.new(seed: Int) -> Run {
  lab = empty_lab(usual_reserve_ml: Site.brook.usual_reserve_ml)
  Run {
    lab,
    creek: lab.add_stream(Site.creek.title, Site.creek.usual_reserve_ml),
    ravi: invited("ravi").0,
    model: Model {},
    rng: random.new(seed),
  }
}

fn Run.at(self, site: Site) -> Lab {
  if site is :brook { @lab } else { @creek }
}

fn Run.client(self, person: Person) -> TestClient {
  match person {
    :manager => @lab.manager
    :finn => @lab.finn
    :rosa => @lab.rosa
    :ravi => @ravi
  }
}

fn sample_of(label: Label) -> Sample {
  Sample {
    collected_on: label.day,
    volume_ml: label.volume_ml,
    flow: Flow.units(10 * label.flow),
    note: "",
  }
}

// Any other failure, such as a broken rule or a panic, fails the test.
fn answer_to(call: fn() fails CallError) -> Answer {
  call() catch e {
    expect e.kind is :forbidden | :invalid
    return if e.kind is :forbidden { :forbidden } else { :refused }
  }

  :accepted
}

// Takes one step in both, and expects the same answer. It's none if there was nothing to act on.
fn Run.step(edit self) -> (Kind, Answer)? {
  kinds = Kind.all.flat_map(kind => List.filled(kind.weight, kind))
  kind = kinds[@rng.below(kinds.size)]
  by = if @rng.below(4) > 0 { kind.usual } else { Person.all[@rng.below(4)] }
  (actual, expected) = match kind {
    :log => @log(by)
    :correct | :move | :remove | :set_reserve | :spill => try @change_bottle(kind, by)
    :correct_spill => try @correct_spill(by)
    :request => @request(by, :month(february))
    :request_dates => @request(by, :dates(@draw_dates()))
    :rework | :cancel | :pour => try @change_mixture(kind, by)
    :restart => {
      kill()
      start([])
      (:accepted, :accepted)
    }
  }

  expect (kind, by, actual) == (kind, by, expected)
  (kind, actual)
}

// Most of the work is on the brook, so that its weeks fill up.
fn Run.draw_site(edit self) -> Site {
  if @rng.below(6) > 0 { :brook } else { :creek }
}

fn Run.draw_label(edit self) -> Label {
  Label {
    day: day(days[@rng.below(days.size)]),
    volume_ml: 1 + @rng.below(50),
    flow: @rng.below(7),
  }
}

// They begin from January 15 to March 3, and span up to 40 days.
fn Run.draw_dates(edit self) -> DayRange {
  first = day("2027-01-15").day_number() + @rng.below(48)
  DayRange {
    first: Date.from_day_number(first),
    last: Date.from_day_number(first + @rng.below(40)),
  }
}

fn days_in(range: DayRange) -> List<Date> { range.first.through(range.last) }

// It's often just at the limit, or just past it.
fn Run.draw_amount(edit self, site: Site, dates: [Date], ids: [Text]) -> Int {
  largest = lab_model.largest_of(@model.chosen(site, dates, ids))
  match @rng.below(8) {
    0 => largest + 1
    1 => max(1, largest)
    else => 1 + @rng.below(largest / 2 + 1)
  }
}

fn Run.log(edit self, by: Person) -> (Answer, Answer) {
  (site, label) = (@draw_site(), @draw_label())
  var id = ""
  actual = answer_to(() => {
    id = @client(by).send(Server.bottles.log(@at(site).stream_id, sample_of(label)))
  })

  (actual, @model.log(by, id, site, label))
}

fn Run.change_bottle(edit self, kind: Kind, by: Person) -> (Answer, Answer)? {
  if @model.jars.is_empty() { return none }
  at = @rng.below(@model.jars.size)
  (jar, client) = (copy @model.jars[at], @client(by))
  record = @lab.record(jar.id)
  seen = Seen.of(record.shelved)
  (drawn, ml) = (@draw_label(), @rng.below(10))
  match kind {
    :correct => {
      label = match @rng.below(4) {
        0 => Label { ..jar.label, day: drawn.day }
        1 => Label { ..jar.label, volume_ml: drawn.volume_ml }
        else => Label { ..jar.label, flow: drawn.flow }
      }

      call = Server.bottles.correct(jar.id, Edit.of(sample_of(jar.label), sample_of(label)))
      (answer_to(() => { _ = client.send(call) }), @model.correct(by, at, label))
    }
    :move => {
      other = if jar.site is :brook { Site.creek } else { Site.brook }
      site = if @rng.below(8) > 0 { other } else { jar.site }
      call = Server.bottles.move(Seen.of(record.revision), @at(site).stream_id)
      (answer_to(() => client.send(call)), @model.move(by, at, site))
    }
    :set_reserve => {
      call = Server.bottles.set_reserve(jar.id, Edit.of(jar.reserve_ml, ml))
      (answer_to(() => { _ = client.send(call) }), @model.set_reserve(by, at, ml))
    }
    :spill => {
      call = Server.bottles.record_spill(seen, 1 + ml, "Oops")
      (answer_to(() => client.send(call)), @model.spill(by, at, 1 + ml))
    }
    else => (answer_to(() => client.send(Server.bottles.remove(seen))), @model.remove(by, at))
  }
}

// The new amount is often nothing, or just empties the bottle, or is just too much.
fn Run.correct_spill(edit self, by: Person) -> (Answer, Answer)? {
  spilled = @model.jars.filter(jar => not jar.spills.is_empty())
  if spilled.is_empty() { return none }
  jar = copy spilled[@rng.below(spilled.size)]
  (at, which) = (try @model.jars.find(jar), @rng.below(jar.spills.size))
  most_ml = jar.spills[which] + jar.left_ml
  ml = [0, 0, most_ml, most_ml + 1, @rng.below(10), @rng.below(10)][@rng.below(6)]
  spills = spills_in(@lab.record(jar.id))
  call = Server.bottles.correct_spill(Seen.of(spills[which]), ml, "Mistyped")
  (answer_to(() => @client(by).send(call)), @model.correct_spill(by, at, which, ml))
}

// The bottles are named in any order, and now and then one is named twice.
fn Run.request(edit self, by: Person, span: Span) -> (Answer, Answer) {
  dates: List<Date> = if span is :dates(range) { days_in(range) } else { [] }
  site = @draw_site()
  offered = @model.offered(site, dates)
  expect @at(site).offered(span).map(it => (copy it.id, it.portion.map(part_of)))
    == offered.map(it => (copy it.id, copy it.part))

  // Most jars are out of the reach of most exact dates, so those are drawn less often, and another
  // stream's seldom are.
  var ids = List<Text>(), id = ""
  for jar in copy @model.jars {
    odds = if dates.is_empty() { 4 } else if offered.any(it => it.id == jar.id) { 6 } else { 1 }
    is_wanted = jar.site == site or @rng.below(16) == 0
    if is_wanted and @rng.below(8) < odds { ids.push(jar.id) }
  }

  if @rng.below(20) == 0 and ids.first() is some(first) { ids.push(copy first) }
  @rng.shuffle(edit ids)
  total_ml = @draw_amount(site, dates, ids)
  choice = Choice { stream_id: @at(site).stream_id, span, bottle_ids: ids, total_ml }
  actual = answer_to(() => {
    id = @client(by).send(Server.planning.request(choice, "Nitrate"))
  })

  (actual, @model.request(by, id, site, dates, ids, total_ml))
}

fn part_of(portion: periods.Portion) -> Part {
  Part {
    days: days_in(portion.days),
    days_inside: portion.days_counted,
    tenths: portion.counted_flow.units,
  }
}

// It picks one of the newest three, which are likelier to be waiting.
fn Run.change_mixture(edit self, kind: Kind, by: Person) -> (Answer, Answer)? {
  if @model.batches.is_empty() { return none }
  at = max(0, @model.batches.size - 1 - @rng.below(3))
  (batch, client) = (copy @model.batches[at], @client(by))
  seen = @lab.order(batch.id)
  match kind {
    :rework => {
      total_ml = if @rng.below(2) == 0 {
        batch.total_ml
      } else {
        @draw_amount(batch.site, batch.dates, batch.jar_ids())
      }

      (
        answer_to(() => client.send(Server.requests.rework(seen, total_ml))),
        @model.rework(by, at, total_ml),
      )
    }
    :cancel =>
      (answer_to(() => client.send(Server.requests.cancel(seen, "No"))), @model.cancel(by, at))
    else => (answer_to(() => client.send(Server.pouring.record(seen))), @model.pour(by, at))
  }
}

fn Run.compare(self) {
  for site in Site.all {
    expect @at(site)
        .shelved()
        .map(
          it => (
            copy it.id,
            it.collected_on,
            it.flow.units,
            Int(it.remaining_ml),
            Int(it.reserve_ml),
          )
        )
      == @model.jars_at(site)
        .map(it => (copy it.id, it.label.day, 10 * it.label.flow, it.left_ml, it.reserve_ml))
  }

  listed = @lab.finn.send(Server.mixtures.list())
  expect listed.map(it => (copy it.id, it.total_ml))
    == @model.batches.map(it => (copy it.id, it.total_ml))
  for at, batch in @model.batches {
    stage: Stage = match batch.progress {
      :waiting => if @model.is_ready(batch) { :ready } else { :blocked }
      :poured => :poured
      :canceled => :canceled
    }

    expect listed[at].stage == stage
    expect listed[at].is_contested == not @model.contested_ids(batch).is_empty()
    expect listed[at].missing_weeks == @model.missing_weeks(batch)
    expect listed[at].missing_days.flat_map(days_in) == batch.missing_days()
    if at + 3 < listed.size { continue }
    sheet = @lab.manager.send(Server.mixtures.sheet(batch.id))
    expect sheet.contested.map(it => copy it.bottle_id) == @model.contested_ids(batch)
    pours = sheet.order.recipe.pours
    expect pours.map(it => (copy it.bottle_id, Int(it.ml), it.portion.map(part_of)))
      == batch.shares.map(it => (copy it.jar_id, it.ml, copy it.part))
  }
}

fn Run.compare_histories(self) {
  for jar in @model.jars {
    expect lines_of(@lab.finn.send(Server.bottle_record.one(jar.id)).history) == jar.lines
  }

  expect @lab.rosa.send(Server.removed_bottles.list())
      .map(it => (copy it.id, copy it.stream_name, copy it.sample))
    == @model.removed.map(it => (copy it.id, some(Text(it.site.title)), sample_of(it.label)))
  for jar in @model.removed {
    expect lines_of(@lab.rosa.send(Server.removed_bottles.one(jar.id)).history) == jar.lines
  }
}

fn lines_of(history: [bottle_record.Line]) -> List<Line> {
  history.reversed().map(it => {
    by = if it.person == "Lab manager" { some(Person.manager) } else { Person.from_name(it.person) }
    Line { kind: kind_of(it), by: by else panic("that's nobody"), left_ml: it.remaining_ml }
  })
}

fn kind_of(line: bottle_record.Line) -> Text {
  match line.event {
    :logged(_) => "logged"
    :corrected(_, _) => "corrected"
    :reserve_set(ml) => "reserve {ml}"
    :spilled(ml, _) => "spilled {ml}"
    :poured(ml, mixture_id) => "poured {ml} into {mixture_id}"
    :removed | :removed_from(_) => "removed"
    :spill_corrected(_, was_ml, now_ml, _) => "spill from {was_ml} to {now_ml}"
    :moved(_, _, reserve_ml) => {
      (from, to) = line.stream_names else panic("it's a move")
      "from {from} to {to}, reserve {reserve_ml}"
    }
  }
}
