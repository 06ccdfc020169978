// A plain version of the lab, written from SPEC.md and NOTES.md. It calls none of the program's
// code, so that a slip there can't be in both. Its months' mixtures are for February 2027.
import time { Date }

pub type Person = manager | finn | rosa | ravi
pub type Answer = accepted | forbidden | refused

pub table Site | title: Str   | usual_reserve_ml: Int {
  brook        | "Bear Brook" | 3
  creek        | "Cold Creek" | 5
}

// `flow` is in whole cubic meters.
pub data Label { day: Date, volume_ml: Int, flow: Int }
pub data Line { kind: Text, by: Person, left_ml: Int }

// `days` has all of a jar's days, and `tenths` is its counted flow.
pub data Part { days: List<Date>, days_inside: Int, tenths: Int }

pub data Jar {
  id: Text,
  site: Site,
  label: Label,
  left_ml: Int,
  reserve_ml: Int,
  lines: List<Line> = [],
  poured_ml: Int = 0,
  spills: List<Int> = [],
  part: Part? = none,  // once it's chosen for exact dates
}

pub data Share { jar_id: Text, day: Date, flow: Int, ml: Int, part: Part? }
pub type Progress = waiting | poured | canceled

// `dates` has each of its exact dates, and is empty for a month.
pub data Batch {
  id: Text,
  by: Person,
  site: Site,
  dates: List<Date>,
  total_ml: Int,
  shares: List<Share>,
  progress: Progress,
}

// The jars are in order of date, and the batches in the order that they were requested. `removed`
// has the latest removal first.
pub data Model { jars: List<Jar> = [], batches: List<Batch> = [], removed: List<Jar> = [] }

pub fn Jar.spare_ml(self) -> Int { max(0, @left_ml - @reserve_ml) }

fn Jar.tenths(self) -> Int { @part?.tenths else (10 * @label.flow) }

fn Jar.note(edit self, kind: Str, by: Person) { @lines.push(Line { kind, by, left_ml: @left_ml }) }

// Hands out one milliliter at a time, to the jar that's furthest below its exact share.
pub fn shares_of(jars: [Jar], total_ml: Int) -> List<Share> {
  whole = jars.sum(jar => jar.tenths())
  var shares = jars.map(jar => Share {
    jar_id: jar.id,
    day: jar.label.day,
    flow: jar.label.flow,
    ml: 0,
    part: jar.part,
  })

  for _ in 0..total_ml {
    needs = List.filled_by(jars.size, i => {
      (jars[i].tenths() * total_ml - shares[i].ml * whole, jars[i].spare_ml() - shares[i].ml, -i)
    })

    shares[-(needs.max() else panic("there's a jar")).2].ml += 1
  }

  shares
}

pub fn can_make(jars: [Jar], total_ml: Int) -> Bool {
  if jars.all(jar => jar.tenths() == 0) { return false }
  shares = shares_of(jars, total_ml)
  every i in 0..jars.size { shares[i].ml <= jars[i].spare_ml() }
}

pub fn largest_of(jars: [Jar]) -> Int {
  var largest = 0
  for total_ml in 1..=jars.sum(jar => jar.spare_ml()) {
    if can_make(jars, total_ml) { largest = total_ml }
  }

  largest
}

pub fn Model.jars_at(self, site: Site) -> List<Jar> { @jars.filter(jar => jar.site == site) }

fn Model.days_of(self, jar: Jar) -> List<Date> {
  own = jar.label.day
  previous = @jars_at(jar.site)
    .first_where(it => time.days_between(it.label.day.monday(), own.monday()) == 7)
  Date { year: 2027, month: 1, day: 1 }.through(own).filter(day => {
    if previous is some(it) { day > it.label.day } else { time.days_between(day, own) < 7 }
  })
}

// The jars that may go in a mixture, as they count in it.
pub fn Model.offered(self, site: Site, dates: [Date]) -> List<Jar> {
  if dates.is_empty() { return @jars_at(site).filter(jar => jar.is_in_reach()) }
  @jars_at(site).filter_map(jar => {
    days = @days_of(jar)
    days_inside = days.count(day => dates.has(day))
    if days_inside == 0 { return none }
    hundredths = 100 * jar.label.flow * days_inside / days.size
    Jar { ..jar, part: Part { days, days_inside, tenths: (hundredths + 5) / 10 } }
  })
}

pub fn Model.chosen(self, site: Site, dates: [Date], ids: [Text]) -> List<Jar> {
  @offered(site, dates).filter(jar => ids.has(jar.id))
}

pub fn Batch.missing_days(self) -> List<Date> {
  if @progress is :canceled { return [] }
  @dates.filter(day => not @shares.any(share => share.part?.days.has(day) == true))
}

pub fn Batch.jar_ids(self) -> List<Text> { @shares.map(share => copy share.jar_id) }

pub fn Model.is_ready(self, batch: Batch) -> Bool {
  batch.progress is :waiting and batch.shares.all(share => @jars_at(batch.site).any(jar => {
    jar.id == share.jar_id
      and jar.label.day == share.day
      and jar.label.flow == share.flow
      and (share.part is none or share.part?.days == @days_of(jar))
      and share.ml <= jar.spare_ml()
  }))
}

// The jars that a ready batch takes water from, and that can't spare that and what the site's other
// waiting batches want.
pub fn Model.contested_ids(self, batch: Batch) -> List<Text> {
  if not @is_ready(batch) { return [] }
  others =
    @batches.filter(it => it.id != batch.id and it.site == batch.site and it.progress is :waiting)
  contested = batch.shares.filter(share => {
    others_ml =
      others.sum(other => other.shares.filter(it => it.jar_id == share.jar_id).sum(it => it.ml))
    share.ml > 0
      and @jars.any(jar => jar.id == share.jar_id and share.ml + others_ml > jar.spare_ml())
  })

  contested.map(share => copy share.jar_id)
}

fn Jar.is_in_reach(self) -> Bool { "2027-01-25" <= "{@label.day}" <= "2027-03-07" }

// The days of February that have a jar which the batch doesn't use, or that were due one and whose
// week has none. February 2027 is four whole weeks, so its last is due on any weekday.
pub fn Model.missing_weeks(self, batch: Batch) -> List<Date> {
  if batch.progress is :canceled or not batch.dates.is_empty() { return [] }
  used = @chosen(batch.site, [], batch.jar_ids()).map(jar => jar.label.day)
  own = @jars_at(batch.site).map(jar => jar.label.day).filter(day => day.month == 2)
  usual = own.first() else used.first() else batch.shares[0].day
  Date { year: 2027, month: 2, day: 1 }.through(Date { year: 2027, month: 2, day: 28 })
    .filter(day => {
      if own.has(day) { return not used.has(day) }
      day.weekday() == usual.weekday() and (own + used).all(other => other.monday() != day.monday())
    })
}

// ## Bottles

fn Model.is_week_taken(self, site: Site, day: Date, except_id: Str) -> Bool {
  @jars_at(site).any(jar => jar.id != except_id and jar.label.day.monday() == day.monday())
}

pub fn Model.log(edit self, by: Person, id: Str, site: Site, label: Label) -> Answer {
  if by is :rosa | :ravi { return :forbidden }
  if @is_week_taken(site, label.day, "") { return :refused }
  var jar = Jar { id, site, label, left_ml: label.volume_ml, reserve_ml: site.usual_reserve_ml }
  jar.note("logged", by)
  @jars.push(jar)
  @jars.sort_by(it => it.label.day)
  :accepted
}

pub fn Model.correct(edit self, by: Person, at: Int, label: Label) -> Answer {
  if by is :rosa | :ravi { return :forbidden }
  var jar = copy @jars[at]
  if label == jar.label { return :accepted }
  if @is_week_taken(jar.site, label.day, jar.id) { return :refused }
  if jar.left_ml == jar.label.volume_ml {
    jar.left_ml = label.volume_ml
  } else if label.day != jar.label.day or label.volume_ml != jar.label.volume_ml {
    return :refused
  }

  jar.label = label
  jar.note("corrected", by)
  @jars[at] = jar
  @jars.sort_by(it => it.label.day)
  :accepted
}

pub fn Model.move(edit self, by: Person, at: Int, site: Site) -> Answer {
  if by is :rosa | :ravi { return :forbidden }
  jar = copy @jars[at]
  if jar.left_ml != jar.label.volume_ml { return :refused }
  if by is not :manager and jar.reserve_ml > jar.site.usual_reserve_ml { return :forbidden }
  if site == jar.site or @is_week_taken(site, jar.label.day, jar.id) { return :refused }
  @jars[at] = Jar { ..jar, site, reserve_ml: site.usual_reserve_ml }
  @jars[at].note("from {jar.site.title} to {site.title}, reserve {site.usual_reserve_ml}", by)
  :accepted
}

pub fn Model.remove(edit self, by: Person, at: Int) -> Answer {
  if by is :rosa | :ravi { return :forbidden }
  if @jars[at].left_ml != @jars[at].label.volume_ml { return :refused }
  if by is not :manager and @jars[at].reserve_ml > @jars[at].site.usual_reserve_ml {
    return :forbidden
  }

  var jar = Jar { ..@jars.remove(at), left_ml: 0 }
  jar.note("removed", by)
  @removed.insert(0, jar)
  :accepted
}

pub fn Model.set_reserve(edit self, by: Person, at: Int, ml: Int) -> Answer {
  if by is not :manager { return :forbidden }
  if ml == @jars[at].reserve_ml { return :accepted }
  @jars[at].reserve_ml = ml
  @jars[at].note("reserve {ml}", by)
  :accepted
}

pub fn Model.spill(edit self, by: Person, at: Int, ml: Int) -> Answer {
  if by is not :manager { return :forbidden }
  if ml > @jars[at].left_ml { return :refused }
  @jars[at].left_ml -= ml
  @jars[at].spills.push(ml)
  @jars[at].note("spilled {ml}", by)
  :accepted
}

pub fn Model.correct_spill(edit self, by: Person, at: Int, which: Int, ml: Int) -> Answer {
  if by is not :manager { return :forbidden }
  var jar = copy @jars[at]
  was_ml = jar.spills[which]
  jar.spills[which] = ml
  jar.left_ml = jar.label.volume_ml - jar.poured_ml - jar.spills.sum()
  if ml == was_ml or jar.left_ml < 0 { return :refused }
  jar.note("spill from {was_ml} to {ml}", by)
  @jars[at] = jar
  :accepted
}

// ## Mixtures

fn Model.plan(self, site: Site, dates: [Date], ids: [Text], total_ml: Int) -> List<Share>? {
  jars = @chosen(site, dates, ids)
  if jars.size != ids.size or not can_make(jars, total_ml) { return none }
  shares_of(jars, total_ml)
}

pub fn Model.request(
  edit self,
  by: Person,
  id: Str,
  site: Site,
  dates: List<Date>,
  ids: [Text],
  total_ml: Int,
) -> Answer {
  if by is :finn { return :forbidden }
  shares = @plan(site, dates, ids, total_ml) else return :refused
  @batches.push(Batch { id, by, site, dates, total_ml, shares, progress: :waiting })
  :accepted
}

pub fn Model.rework(edit self, by: Person, at: Int, total_ml: Int) -> Answer {
  batch = copy @batches[at]
  if batch.progress is not :waiting { return :refused }
  if by != batch.by and (by is not :manager or total_ml != batch.total_ml) { return :forbidden }
  shares = @plan(batch.site, batch.dates, batch.jar_ids(), total_ml) else return :refused
  @batches[at] = Batch { ..batch, total_ml, shares }
  :accepted
}

pub fn Model.cancel(edit self, by: Person, at: Int) -> Answer {
  if @batches[at].progress is not :waiting { return :refused }
  if by != @batches[at].by and by is not :manager { return :forbidden }
  @batches[at].progress = :canceled
  :accepted
}

pub fn Model.pour(edit self, by: Person, at: Int) -> Answer {
  if by is not :manager { return :forbidden }
  batch = copy @batches[at]
  if not @is_ready(batch) { return :refused }
  for edit jar in @jars {
    share = batch.shares.first_where(it => it.jar_id == jar.id and it.ml > 0) else continue
    jar.left_ml -= share.ml
    jar.poured_ml += share.ml
    jar.note("poured {share.ml} into {batch.id}", by)
  }

  @batches[at].progress = :poured
  :accepted
}
