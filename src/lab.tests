// The lab that most scenes start from. A scene begins on Monday, March 1, 2027.
import calls { Edit, Seen }
import time { Date, YearMonth }
import server/scenarios { TestClient }
import ../share/measures { Amount, Flow, Milliliters, Volume }
import ../share/periods { DayRange, Span }
import ../share/recipes { Order }
import ../share/shelved { ShelfBottle }
import ./account { signed_in }
import ./bottle_record { BottleRecord }
import ./bottles { Sample }
import ./mixtures
import ./people { invited }
import ./planning { Choice }
import ./pouring
import ./requests
import ./shelf
import ./spills { Spill }
import ./streams { StreamDetails }

pub const february = YearMonth { year: 2027, month: 2 }
pub const february_2026 = YearMonth { year: 2026, month: 2 }

pub fn day(text: Str) -> Date { Date.parse(text) else panic("that's a date") }

pub fn range(first: Str, last: Str) -> DayRange { DayRange { first: day(first), last: day(last) } }

pub fn dates(first: Str, last: Str) -> Span { :dates(range(first, last)) }

pub fn sample(collected_on: Str, volume_ml: Volume, flow: Flow) -> Sample {
  Sample { collected_on: day(collected_on), volume_ml, flow, note: "" }
}

// Finn is field staff, and Rosa is a researcher.
pub data Lab {
  manager: TestClient,
  finn: TestClient,
  rosa: TestClient,
  stream_id: Text,
  month: YearMonth = february,
  bottle_ids: List<Text> = [],
}

// It has one stream, and no bottles.
pub fn empty_lab(usual_reserve_ml: Milliliters = 100, month: YearMonth = february) -> Lab {
  manager = signed_in("manager")
  details = StreamDetails { name: "Bear Brook", usual_reserve_ml }
  stream_id = manager.send(Server.streams.add(details))
  Lab { manager, finn: invited("finn", :field_staff).0, rosa: invited("rosa").0, stream_id, month }
}

// February's flows add up to 1,010 m³, and each bottle keeps 100 mL in reserve. The second limits a
// mixture to 1,263 mL, though the fourth has less water.
pub fn stocked_lab() -> Lab {
  var lab = empty_lab()
  lab.bottle_ids = [
    lab.log(sample("2027-02-01", 1_000, 120.0)),
    lab.log(sample("2027-02-08", 700, 480.0)),
    lab.log(sample("2027-02-15", 950, 300.0)),
    lab.log(sample("2027-02-22", 400, 110.0)),
  ]

  lab
}

// Bottles of 1,000 mL and 100 m³ from those days. It's at work on the month of the first.
pub fn lab_with(days: [Str]) -> Lab {
  var lab = empty_lab(month: day(days[0]).year_month())
  lab.bottle_ids = days.map(it => lab.log(sample(it, 1_000, 100.0)))
  lab
}

// Such bottles from the first Mondays of February 2026, which has four. Each can spare 900 mL.
pub fn even_lab(weeks: Size = 4) -> Lab {
  lab_with(["2026-02-02", "2026-02-09", "2026-02-16", "2026-02-23"][..weeks])
}

// The same four, but the last has three quarters of the flow.
pub fn flooded_lab() -> Lab {
  var lab = even_lab(weeks: 3)
  lab.bottle_ids.push(lab.log(sample("2026-02-23", 1_000, 900.0)))
  lab
}

// Bottles of 1,000 mL from the Mondays of February 2026, and from March 2, which has a flood that
// was mostly February's.
pub fn thaw_lab() -> Lab {
  var lab = empty_lab(month: february_2026)
  lab.bottle_ids = [
    lab.log(sample("2026-02-02", 1_000, 700.0)),
    lab.log(sample("2026-02-09", 1_000, 100.0)),
    lab.log(sample("2026-02-16", 1_000, 100.0)),
    lab.log(sample("2026-02-23", 1_000, 200.0)),
    lab.log(sample("2026-03-02", 1_000, 1_400.0)),
  ]

  lab
}

// Like bottles from each Monday of October 6, 2025 through October 5, 2026.
pub fn year_lab(volume_ml: Volume = 4_000, flow: Flow = 700.0) -> Lab {
  var lab = empty_lab()
  for week in 0..53 {
    monday = day("2025-10-06").plus_days(7 * week) else panic("that's a date")
    lab.bottle_ids.push(lab.log(sample("{monday}", volume_ml, flow)))
  }

  lab
}

// Bear Brook keeps 100 mL in reserve and Cold Creek 150, and each has bottles of 1,000 mL and 100
// m³ from February 2 and 16, 2026. Bear Brook also has the stray, from February 10. Returns both
// streams, and the stray's id.
pub fn stray_lab() -> (Lab, Lab, Text) {
  var brook = empty_lab(month: february_2026)
  var creek = brook.add_stream("Cold Creek", 150)
  for collected_on in ["2026-02-02", "2026-02-16"] {
    brook.bottle_ids.push(brook.log(sample(collected_on, 1_000, 100.0)))
    creek.bottle_ids.push(creek.log(sample(collected_on, 1_000, 100.0)))
  }

  stray = brook.log(Sample { ..sample("2026-02-10", 800, 300.0), note: "Ice on the weir" })
  brook.bottle_ids.insert(1, stray)
  (brook, creek, stray)
}

// Returns the same lab, at work on the new stream.
pub fn Lab.add_stream(self, name: Str, usual_reserve_ml: Milliliters) -> Lab {
  stream_id = @manager.send(Server.streams.add(StreamDetails { name, usual_reserve_ml }))
  Lab { ..self, stream_id, bottle_ids: [] }
}

// ## Bottles
// A `position` always counts in `bottle_ids`, so it means the same bottle whatever has since been
// logged, redated, moved or removed. An `id` can be that of any stream's bottle.

pub fn Lab.log(self, logged: Sample) -> Text { @finn.send(Server.bottles.log(@stream_id, logged)) }

// The stream's bottles as they are now, oldest first.
pub fn Lab.shelved(self) -> List<ShelfBottle> {
  @rosa.send(Server.shelf.year(@stream_id, none))?.bottles else panic("there's a stream")
}

pub fn Lab.remaining(self) -> List<Int> { @shelved().map(bottle => Int(bottle.remaining_ml)) }

pub fn Lab.record(self, id: Str) -> BottleRecord { @rosa.send(Server.bottle_record.one(id)) }

// What the bottle's page would send with a removal or a spill.
pub fn Lab.seen(self, position: Int) -> Seen<ShelfBottle> {
  Seen.of(@record(@bottle_ids[position]).shelved)
}

// Has Finn correct whatever `change` does to the bottle's sample.
pub fn Lab.correct(self, position: Int, change: fn(Sample) -> Sample) {
  id = @bottle_ids[position]
  was = @record(id).sample
  _ = @finn.send(Server.bottles.correct(id, Edit.of(was, change(was))))
}

pub fn Lab.redate(self, position: Int, collected_on: Str) {
  @correct(position, was => Sample { ..was, collected_on: day(collected_on) })
}

pub fn Lab.correct_flow(self, position: Int, flow: Flow) {
  @correct(position, was => Sample { ..was, flow })
}

pub fn Lab.move(self, id: Str, stream_id: Str) {
  @finn.send(Server.bottles.move(Seen.of(@record(id).revision), stream_id))
}

pub fn Lab.remove(self, position: Int) { @finn.send(Server.bottles.remove(@seen(position))) }

pub fn Lab.spill(self, position: Int, lost_ml: Volume) {
  @manager.send(Server.bottles.record_spill(@seen(position), lost_ml, "Knocked over"))
}

// A bottle's spills as they stand, oldest first.
pub fn spills_in(record: BottleRecord) -> List<Spill> {
  record.history.reversed().filter_map(line => copy line.spill)
}

pub fn Lab.spills(self, position: Int) -> List<Spill> { spills_in(@record(@bottle_ids[position])) }

pub fn Lab.correct_spill(self, position: Int, which: Int, lost_ml: Milliliters) {
  seen = Seen.of(@spills(position)[which])
  @manager.send(Server.bottles.correct_spill(seen, lost_ml, "Mistyped"))
}

// ## Mixtures

// A mixture of all the month's bottles.
pub fn Lab.choice(self, total_ml: Amount) -> Choice {
  Choice { stream_id: @stream_id, span: :month(@month), bottle_ids: @bottle_ids, total_ml }
}

// Has Rosa request one, and returns its id.
pub fn Lab.request(self, total_ml: Amount) -> Text {
  @rosa.send(Server.planning.request(@choice(total_ml), "Nitrate"))
}

pub fn Lab.offered(self, span: Span) -> List<ShelfBottle> {
  @rosa.send(Server.planning.choices(@stream_id, span)).bottles
}

// Has Rosa request a mixture of all the bottles that are on offer, and returns its id.
pub fn Lab.request_for(self, span: Span, total_ml: Amount) -> Text {
  bottle_ids = @offered(span).map(bottle => copy bottle.id)
  choice = Choice { stream_id: @stream_id, span, bottle_ids, total_ml }
  @rosa.send(Server.planning.request(choice, "Nitrate"))
}

pub fn Lab.pours(self, mixture_id: Str) -> List<Int> {
  @order(mixture_id).value.recipe.pours.map(pour => Int(pour.ml))
}

pub fn Lab.order(self, mixture_id: Str) -> Seen<Order> {
  Seen.of(@manager.send(Server.mixtures.sheet(mixture_id)).order)
}

// Has Rosa work the pours out again, for the same amount or a new one.
pub fn Lab.rework(self, mixture_id: Str, total_ml: Amount) {
  @rosa.send(Server.requests.rework(@order(mixture_id), total_ml))
}

pub fn Lab.cancel(self, mixture_id: Str) {
  @rosa.send(Server.requests.cancel(@order(mixture_id), "Not needed"))
}

pub fn Lab.pour(self, mixture_id: Str) { @manager.send(Server.pouring.record(@order(mixture_id))) }
