import ./measures { Milliliters }

fn bottle(day: time.Day, flow: Flow, remaining_ml: Milliliters) -> ShelfBottle {
  collected_on = time.Date { year: 2027, month: 2, day }
  ShelfBottle {
    id: "{day}",
    stream_id: "brook",
    collected_on,
    flow,
    volume_ml: 1_000,
    remaining_ml,
    reserve_ml: 100,
  }
}

fn pour(id: Str, flow: Flow, ml: Milliliters) -> Pour {
  Pour { bottle_id: id, collected_on: time.Date { year: 2027, month: 2, day: 1 }, flow, ml }
}

test "a refusal says what stands in the way" {
  expect why_not([], 10) == "Choose at least one bottle."
  expect why_not([bottle(1, 0.0, 500)], 10).contains("didn't flow")

  month = [bottle(1, 6.0, 150), bottle(8, 6.0, 150), bottle(15, 2.0, 101)]
  expect work_out(month, each(9, 11)) is not none and work_out(month, each(10, 12)) is none
  expect why_not(month, 12)
    == "These bottles can make at most 11 mL. Any more would take the bottle of Feb 15, 2027 below its reserve."
  expect why_not(month, 10)
    == "At just this amount, rounding would take the bottle of Feb 15, 2027 below its reserve. Try 9 mL or 11 mL."
}

type Few = Int where 0 <= it <= 9

// The claims end at `refusal`, so this reads the amounts back from the words. Rounding only refuses
// an amount if a dry week has little to spare, so the last bottle is always like that.
test "every amount that a refusal names can be made" (flows: [Few; 2], spare_ml: Few) {
  month = [
    bottle(1, Flow.units(6 + flows[0]), 150),
    bottle(8, Flow.units(6 + flows[1]), 150),
    bottle(15, 0.2, 100 + spare_ml),
  ]
  for total_ml in 1..=110 {
    if work_out(month, total_ml) is not none { continue }
    message = why_not(month, total_ml)
    named = message.split_text(" mL").list().filter_map(part => part.cut_last(' ').1?.to_int())
    expect named.size == if message.contains("Try") { 2 } else { 1 }
    for ml in named { expect work_out(month, ml) is not none }
  }
}

test "a bottle that's below its reserve doesn't stop a mixture that takes nothing from it" {
  recipe = work_out([bottle(1, 0.0, 40), bottle(8, 6.0, 150)], 50)
  expect recipe is some(found) and found.pours[0].ml == 0 and found.pours[1].ml == 50
}

test "pours that stray from the flows, or repeat a bottle, aren't a recipe's" {
  expect follows_the_flows([pour("a", 1.0, 3), pour("b", 2.0, 7)], 10)
  expect not follows_the_flows([pour("a", 1.0, 4), pour("b", 2.0, 6)], 10)
  expect not follows_the_flows([pour("a", 0.0, 10)], 10)
  expect not has_each_bottle_once([pour("a", 1.0, 5), pour("b", 1.0, 5), pour("a", 1.0, 5)])
}

// It has `days_counted` of its seven days inside a mixture's dates.
fn in_part(whole: ShelfBottle, days_counted: Int) -> ShelfBottle {
  days = periods.days_of(whole.collected_on, none)
  last = days.first.plus_days(days_counted - 1) else panic("that's a date")
  ShelfBottle {
    ..whole,
    portion: periods.portion(periods.DayRange { ..days, last }, days, whole.flow),
  }
}

test "pours, the limit and refusals go by the counted flows" {
  bottles = [in_part(bottle(1, 700.0, 200), 1), in_part(bottle(8, 300.0, 250), 7)]
  expect work_out(bottles, 100)?.pours.map(it => (it.flow.units, Int(it.ml)))
    == [(7_000, 25), (3_000, 75)]
  expect why_not(bottles, 201)
    == "These bottles can make at most 200 mL. Any more would take the bottle of Feb 8, 2027 below its reserve."
  expect why_not([in_part(bottle(1, 0.3, 500), 1)], 10)
    == "The counted flows all round to 0 m³, so there's nothing to mix."

  by_whole_flows = [
    Pour { ..pour("a", 700.0, 70), portion: bottles[0].portion },
    pour("b", 300.0, 30),
  ]
  expect not follows_the_flows(by_whole_flows, 100)
}
