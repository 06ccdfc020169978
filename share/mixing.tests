fn bottles(rows: [(Flow, Milliliters)]) -> List<Source> {
  rows.map(((flow, spare_ml)) => Source { flow, spare_ml })
}

test "the milliliters that are left go to the shares that lost most by rounding down" {
  // The exact shares of 500 mL are 59.41, 237.62, 148.51 and 54.46.
  month = bottles([(120.0, 900), (480.0, 900), (300.0, 900), (110.0, 900)])
  expect split(month, 500) == [59, 238, 149, 54]
  expect split(month, 1) == [0, 1, 0, 0]
}

test "a tie goes to the bottle with more to spare, and then to the earlier one" {
  expect split(bottles([(1.0, 50), (1.0, 50), (1.0, 50)]), 100) == [34, 33, 33]
  uneven = bottles([(1.0, 100), (1.0, 200), (1.0, 200)])
  expect split(uneven, 302) == [100, 101, 101]
  expect limit(uneven) == Limit { total_ml: 302, bottle: 0 }
}

test "the limit comes from the least water for its flow, and not from the emptiest bottle" {
  month = bottles([(100.0, 150), (600.0, 600), (300.0, 900)])
  expect limit(month) == Limit { total_ml: 1_000, bottle: 1 }
}

test "a week with no flow gives nothing, and limits nothing" {
  month = bottles([(0.0, 0), (5.5, 80)])
  expect split(month, 80) == [0, 80] and limit(month) == Limit { total_ml: 80, bottle: 1 }
}

test "bottles that are at their reserves make no mixture" {
  expect limit(bottles([(1.0, 0), (3.0, 0)])) == Limit { total_ml: 0, bottle: 1 }
}

test "rounding can refuse an amount though a larger one fits" {
  month = bottles([(6.0, 50), (6.0, 50), (2.0, 1)])
  expect split(month, 10) == [4, 4, 2] and split(month, 11) == [5, 5, 1]
  expect limit(month).total_ml == 11 and largest_up_to(month, 10) == 9
}

test "the largest volumes and flows don't overflow" {
  month = List.filled(8, Source { flow: 1_000_000_000.0, spare_ml: 20_000 })
  expect limit(month).total_ml == 160_000
}

// ## Against every way to pour three small bottles

type Few = Int where 0 <= it <= 9

// The sum of the squares of how far each pour is from its exact share.
fn error_of(sources: [Source], pours: [Int]) -> Int {
  whole = sources.sum(source => source.flow.units)
  var error = 0
  for i, source in sources {
    error += (pours[i] * whole - source.flow.units * pours.sum()).pow(2)
  }

  error
}

fn best_ways(sources: [Source], total_ml: Int) -> List<List<Int>> {
  var ways = List<List<Int>>()
  for a in 0..=total_ml {
    for b in 0..=total_ml - a { ways.push([a, b, total_ml - a - b]) }
  }

  least = ways.map(way => error_of(sources, way)).min()
  ways.filter(way => error_of(sources, way) == least)
}

test "the pours and the limit are those that a full search finds" (rows: [(Few, Few); 3]) {
  sources = rows.map(((flow, spare_ml)) => Source { flow: Flow.units(flow), spare_ml })
  if total_flow(sources) == 0 { return }
  var largest = 0
  for total_ml in 0..=27 {
    best = best_ways(sources, total_ml)
    expect best.has(split(sources, total_ml))
    if best.any(way => way[0] <= rows[0].1 and way[1] <= rows[1].1 and way[2] <= rows[2].1) {
      largest = total_ml
    }
  }

  expect limit(sources).total_ml == largest
}

// ## Against trying each amount

fn largest_by_trying(sources: [Source], limit_ml: Size) -> Int {
  for total_ml in reverse 1..=limit_ml {
    if first_short(sources, split(sources, total_ml)) is none { return total_ml }
  }

  0
}

type Trickle = Int where 0 <= it <= 40
type Torrent = Int where 0 <= it <= 900

test "no amount that fits is passed over, with a few dry weeks' bottles nearly empty" (
  dry: [(Trickle, Few); 3],
  wet: [Torrent; 9],
) {
  sources = dry.map(((flow, spare_ml)) => Source { flow: Flow.units(flow), spare_ml: spare_ml / 3 })
    + wet.map(flow => Source { flow: Flow.units(flow), spare_ml: 60 })
  if total_flow(sources) == 0 { return }
  expect limit(sources).total_ml == largest_by_trying(sources, 550)
  expect largest_up_to(sources, 100) == largest_by_trying(sources, 100)
}
