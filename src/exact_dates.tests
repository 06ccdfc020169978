// Requesting and pouring a mixture for exact dates.
import server/scenarios { kill, start }
import ../share/periods { Span }
import ./lab { Lab, dates, sample, thaw_lab, year_lab }
import ./main { play }
import ./planning { Choice }
import ./pouring

with scenarios

// Each bottle that's on offer, as in "2026-02-02: 2 of 7, 200.0".
fn offers(lab: Lab, span: Span) -> List<Text> {
  lab.offered(span).map(bottle => {
    portion = bottle.portion else panic("it's for exact dates")
    "{bottle.collected_on}: {portion.days_counted} of {portion.days.size()}, {portion.counted_flow}"
  })
}

test "a true February has the part of March 2's flood that was February's" {
  play(() => {
    (lab, february) = (thaw_lab(), dates("2026-02-01", "2026-02-28"))
    expect offers(lab, february) == [
      "2026-02-02: 2 of 7, 200.0",
      "2026-02-09: 7 of 7, 100.0",
      "2026-02-16: 7 of 7, 100.0",
      "2026-02-23: 7 of 7, 200.0",
      "2026-03-02: 5 of 7, 1000.0",
    ]
    expect lab.request_for(february, 1_441) fails e
      and e.message
        == "These bottles can make at most 1,440 mL. Any more would take the bottle of Mar 2, 2026 below its reserve."
    expect lab.pours(Lab { ..lab, bottle_ids: lab.bottle_ids[..4] }.request(800))
      == [509, 73, 73, 145]

    id = lab.request_for(february, 800)
    kill()
    start([])
    expect lab.pours(id) == [100, 50, 50, 100, 500]
    lab.pour(id)
    expect lab.remaining() == [900, 950, 950, 900, 500]
  })
}

test "a bottle that's a day late has eight days, and leaves the next one six" {
  play(() => {
    (lab, span) = (thaw_lab(), dates("2026-02-07", "2026-02-12"))
    lab.correct(1, _ => sample("2026-02-10", 1_000, 100.1))
    expect offers(lab, span) == ["2026-02-10: 4 of 8, 50.1", "2026-02-16: 2 of 6, 33.3"]
    expect lab.pours(lab.request_for(span, 500)) == [300, 200]
  })
}

test "a request spans 1 to 366 days" {
  play(() => {
    lab = thaw_lab()
    expect offers(lab, dates("2026-03-01", "2026-03-01")) == ["2026-03-02: 1 of 7, 200.0"]
    (first, last, status) = each(
      ("2026-03-01", "2026-03-01", 200),
      ("2025-10-01", "2026-10-01", 200),
      ("2025-10-01", "2026-10-02", 400),
      ("2026-02-28", "2026-02-01", 400),
    )
    span = `{"dates":{"first":"` + first + `","last":"` + last + `"}}`
    ids = `"stream_id":"` + lab.stream_id + `","bottle_ids":["` + lab.bottle_ids[4] + `"]`
    body = `{"choice":{` + ids + `,"span":` + span + `,"total_ml":10},"purpose":"Nitrate"}`
    expect lab.rosa.post("/_calls/planning/request", body).status() == status
  })
}

test "the calendar's first and last days offer nothing" {
  play(() => {
    span = each(dates("0000-01-01", "0000-01-01"), dates("9999-01-01", "9999-12-31"))
    expect thaw_lab().offered(span).is_empty()
  })
}

test "a request can't repeat a bottle, or use one from another stream or with no day inside" {
  play(() => {
    (lab, span) = (thaw_lab(), dates("2026-02-10", "2026-02-23"))
    creek = lab.add_stream("Creek", 0)
    foreign = creek.log(sample("2026-02-23", 500, 1.0))
    for odd in [lab.bottle_ids[1], lab.bottle_ids[2], lab.bottle_ids[4], foreign, "nonsense"] {
      choice = Choice { ..lab.choice(10), span, bottle_ids: [lab.bottle_ids[2], odd] }
      expect lab.rosa.send(Server.planning.request(choice, "Nitrate")) fails e
        and e.message.contains("isn't on this stream's shelf with a day inside these dates")
    }
  })
}

test "field staff can't request one, and its researcher can't record its pouring" {
  play(() => {
    (lab, span) = (thaw_lab(), dates("2026-02-01", "2026-02-28"))
    expect lab.finn.send(
      Server.planning.request(Choice { ..lab.choice(10), span }, "Nitrate")
    ) fails e and e.kind is :forbidden
    expect lab.rosa.send(Server.pouring.record(lab.order(lab.request_for(span, 10)))) fails e
      and e.kind is :forbidden
  })
}

test "a month's pouring can take the water that a request for exact dates wanted" {
  play(() => {
    lab = thaw_lab()
    id = lab.request_for(dates("2026-02-01", "2026-02-28"), 800)
    whole = Lab { ..lab, bottle_ids: lab.bottle_ids[..4] }.request(1_320)
    expect lab.pours(whole) == [840, 120, 120, 240]
    lab.pour(whole)
    expect lab.pour(id) fails e
      and e.message
        == "Nothing was recorded. The bottle of Feb 2, 2026 would fall below its reserve: it can spare 60 mL, and this needs 100 mL."
    expect lab.remaining() == [160, 880, 880, 760, 1_000]
  })
}

test "a water year's largest mixture is over 160,000 mL, and can be requested and poured" {
  play(() => {
    (lab, year) = (year_lab(), dates("2025-10-01", "2026-09-30"))
    expect lab.pours(lab.request_for(year, 3_650)) == [60] + List.filled(51, 70) + [20]
    expect lab.request_for(year, 203_359) fails e
      and e.message
        == "These bottles can make at most 203,358 mL. Any more would take the bottle of Oct 13, 2025 below its reserve."
    lab.pour(lab.request_for(year, 203_358))
    expect lab.offered(year).map(it => Int(it.remaining_ml))
      == [657] + List.filled(51, 100) + [2_885]
  })
}
