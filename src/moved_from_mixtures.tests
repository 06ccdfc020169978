// What a move does to the mixtures that were requested before it.
import calls { Seen }
import tasks
import test_tabs { css }
import server/scenarios
import ../share/periods { Span }
import ./bottles
import ./lab { dates, sample, stray_lab }
import ./main { play }
import ./pouring
import ./requests

with scenarios, test_tabs

test "a request isn't poured from a bottle that's been moved away, until it's moved back" {
  play(() => {
    (brook, creek, stray) = stray_lab()
    _ = brook.log(sample("2026-02-23", 1_000, 0.0))
    id = brook.request_for(:month(brook.month), 500)
    seen = brook.order(id)
    brook.move(stray, creek.stream_id)

    why = "The bottle of Feb 10, 2026 has been moved to Cold Creek."
    expect brook.pour(id) fails e and e.message == "Nothing was recorded. {why}"
    expect brook.rosa.send(Server.requests.rework(seen, 500)) fails e
      and e.message.contains("may have been moved")
    expect brook.order(id).value == seen.value and creek.remaining() == [1_000, 800, 1_000]

    tab = brook.rosa.open_tab("/mixtures/{id}")
    expect tab.texts(css(".alert"))
      == ["This doesn't stand for the whole month, since it has no bottle for Feb 9.", why]
    expect tab.texts(css(".left")) == ["900 mL", "Moved", "900 mL", "1,000 mL"]
    expect tab.is_visible("Can't be poured") and tab.count(css(".largest")) == 0
    expect tab.texts(css("aside button")) == ["Cancel the request"]

    brook.move(stray, brook.stream_id)
    tab.reload()
    expect tab.is_visible("Ready to pour") and tab.count(css(".alert")) == 0
    brook.pour(id)
    expect brook.remaining() == [900, 500, 900, 1_000]
  })
}

// The stray is for February 3 to 10 in both streams, so only its stream tells them apart.
test "a request for exact dates isn't poured from a moved bottle, even one with the same days" {
  play(() => {
    (brook, creek, stray) = stray_lab()
    id = brook.request_for(dates("2026-02-03", "2026-02-10"), 100)
    brook.move(stray, creek.stream_id)
    expect brook.pour(id) fails e and e.message.contains("has been moved to Cold Creek")
    tab = brook.rosa.open_tab("/mixtures/{id}")
    expect tab.texts(css("aside button")) == ["Cancel the request"]
    expect tab.has_text(css("aside"), "One of its bottles has been moved or removed")
  })
}

test "a move that changes another bottle's days stops a pouring in either stream, until an update" {
  play(() => {
    (brook, creek, stray) = stray_lab()
    lab = each(copy brook, copy creek)
    id = lab.request_for(dates("2026-02-11", "2026-02-16"), 100)
    brook.move(stray, creek.stream_id)
    expect lab.pour(id) fails e and e.message.contains("was logged, redated, moved or removed")
    lab.rework(id, 100)
    lab.pour(id)
    expect lab.remaining().last() == 900
  })
}

test "a bottle that gives 0 mL stops a waiting request once it's moved, and a poured one lacks it" {
  play(() => {
    (brook, creek, _) = stray_lab()
    dry = brook.log(sample("2026-02-23", 1_000, 0.0))
    span = Span.month(brook.month)
    (poured, waiting) = (brook.request_for(span, 100), brook.request_for(span, 100))
    brook.pour(poured)
    brook.move(dry, creek.stream_id)
    expect brook.pour(waiting) fails e and e.message.contains("Feb 23, 2026 has been moved")
    expect brook.pours(poured) == [20, 60, 20, 0]
    row = brook.rosa.get("/pours.csv").body.lines()[4]
    expect row.starts_with("Nitrate,rosa,Bear Brook,2026-02,")
      and row.ends_with(",100,2026-02-23,0.0,0,2026-02-23,,,,")
  })
}

test "a plan that was made before a move can't be requested with the moved bottle" {
  play(() => {
    (brook, creek, stray) = stray_lab()
    brook.move(stray, creek.stream_id)
    expect brook.request(500) fails e and e.message.contains("may have been moved")
  })
}

test "of a move and a pouring that want the same bottle at once, one succeeds" {
  play(() => {
    (brook, creek, stray) = stray_lab()
    moving = Server.bottles.move(Seen.of(brook.record(stray).revision), creek.stream_id)
    racers = [
      brook.finn.new_call(moving),
      brook.manager.new_call(Server.pouring.record(brook.order(brook.request(500)))),
    ]
    statuses = simulate(only: [], () => tasks.map(racers, call => call.send().status()))
    expect statuses.count(status => status == 200) == 1 and statuses.all(status => status < 500)
    if statuses[0] == 200 {
      expect brook.remaining() == [1_000, 1_000] and creek.remaining() == [1_000, 800, 1_000]
    } else {
      expect brook.remaining() == [900, 500, 900] and creek.remaining() == [1_000, 1_000]
    }
  })
}
