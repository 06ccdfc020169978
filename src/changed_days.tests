// A bottle's days can change after a request, through what happens to the week before's bottle.
import calls { Edit }
import tasks
import test_tabs { css }
import server/scenarios
import ./bottles
import ./lab { Lab, dates, sample, thaw_lab }
import ./main { play }
import ./pouring
import ./requests

with scenarios

test "a waiting request has to be updated to the new days, and a poured one keeps the old"
    with test_tabs {
  play(() => {
    (lab, span) = (thaw_lab(), dates("2026-02-13", "2026-02-23"))
    (poured, waiting, canceled) =
      (lab.request_for(span, 300), lab.request_for(span, 300), lab.request_for(span, 300))
    expect lab.pours(waiting) == [67, 233]
    lab.pour(poured)
    lab.cancel(canceled)
    lab.redate(1, "2026-02-11")

    why = "The bottle of Feb 16, 2026 was for Feb 10, 2026 to Feb 16, 2026 when these pours were worked out, and is now for Feb 12, 2026 to Feb 16, 2026, because a bottle of the week before was logged, redated, moved or removed."
    expect lab.pour(waiting) fails e and e.message == "Nothing was recorded. {why}"
    tab = lab.manager.open_tab("/mixtures/{waiting}")
    expect tab.texts(css(".alert")) == [why] and tab.is_disabled("Record the pouring")
    tab.click("Update the pours")
    expect tab.texts(css(".pour")) == ["86 mL", "214 mL"] and tab.is_visible("Ready to pour")

    first_portions = [waiting, poured, canceled].map(id => {
      portion = lab.order(id).value.recipe.pours[0].portion else panic("it's for exact dates")
      "{portion.days_counted} of {portion.days.size()}, {portion.counted_flow}"
    })

    expect first_portions == ["4 of 5, 80.0", "4 of 7, 57.1", "4 of 7, 57.1"]
  })
}

test "new days stop a pouring even if the pours come out the same, and so does the old screen" {
  play(() => {
    lab = thaw_lab()
    id = lab.request_for(dates("2026-02-10", "2026-02-23"), 300)
    seen = lab.order(id)
    lab.redate(1, "2026-02-11")
    expect lab.pour(id) fails e and e.message.contains("is now for Feb 12, 2026")
    lab.rosa.send(Server.requests.rework(seen, 300))
    expect seen.value.recipe.pours.map(it => Int(it.ml)) == [100, 200]
      and lab.pours(id) == [100, 200]
    expect lab.manager.send(Server.pouring.record(seen)) fails e and e.code == "changed_elsewhere"
    lab.pour(id)
    expect lab.remaining() == [1_000, 1_000, 900, 800, 1_000]
  })
}

test "logging or removing another bottle stops a pouring just when it changes the days" {
  play(() => {
    lab = thaw_lab()
    (before, is_stopped) = each(("2026-01-26", false), ("2026-01-27", true))
    id = lab.request_for(dates("2026-02-01", "2026-02-02"), 100)
    _ = lab.log(sample(before, 500, 1.0))
    expect (lab.manager.post_call(Server.pouring.record(lab.order(id))).status() != 200)
      == is_stopped

    lab.redate(2, if is_stopped { "2026-02-17" } else { "2026-02-16" })
    later = lab.request_for(dates("2026-02-20", "2026-02-23"), 100)
    lab.remove(2)
    expect (lab.manager.post_call(Server.pouring.record(lab.order(later))).status() != 200)
      == is_stopped
  })
}

test "a month's request doesn't depend on its bottles' days" {
  play(() => {
    lab = thaw_lab()
    id = Lab { ..lab, bottle_ids: lab.bottle_ids[2..4] }.request(300)
    lab.redate(1, "2026-02-11")
    lab.pour(id)
    expect lab.remaining() == [1_000, 1_000, 900, 800, 1_000]
  })
}

test "a corrected flow stops a pouring, even if its counted flow is the same" {
  play(() => {
    lab = thaw_lab()
    id = lab.request_for(dates("2026-03-01", "2026-03-01"), 100)
    lab.correct_flow(4, 1_400.1)
    expect lab.pour(id) fails e and e.message.contains("Mar 2, 2026 has been corrected")
  })
}

test "a request whose bottle is removed, or has no day left inside, can only be canceled"
    with test_tabs {
  play(() => {
    lab = thaw_lab()
    id = lab.request_for(dates("2026-02-10", "2026-02-11"), 100)
    if each(true, false) { lab.remove(2) } else { lab.redate(1, "2026-02-11") }
    tab = lab.rosa.open_tab("/mixtures/{id}")
    expect tab.texts(css("aside button")) == ["Cancel the request"]
    expect tab.is_visible("Can't be poured")
      and tab.has_text(
        css("aside"),
        "or has no day left inside these dates, so it has to be requested again.",
      )
    expect lab.rework(id, 100) fails e and e.kind is :invalid
  })
}

test "a pouring that races an update and another bottle's new date is never by stale days" {
  play(() => {
    simulate(only: [], () => {
      lab = thaw_lab()
      id = lab.request_for(dates("2026-02-13", "2026-02-23"), 300)
      change = Edit.of(sample("2026-02-09", 1_000, 100.0), sample("2026-02-11", 1_000, 100.0))
      racers = [
        lab.manager.new_call(Server.pouring.record(lab.order(id))),
        lab.finn.new_call(Server.bottles.correct(lab.bottle_ids[1], change)),
        lab.rosa.new_call(Server.requests.rework(lab.order(id), 300)),
      ]
      statuses = tasks.map(racers, call => call.send().status())
      expect statuses[1] == 200 and statuses.all(status => status < 500)
      if statuses[0] == 200 {
        expect lab.pours(id) == [67, 233] and lab.remaining() == [1_000, 1_000, 933, 767, 1_000]
      } else {
        expect lab.remaining() == [1_000, 1_000, 1_000, 1_000, 1_000]
      }
    })
  })
}
