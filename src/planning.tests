import calls { Seen }
import test_tabs { BrowserTab, css }
import server/scenarios
import ./lab { Lab, empty_lab, february, sample, stocked_lab }
import ./main { play }
import ./streams { StreamDetails }
import ../share/measures { Flow }
import ./bottles { Sample }

with scenarios

test "a request's pours follow the flows, and take no water yet" {
  play(() => {
    lab = stocked_lab()
    _ = lab.request(500)
    wanted = lab.finn.send(Server.planning.choices(lab.stream_id, february)).wanted
    expect wanted.map(pour => Int(pour.ml)) == [59, 238, 149, 54]
    expect lab.remaining() == [1_000, 700, 950, 400]
  })
}

test "the largest mixture can be requested, and a milliliter more can't" {
  play(() => {
    lab = stocked_lab()
    _ = lab.request(1_263)
    expect lab.request(1_264) fails e
      and e.message
        == "These bottles can make at most 1,263 mL. Any more would take the bottle of Feb 8, 2027 below its reserve."
  })
}

test "a request can't repeat a bottle, or use one from another stream or a far month" {
  play(() => {
    lab = stocked_lab()
    creek =
      lab.manager.send(Server.streams.add(StreamDetails { name: "Creek", usual_reserve_ml: 0 }))
    foreign = lab.finn.send(Server.bottles.log(creek, sample("2027-02-08", 500, 1.0)))
    far = lab.log(sample("2027-01-24", 500, 1.0))
    for odd in [lab.bottle_ids[0], foreign, far, "nonsense"] {
      choice = Choice { ..lab.choice(10), bottle_ids: [lab.bottle_ids[0], odd] }
      expect lab.rosa.send(Server.planning.request(choice, "Nitrate")) fails e
        and e.message.contains("isn't on this month's shelf")
    }
  })
}

test "field staff can't request a mixture" {
  play(() => {
    lab = stocked_lab()
    expect lab.finn.send(Server.planning.request(lab.choice(10), "Nitrate")) fails e
      and e.message == "Only researchers and the lab manager can request a mixture."
  })
}

// ## Through the page

fn open_planner(lab: Lab) -> BrowserTab {
  tab = lab.rosa.open_tab("/")
  tab.click("Plan a mixture for February 2027")
  tab
}

test "the planner shows each pour, the largest mixture and its limit" with test_tabs {
  play(() => {
    tab = open_planner(stocked_lab())
    tab.type("Amount (mL)", "500")
    expect tab.texts(css(".share")) == ["11.9%", "47.5%", "29.7%", "10.9%"]
    expect tab.texts(css(".exact")) == ["59.41", "237.62", "148.51", "54.46"]
    expect tab.texts(css(".pour")) == ["59 mL", "238 mL", "149 mL", "54 mL"]
    expect tab.texts(css(".left")) == ["941 mL", "462 mL", "801 mL", "346 mL"]
    expect tab.texts(css(".total strong")) == ["500 mL"] and tab.count(css(".alert")) == 0
    expect tab.attribute(css(".plank li:nth-child(2) .poured"), "height") == "15.2"
    expect tab.texts(css(".largest strong")) == ["1,263 mL"]
    expect tab.is_visible("Limited by the bottle of Feb 8, which has 600 mL above its reserve.")
    expect tab.count(css(".plank li:nth-child(2) .badge")) == 1

    tab.click("Use the largest")
    expect tab.texts(css(".left")) == ["850 mL", "100 mL", "575 mL", "262 mL"]
    tab.type("Amount (mL)", "1264")
    expect tab.texts(css(".left"))[1] == "1 mL short" and tab.is_disabled("Request this mixture")
    expect tab.has_text(css(".alert"), "can make at most 1,263 mL")
    tab.type("Amount (mL)", "160000")
    expect tab.texts(css(".pour")) == ["19,010 mL", "76,039 mL", "47,525 mL", "17,426 mL"]
    tab.type("Amount (mL)", "2.5")
    expect tab.is_disabled("Request this mixture") and tab.count(css(".pour")) == 0
  })
}

test "a researcher swaps a bottle for next month's first, and requests that" with test_tabs {
  play(() => {
    lab = stocked_lab()
    _ = lab.log(Sample { ..sample("2027-03-01", 300, 470.0), note: "Cloudy" })
    tab = open_planner(lab)
    expect not tab.is_checked("Use Mar 1")
    tab.click("Use Feb 8")
    tab.click("Use Mar 1")
    expect tab.texts(css(".note")) == ["Mar 1: Cloudy"]
    tab.type("Amount (mL)", "100")
    expect tab.texts(css(".pour")) == ["12 mL", "30 mL", "11 mL", "47 mL"]
    expect tab.texts(css(".largest strong")) == ["426 mL"]
    expect tab.texts(css(".alert"))
      == ["This won't stand for the whole month, since it has no bottle for Feb 8."]
    tab.type("What it's for", "Nitrate")
    tab.click("Request this mixture")
    wanted = lab.rosa.send(Server.planning.choices(lab.stream_id, february)).wanted
    expect wanted.map(pour => Int(pour.ml)) == [12, 30, 11, 47]
  })
}

test "the planner warns of other requests, tiny shares and an empty choice" with test_tabs {
  play(() => {
    lab = stocked_lab()
    _ = lab.request(1_000)
    tab = open_planner(lab)

    // That request leaves 125 mL of the second bottle, which is its pour in 263 mL.
    tab.type("Amount (mL)", "263")
    expect tab.count(css(".alert")) == 0
    tab.type("Amount (mL)", "264")
    expect tab.has_text(css(".alert"), "Waiting requests also want water from Feb 8, and")
    tab.type("Amount (mL)", "2")
    expect tab.is_visible("At this amount, the share from Feb 1 and Feb 22 rounds down to nothing.")
    for day in [1, 8, 15, 22] { tab.click("Use Feb {day}") }
    expect tab.is_visible("Choose at least one bottle.") and tab.is_disabled("Request this mixture")
  })
}

test "the slider sets the amount, and field staff can look but not request" with test_tabs {
  play(() => {
    lab = stocked_lab()
    tab = lab.finn.open_tab("/plan/{lab.stream_id}/2027-02")
    tab.type("Slide to choose an amount", "1010")
    expect tab.value("Amount (mL)") == "1010"
    expect tab.texts(css(".pour")) == ["120 mL", "480 mL", "300 mL", "110 mL"]
    expect not tab.is_visible("Request this mixture")
  })
}

// One bottle has a trickle of flow and nothing to spare, so the search has its furthest to go.
test "the planner copes with the largest bottles and flows" with test_tabs {
  play(() => {
    lab = empty_lab()
    flows: List<Flow> = [999_999_999.9, 912_345_678.9, 987_654_321.1, 955_555_555.5]
    for week, flow in flows {
      _ = lab.log(sample("2026-12-{(1 + 7 * week).zero_pad(2)}", 20_000, flow))
    }

    _ = lab.log(sample("2026-12-29", 100, 50_000.0))
    tab = lab.rosa.open_tab("/plan/{lab.stream_id}/2026-12")
    expect tab.texts(css(".largest strong")) == ["59,337 mL"]
    expect tab.is_visible("Limited by the bottle of Dec 29, which has nothing above its reserve.")
    tab.click("Use the largest")
    tab.type("What it's for", "Everything")
    tab.click("Request this mixture")
    expect tab.is_visible("Ready to pour")
  })
}

test "a poured mixture is drawn as used, and no longer competes for water" with test_tabs {
  play(() => {
    lab = stocked_lab()
    lab.pour(lab.request(1_000))
    tab = open_planner(lab)
    expect tab.count(css(".alert")) == 0

    // 1,000 mL is 64 high, and 475 mL have gone from this bottle.
    expect tab.attribute(css(".plank li:nth-child(2) .gone"), "height") == "30.4"
  })
}

test "the planner warns of a week that has no bottle" with test_tabs {
  play(() => {
    lab = stocked_lab()
    lab.finn.send(Server.bottles.remove(Seen.of(lab.shelved()[2])))
    expect open_planner(lab).texts(css(".alert"))
      == ["This won't stand for the whole month, since it has no bottle for Feb 15."]
  })
}
