// Planning a month's mixture, and requesting it. The weeks that a plan lacks are in
// partial_months.tests, and coming back to one is in plan_history.tests.
import calls
import test_tabs { BrowserTab, css }
import server/scenarios
import ./lab { Lab, day, empty_lab, even_lab, february, sample, stocked_lab }
import ./lab_model { Jar, Label }
import ./main { play }
import ../share/measures { Flow }
import ./bottles { Sample }

with scenarios

test "a request's pours follow the flows, and take no water yet" {
  play(() => {
    lab = stocked_lab()
    _ = lab.request(500)
    wanted = lab.finn.send(Server.planning.choices(lab.stream_id, :month(february))).wanted
    expect wanted.map(pour => Int(pour.ml)) == [59, 238, 149, 54]
    expect lab.remaining() == [1_000, 700, 950, 400]
  })
}

test "the largest mixture can be requested, and a milliliter more can't" {
  play(() => {
    lab = stocked_lab()
    _ = lab.request(1_263)
    expect lab.request(1_264) fails e
      and e.message
        == "These bottles can make at most 1,263 mL. Any more would take the bottle of Feb 8, 2027 below its reserve."
  })
}

test "a request can't repeat a bottle, or use one from another stream or a far month" {
  play(() => {
    lab = stocked_lab()
    creek = lab.add_stream("Creek", 0)
    foreign = creek.log(sample("2027-02-08", 500, 1.0))
    far = lab.log(sample("2027-01-24", 500, 1.0))
    for odd in [lab.bottle_ids[0], foreign, far, "nonsense"] {
      choice = Choice { ..lab.choice(10), bottle_ids: [lab.bottle_ids[0], odd] }
      expect lab.rosa.send(Server.planning.request(choice, "Nitrate")) fails e
        and e.message.contains("isn't on this month's shelf")
    }
  })
}

test "field staff can't request a mixture" {
  play(() => {
    lab = stocked_lab()
    expect lab.finn.send(Server.planning.request(lab.choice(10), "Nitrate")) fails e
      and e.message == "Only researchers and the lab manager can request a mixture."
  })
}

// ## Through the page

fn open_planner(lab: Lab) -> BrowserTab {
  tab = lab.rosa.open_tab("/")
  tab.click("Plan a mixture for February 2027")
  tab
}

test "the planner shows each pour, the largest mixture and its limit" with test_tabs {
  play(() => {
    tab = open_planner(stocked_lab())
    tab.type("Amount (mL)", "500")
    expect tab.texts(css(".share")) == ["11.9%", "47.5%", "29.7%", "10.9%"]
    expect tab.texts(css(".exact")) == ["59.41", "237.62", "148.51", "54.46"]
    expect tab.texts(css(".pour")) == ["59 mL", "238 mL", "149 mL", "54 mL"]
    expect tab.texts(css(".left")) == ["941 mL", "462 mL", "801 mL", "346 mL"]
    expect tab.texts(css(".total strong")) == ["500 mL"] and tab.count(css(".alert")) == 0
    expect tab.attribute(css(".plank li:nth-child(2) .poured"), "height") == "15.2"
    expect tab.texts(css(".largest strong")) == ["1,263 mL"]
    expect tab.is_visible("Limited by the bottle of Feb 8, which has 600 mL above its reserve.")
    expect tab.count(css(".plank li:nth-child(2) .badge")) == 1

    tab.click("Use the largest")
    expect tab.texts(css(".left")) == ["850 mL", "100 mL", "575 mL", "262 mL"]
    tab.type("Amount (mL)", "1264")
    expect tab.texts(css(".left"))[1] == "1 mL short" and tab.is_disabled("Request this mixture")
    expect tab.has_text(css(".alert"), "can make at most 1,263 mL")
    tab.type("Amount (mL)", "160000")
    expect tab.texts(css(".pour")) == ["19,010 mL", "76,039 mL", "47,525 mL", "17,426 mL"]
    tab.type("Amount (mL)", "2.5")
    expect tab.is_disabled("Request this mixture") and tab.count(css(".pour")) == 0
  })
}

test "a researcher swaps a bottle for next month's first, and requests that" with test_tabs {
  play(() => {
    lab = stocked_lab()
    _ = lab.log(Sample { ..sample("2027-03-01", 300, 470.0), note: "Cloudy" })
    tab = open_planner(lab)
    expect not tab.is_checked("Use Mar 1") and tab.count(css(".note")) == 0
    expect tab.texts(css(".left-out strong")) == ["Mar 1"]
    tab.click("Use Feb 8")
    tab.click("Use Mar 1")
    expect tab.texts(css(".note")) == ["Mar 1: Cloudy"]
    tab.type("Amount (mL)", "100")
    expect tab.texts(css(".pour")) == ["12 mL", "30 mL", "11 mL", "47 mL"]
    expect tab.texts(css(".largest strong")) == ["426 mL"]
    expect tab.texts(css(".alert"))
      == ["This won't stand for the whole month, since it has no bottle for Feb 8."]
    tab.type("What it's for", "Nitrate")
    tab.click("Request this mixture")
    wanted = lab.rosa.send(Server.planning.choices(lab.stream_id, :month(february))).wanted
    expect wanted.map(pour => Int(pour.ml)) == [12, 30, 11, 47]
  })
}

test "either planner shows a bottle's note until it's unticked" with test_tabs {
  (plan, bottle, lacked) = each(
    ("/2026-02", "Feb 9", "month, since it has no bottle for Feb 9"),
    (
      "?first=2026-01-27&last=2026-02-23",
      "Feb 9, 2026",
      "period, since it has no bottle for Feb 3, 2026 to Feb 9, 2026",
    ),
  )

  play(() => {
    lab = even_lab()
    lab.correct(1, was => Sample { ..was, note: "Cloudy" })
    tab = lab.rosa.open_tab("/plan/{lab.stream_id}{plan}")
    expect tab.texts(css(".note")) == ["{bottle}: Cloudy"] and tab.count(css(".alert")) == 0
    tab.click("Use {bottle}")
    expect tab.count(css(".note")) == 0
    expect tab.texts(css(".alert")) == ["This won't stand for the whole {lacked}."]
  })
}

test "the planner warns of other requests, tiny shares and an empty choice" with test_tabs {
  play(() => {
    lab = stocked_lab()
    _ = lab.request(1_000)
    tab = open_planner(lab)

    // That request leaves 125 mL of the second bottle, which is its pour in 263 mL.
    tab.type("Amount (mL)", "263")
    expect tab.count(css(".alert")) == 0
    tab.type("Amount (mL)", "264")
    expect tab.has_text(css(".alert"), "Waiting requests also want water from Feb 8, and")
    tab.type("Amount (mL)", "2")
    expect tab.is_visible("At this amount, the share from Feb 1 and Feb 22 rounds down to nothing.")
    for date in [1, 8, 15, 22] { tab.click("Use Feb {date}") }
    expect tab.is_visible("Choose at least one bottle.") and tab.is_disabled("Request this mixture")
  })
}

test "the slider sets the amount, and field staff can look but not request" with test_tabs {
  play(() => {
    lab = stocked_lab()
    tab = lab.finn.open_tab("/plan/{lab.stream_id}/2027-02")
    tab.type("Slide to choose an amount", "1010")
    expect tab.value("Amount (mL)") == "1010"
    expect tab.texts(css(".pour")) == ["120 mL", "480 mL", "300 mL", "110 mL"]
    expect not tab.is_visible("Request this mixture")
  })
}

// One bottle has a trickle of flow and nothing to spare, so the search has its furthest to go.
test "the planner copes with the largest bottles and flows" with test_tabs {
  play(() => {
    lab = empty_lab()
    flows: List<Flow> = [999_999_999.9, 912_345_678.9, 987_654_321.1, 955_555_555.5]
    for week, flow in flows {
      _ = lab.log(sample("2026-12-{(1 + 7 * week).zero_pad(2)}", 20_000, flow))
    }

    _ = lab.log(sample("2026-12-29", 100, 50_000.0))
    tab = lab.rosa.open_tab("/plan/{lab.stream_id}/2026-12")
    expect tab.texts(css(".largest strong")) == ["59,337 mL"]
    expect tab.is_visible("Limited by the bottle of Dec 29, which has nothing above its reserve.")
    tab.click("Use the largest")
    tab.type("What it's for", "Everything")
    tab.click("Request this mixture")
    expect tab.is_visible("Ready to pour")
  })
}

test "a poured mixture is drawn as used, and no longer competes for water" with test_tabs {
  play(() => {
    lab = stocked_lab()
    lab.pour(lab.request(1_000))
    tab = open_planner(lab)
    expect tab.count(css(".alert")) == 0

    // 1,000 mL is 64 high, and 475 mL have gone from this bottle.
    expect tab.attribute(css(".plank li:nth-child(2) .gone"), "height") == "30.4"
  })
}

test "the planner names its month, and shows each bottle as it stands" with test_tabs {
  play(() => {
    lab = stocked_lab()
    lab.spill(1, 300)
    _ = lab.log(sample("2027-01-25", 500, 9.5))
    tab = open_planner(lab)
    expect tab.texts(css("h1")) == ["A mixture for February 2027"]
    expect tab.texts(css("hgroup a")) == ["Bear Brook"]
    expect tab.texts(css(".place")) == [
      "Jan 25 500 mL 9.5 m³",
      "Feb 1 1,000 mL 120 m³",
      "Feb 8 400 mL 480 m³ Limit",
      "Feb 15 950 mL 300 m³",
      "Feb 22 400 mL 110 m³",
    ]
    expect tab.is_visible("Limited by the bottle of Feb 8, which has 300 mL above its reserve.")

    // Feb 8's share of 632 mL is 300.36 mL, which rounds down, and of 633 mL it's 300.83.
    expect tab.attribute("Slide to choose an amount", "max") == "632"
    tab.type("Amount (mL)", "633")
    expect tab.count(css(".too-much")) == 1 and tab.count(css("li:nth-child(3) .too-much")) == 1
    tab.type("Amount (mL)", "")
    expect tab.is_visible("Enter whole milliliters, from 1 to 632.")
  })
}

test "there's no warning about a bottle that rightly gives nothing" with test_tabs {
  play(() => {
    var lab = stocked_lab()
    lab.bottle_ids.push(lab.log(sample("2027-03-01", 200, 10.0)))
    _ = lab.request(500)
    lab.spill(4, 100)
    lab.correct_flow(4, 0.0)
    tab = open_planner(lab)
    tab.click("Use Mar 1")
    expect tab.texts(css(".pour"))[4] == "0 mL" and tab.count(css(".alert")) == 0
  })
}

// ## From the planner to the shelf, with drawn bottles

type SmallVolume = Int where 1 <= it <= 60
type SmallFlow = Int where 0 <= it <= 6
data Week { volume_ml: SmallVolume, flow: SmallFlow, is_left_out: Bool }

test "the pours that the planner shows are on the sheet and in the question, and leave the bottles" (
  weeks: [Week; 4],
  wanted_ml: SmallVolume,
) with test_tabs {
  set_time_limit(5m)
  play(() => {
    lab = empty_lab(usual_reserve_ml: 3)
    var chosen = List<Jar>()
    for at, week in weeks {
      date = "2027-02-{(1 + 7 * at).zero_pad(2)}"
      id = lab.log(sample(date, week.volume_ml, Flow.units(10 * week.flow)))
      label = Label { day: day(date), volume_ml: week.volume_ml, flow: week.flow }
      if not week.is_left_out {
        chosen.push(Jar { id, site: :brook, label, left_ml: week.volume_ml, reserve_ml: 3 })
      }
    }

    tab = lab.manager.open_tab("/plan/{lab.stream_id}/2027-02")
    for at, week in weeks {
      if week.is_left_out { tab.click("Use Feb {1 + 7 * at}") }
    }

    largest_ml = lab_model.largest_of(chosen)
    total_ml = max(1, min(wanted_ml, largest_ml))
    tab.type("Amount (mL)", "{total_ml}")
    expect tab.is_enabled("Request this mixture") == lab_model.can_make(chosen, total_ml)
    if not lab_model.can_make(chosen, total_ml) { return }

    shares = lab_model.shares_of(chosen, total_ml)
    (days, pours) = (shares.map(it => "Feb {it.day.day}"), shares.map(it => "{it.ml} mL"))
    expect tab.texts(css(".largest strong")) == ["{largest_ml} mL"]
    expect tab.texts(css("tbody a")) == days and tab.texts(css(".pour")) == pours
    planned = tab.texts(css("tbody tr"))
    tab.type("What it's for", "Nitrate")
    tab.click("Request this mixture")
    expect tab.is_visible("Ready to pour") and tab.texts(css("tbody tr")) == planned

    tab.click("Record the pouring")
    question = tab.texts(css("dialog")).join(" ")
    tab.click("Record it")
    expect question.split_text(" mL from ").list().size == shares.count(it => it.ml > 0) + 1
    for at, bottle in lab.shelved() {
      poured_ml = shares.filter(it => it.jar_id == bottle.id).sum(it => it.ml)
      expect bottle.remaining_ml == weeks[at].volume_ml - poured_ml
      if poured_ml > 0 {
        expect question.contains(" {poured_ml} mL from Feb {1 + 7 * at}")
      }
    }
  })
}
