// Planning a mixture for exact dates, through the page.
import test_tabs { BrowserTab, css }
import server/scenarios { becomes_true }
import ../share/measures { Flow }
import ./lab { Lab, dates, day, empty_lab, sample, thaw_lab, year_lab }
import ./main { play }

with scenarios, test_tabs

fn open_plan(lab: Lab, first: Str, last: Str) -> BrowserTab {
  lab.rosa.open_tab("/plan/{lab.stream_id}?first={first}&last={last}")
}

test "a month's planner leads to a plan for its dates, whose pours are then on the sheet" {
  play(() => {
    lab = thaw_lab()
    tab = lab.rosa.open_tab("/plan/{lab.stream_id}/2026-02")
    tab.click("Plan for exact dates")
    expect (tab.value("First day"), tab.value("Last day")) == ("2026-02-01", "2026-02-28")
    expect tab.texts(css("h1")) == ["A mixture for Feb 1, 2026 to Feb 28, 2026"]
    expect tab.texts(css(".tile")) == [
      "Feb 2, 2026 1,000 mL 700 m³, 2 of 7 days Counts 200 m³",
      "Feb 9, 2026 1,000 mL 100 m³, 7 of 7 days Counts 100 m³",
      "Feb 16, 2026 1,000 mL 100 m³, 7 of 7 days Counts 100 m³",
      "Feb 23, 2026 1,000 mL 200 m³, 7 of 7 days Counts 200 m³",
      "Mar 2, 2026 1,000 mL Limit 1,400 m³, 5 of 7 days Counts 1,000 m³",
    ]
    expect tab.texts(css(".largest strong")) == ["1,440 mL"]
    expect tab.is_visible(
      "Limited by the bottle of Mar 2, 2026, which has 900 mL above its reserve."
    )
    tab.type("Amount (mL)", "800")
    rows: List<Text> = [
      "Feb 2, 2026 700 m³ 2 of 7 200 m³ 12.5% 100.00 100 mL 900 mL",
      "Feb 9, 2026 100 m³ 7 of 7 100 m³ 6.3% 50.00 50 mL 950 mL",
      "Feb 16, 2026 100 m³ 7 of 7 100 m³ 6.3% 50.00 50 mL 950 mL",
      "Feb 23, 2026 200 m³ 7 of 7 200 m³ 12.5% 100.00 100 mL 900 mL",
      "Mar 2, 2026 1,400 m³ 5 of 7 1,000 m³ 62.5% 500.00 500 mL 500 mL",
    ]
    expect tab.texts(css("tbody tr")) == rows and tab.count(css(".alert")) == 0
    tab.type("What it's for", "Nitrate")
    tab.click("Request this mixture")
    expect tab.is_visible("800 mL of Bear Brook, Feb 1, 2026 to Feb 28, 2026")
    expect tab.texts(css("tbody tr")) == rows and tab.texts(css(".largest strong")) == ["1,440 mL"]
  })
}

test "field staff can start a plan from the shelf, and are told of dates that won't do" {
  play(() => {
    tab = thaw_lab().finn.open_tab("/")
    tab.click("Plan for exact dates")
    expect tab.has_text(css(".empty"), "Choose the first day and the last")
    tab.type("First day", "2025-10-01")
    tab.type("Last day", "2026-10-02")
    expect tab.texts(css(".alert"))
      == ["A mixture spans at most 366 days, including its first and its last."]
    tab.type("Last day", "2025-09-30")
    expect tab.texts(css(".alert")) == ["The last day can't be before the first."]
    tab.type("Last day", "2025-10-01")
    expect tab.is_visible("No bottle has a day inside these dates.")
    tab.type("Last day", "2026-10-01")
    expect tab.is_visible("5 of 5 ticked") and not tab.is_visible("Request this mixture")
  })
}

test "new dates can't be requested with the last ones' bottles, while theirs are on the way" {
  play(() => {
    tab = open_plan(thaw_lab(), "2026-02-10", "2026-02-23")
    tab.set_network(:offline)
    tab.type("Last day", "2026-02-28")
    expect tab.is_visible("Finding the bottles…") and not tab.is_visible("Request this mixture")
    tab.set_network(:ok)
    expect becomes_true(15s, () => tab.is_visible("3 of 3 ticked"))
  })
}

test "a share that rounds to nothing is warned of, unless its counted flow is nothing too" {
  play(() => {
    lab = thaw_lab()
    lab.correct_flow(0, 0.1)
    tab = open_plan(lab, "2026-02-01", "2026-02-28")
    tab.type("Amount (mL)", "4")
    expect tab.texts(css(".alert"))
      == ["At this amount, the share from Feb 9, 2026 and Feb 16, 2026 rounds down to nothing."]
  })
}

test "a year's bottles can be tapped on a phone, and its largest mixture requested" {
  set_time_limit(2m)
  play(() => {
    tab = open_plan(year_lab(), "2025-10-01", "2026-09-30")
    tab.resize(360, 800)
    tiles = tab.bounding_boxes(css(".tile"))
    expect tiles.size == 53 and tiles[0].y == tiles[1].y
    expect tiles.all(it => it.height >= 44.0 and it.x >= 0.0 and it.x + it.width <= 360.0)
    tab.click("Untick all")
    tab.click(css(".tile small", text: "Counts 200 m³"))
    expect tab.texts(css("tbody a")) == ["Oct 5, 2026"] and tab.is_visible("1 of 53 ticked")
    tab.click("Tick all")
    tab.click("Use the largest")
    expect tab.value("Amount (mL)") == "203358" and tab.count(css(".pour")) == 53
    tab.type("What it's for", "Everything")
    tab.click("Request this mixture")
    expect tab.is_visible("203,358 mL of Bear Brook, Oct 1, 2025 to Sep 30, 2026")
  })
}

// These dates have the most bottles that any can. One has a trickle of flow and nothing to spare,
// so the search for the largest mixture has its furthest to go.
test "the planner copes with 54 of the largest bottles and flows" {
  set_time_limit(2m)
  play(() => {
    lab = empty_lab()
    for week in 0..54 {
      sunday = day("2023-01-01").plus_days(7 * week) else panic("that's a date")
      flow = Flow.units(10 * (999_999_999 - week * week * 7_654_321 % 49_999_991))
      _ = lab.log(
        if week == 30 {
          sample("{sunday}", 100, 50_000.0)
        } else {
          sample("{sunday}", 20_000, flow)
        }
      )
    }

    tab = open_plan(lab, "2023-01-01", "2024-01-01")
    expect tab.is_visible("54 of 54 ticked") and tab.texts(css(".largest strong")) == ["811,931 mL"]
    tab.type("Amount (mL)", "2000000")
    expect tab.has_text(css(".alert.danger"), "the bottle of Jul 30, 2023 below its reserve")
    tab.click("Use the largest")
    tab.type("What it's for", "Everything")
    tab.click("Request this mixture")
    expect tab.is_visible("Ready to pour") and tab.count(css(".pour")) == 54
  })
}
