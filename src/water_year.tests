// A mixture of a year's bottles.
import test_tabs { BrowserTab, css }
import server/scenarios
import ./lab { dates, year_lab }
import ./main { play }

with scenarios, test_tabs

test "a water year's largest mixture is over 160,000 mL, and can be requested and poured" {
  play(() => {
    (lab, year) = (year_lab(), dates("2025-10-01", "2026-09-30"))
    expect lab.pours(lab.request_for(year, 3_650)) == [60] + List.filled(51, 70) + [20]
    expect lab.request_for(year, 203_359) fails e
      and e.message
        == "These bottles can make at most 203,358 mL. Any more would take the bottle of Oct 13, 2025 below its reserve."
    lab.pour(lab.request_for(year, 203_358))
    expect lab.offered(year).map(it => Int(it.remaining_ml))
      == [657] + List.filled(51, 100) + [2_885]
  })
}

test "the paper has every one of a year's pours, with its days and counted flow" {
  set_time_limit(2m)
  play(() => {
    lab = year_lab()
    id = lab.request_for(dates("2025-10-01", "2026-09-30"), 3_650)
    tab = lab.manager.open_tab("/mixtures/{id}")
    expect tab.is_visible(
      "Limited by the bottle of Oct 13, 2025, which has 3,900 mL above its reserve."
    )
    tab.resize(700, 900)
    tab.set_printing(true)
    lines = tab.screen().lines()[2..]
    expect lines[..4] == [
      "Nitrate 3,650 mL of Bear Brook, Oct 1, 2025 to Sep 30, 2026",
      "Bottle Flow Days counted Counted flow Share Exact (mL) Pour Left after",
      "[Oct 6, 2025] 700 m³ 6 of 7 600 m³ 1.6% 60.00 60 mL 3,940 mL",
      "[Oct 13, 2025] 700 m³ 7 of 7 700 m³ 1.9% 70.00 70 mL 3,930 mL",
    ]
    expect lines[54..56] == [
      "[Oct 5, 2026] 700 m³ 2 of 7 200 m³ 0.5% 20.00 20 mL 3,980 mL",
      "The pours add up to 3,650 mL.",
    ]
  })
}

test "the paper has room for the largest flows and pours" {
  set_time_limit(2m)
  play(() => {
    lab = year_lab(volume_ml: 20_000, flow: 999_999_999.9)
    id = lab.request_for(dates("2025-10-01", "2026-09-30"), 1_000_000)
    tab = lab.manager.open_tab("/mixtures/{id}")
    tab.resize(each(700, 1_000), 900)  // about a sheet of paper, upright and on its side
    tab.set_printing(true)
    expect not tab.overflows_horizontally(css("html"))
    expect tab.bounding_box(css("table")).width <= tab.bounding_box(css(".cylinder")).width
  })
}

test "the question has a line for each pour, and opens at its warning even on a phone" {
  set_time_limit(2m)
  play(() => {
    lab = year_lab()
    id = lab.request_for(dates("2025-09-29", "2026-09-29"), 3_650)
    tab = lab.manager.open_tab("/mixtures/{id}")
    tab.resize(390, 800)
    tab.click("Record the pouring")
    detail = tab.texts(css("dialog p")).join(" ")
    expect detail.starts_with(
      "This doesn't stand for the whole period, since it has no bottle for Sep 29, 2025. Check the 53 pours below,"
    )
    expect detail.contains("undone. 70 mL from Oct 6, 2025 70 mL from Oct 13, 2025 70 mL")
    expect detail.ends_with(" 70 mL from Sep 28, 2026 10 mL from Oct 5, 2026")
    expect tab.bounding_box(css("dialog h2")).y >= 0.0 and tab.bounding_box("Record it").y < 780.0

    // With room for them all, they're as tall as 53 lines of 20 pixels.
    tab.resize(1_000, 2_400)
    expect tab.bounding_box(css("dialog p")).height > 1_060.0
  })
}

test "on a phone, a year's stage and buttons are in sight, and the paper still has just the pours" {
  set_time_limit(2m)
  play(() => {
    lab = year_lab()
    id = lab.request_for(dates("2025-10-01", "2026-09-30"), 3_650)
    tab = lab.manager.open_tab("/mixtures/{id}")
    tab.resize(390, 800)
    expect tab.texts(css("aside .badge")) == ["Ready to pour"]
    for target in [css("aside .badge"), "Record the pouring"] {
      box = tab.bounding_box(target)
      expect box.y >= 0.0 and box.y + box.height <= tab.bounding_box(css("nav")).y
    }

    expect is_above(tab, css("aside"), css(".cylinder"))
    expect not tab.overflows_horizontally(css("html"))

    tab.set_printing(true)
    expect tab.texts(css(".pour")).size == 53 and tab.texts(css("main button")).is_empty()
    expect is_above(tab, css(".total"), css("aside"))
  })
}

fn is_above(tab: BrowserTab, upper: Str, lower: Str) -> Bool {
  box = tab.bounding_box(upper)
  box.y + box.height <= tab.bounding_box(lower).y
}

test "a sheet's buttons are below its warnings on a phone, and below or beside its pours elsewhere" {
  set_time_limit(2m)
  play(() => {
    lab = year_lab()
    id = lab.request_for(dates("2025-09-29", "2026-09-29"), 3_650)
    lab.remove(5)
    tab = lab.manager.open_tab("/mixtures/{id}")
    tab.resize(390, 800)
    expect tab.count(css(".alert")) == 2
    for warning in ["whole period", "has been removed"] {
      expect is_above(tab, css(".alert", showing: warning), css("aside"))
    }

    expect is_above(tab, css("aside"), css("table"))
    tab.resize(800, 800)
    expect is_above(tab, css(".total"), css("aside"))
    tab.resize(1_200, 800)
    expect tab.bounding_box(css("aside")).y == tab.bounding_boxes(css(".alert"))[0].y
  })
}
