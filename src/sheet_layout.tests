// What's on a sheet's paper, and where its parts are drawn at each width. The planner has the same
// table of pours, so that's measured here too.
import test_tabs { BrowserTab, css, open_blank_tab }
import server/scenarios
import ../share/periods { Span }
import ./account { sign_in_by_form }
import ./lab { dates, day, empty_lab, even_lab, sample, stocked_lab, year_lab }
import ./main { play }

with scenarios, test_tabs

// ## On paper

test "the printed sheet has each bottle's pour, and no other amount to mistake for the total" {
  play(() => {
    lab = stocked_lab()
    lab.spill(2, 50)
    tab = lab.manager.open_tab("/mixtures/{lab.request(500)}")
    tab.resize(each(700, 1_000), 900)  // about a sheet of paper, upright and on its side
    tab.set_printing(true)

    // The first two lines are the address and the site's header.
    expect tab.screen().lines()[2..] == [
      "Nitrate 500 mL of Bear Brook, February 2027",
      "Feb 1",
      "Feb 8",
      "Feb 15",
      "Feb 22",
      "Bottle Flow Share Exact (mL) Pour Left after",
      "[Feb 1] 120 m³ 11.9% 59.41 59 mL 941 mL",
      "[Feb 8] 480 m³ 47.5% 237.62 238 mL 462 mL",
      "[Feb 15] 300 m³ 29.7% 148.51 149 mL 751 mL",
      "[Feb 22] 110 m³ 10.9% 54.46 54 mL 346 mL",
      "The pours add up to 500 mL.",
      "Ready to pour",
      "Requested by rosa on Mar 1, 2027",
    ]
    expect not tab.overflows_horizontally(css("html"))
    tab.set_printing(false)
    tab.click(css("tbody a", text: "Feb 15"))
    expect tab.address() == "/bottles/{lab.bottle_ids[2]}"
  })
}

test "the paper has every one of a year's pours, with its days and counted flow" {
  set_time_limit(2m)
  play(() => {
    lab = year_lab()
    id = lab.request_for(dates("2025-10-01", "2026-09-30"), 3_650)
    tab = lab.manager.open_tab("/mixtures/{id}")
    expect tab.is_visible(
      "Limited by the bottle of Oct 13, 2025, which has 3,900 mL above its reserve."
    )
    tab.resize(700, 900)
    tab.set_printing(true)
    lines = tab.screen().lines()[2..]
    expect lines[..4] == [
      "Nitrate 3,650 mL of Bear Brook, Oct 1, 2025 to Sep 30, 2026",
      "Bottle Flow Days counted Counted flow Share Exact (mL) Pour Left after",
      "[Oct 6, 2025] 700 m³ 6 of 7 600 m³ 1.6% 60.00 60 mL 3,940 mL",
      "[Oct 13, 2025] 700 m³ 7 of 7 700 m³ 1.9% 70.00 70 mL 3,930 mL",
    ]
    expect lines[54..56] == [
      "[Oct 5, 2026] 700 m³ 2 of 7 200 m³ 0.5% 20.00 20 mL 3,980 mL",
      "The pours add up to 3,650 mL.",
    ]
  })
}

test "the paper has room for the largest flows and pours" {
  set_time_limit(2m)
  play(() => {
    lab = year_lab(volume_ml: 20_000, flow: 999_999_999.9)
    id = lab.request_for(dates("2025-10-01", "2026-09-30"), 1_000_000)
    tab = lab.manager.open_tab("/mixtures/{id}")
    tab.resize(each(700, 1_000), 900)  // about a sheet of paper, upright and on its side
    tab.set_printing(true)
    expect not tab.overflows_horizontally(css("html"))
    expect tab.bounding_box(css("table")).width <= tab.bounding_box(css(".cylinder")).width
  })
}

// ## A year's pours on a phone

fn is_above(tab: BrowserTab, upper: Str, lower: Str) -> Bool {
  box = tab.bounding_box(upper)
  box.y + box.height <= tab.bounding_box(lower).y
}

test "the question has a line for each pour, and opens at its warning even on a phone" {
  set_time_limit(2m)
  play(() => {
    lab = year_lab()
    id = lab.request_for(dates("2025-09-29", "2026-09-29"), 3_650)
    tab = lab.manager.open_tab("/mixtures/{id}")
    tab.resize(390, 800)
    tab.click("Record the pouring")
    detail = tab.texts(css("dialog p")).join(" ")
    expect detail.starts_with(
      "This doesn't stand for the whole period, since it has no bottle for Sep 29, 2025. Check the 53 pours below,"
    )
    expect detail.contains("undone. 70 mL from Oct 6, 2025 70 mL from Oct 13, 2025 70 mL")
    expect detail.ends_with(" 70 mL from Sep 28, 2026 10 mL from Oct 5, 2026")
    expect tab.bounding_box(css("dialog h2")).y >= 0.0 and tab.bounding_box("Record it").y < 780.0

    // With room for them all, they're as tall as 53 lines of 20 pixels.
    tab.resize(1_000, 2_400)
    expect tab.bounding_box(css("dialog p")).height > 1_060.0
  })
}

test "on a phone, a year's stage and buttons are in sight, and the paper still has just the pours" {
  set_time_limit(2m)
  play(() => {
    lab = year_lab()
    id = lab.request_for(dates("2025-10-01", "2026-09-30"), 3_650)
    tab = lab.manager.open_tab("/mixtures/{id}")
    tab.resize(390, 800)
    expect tab.texts(css("aside .badge")) == ["Ready to pour"]
    for target in [css("aside .badge"), "Record the pouring"] {
      box = tab.bounding_box(target)
      expect box.y >= 0.0 and box.y + box.height <= tab.bounding_box(css("nav")).y
    }

    expect is_above(tab, css("aside"), css(".cylinder"))
    expect not tab.overflows_horizontally(css("html"))

    tab.set_printing(true)
    expect tab.texts(css(".pour")).size == 53 and tab.texts(css("main button")).is_empty()
    expect is_above(tab, css(".total"), css("aside"))
  })
}

test "a sheet's buttons are below its warnings on a phone, and below or beside its pours elsewhere" {
  set_time_limit(2m)
  play(() => {
    lab = year_lab()
    id = lab.request_for(dates("2025-09-29", "2026-09-29"), 3_650)
    lab.remove(5)
    tab = lab.manager.open_tab("/mixtures/{id}")
    tab.resize(390, 800)
    expect tab.count(css(".alert")) == 2
    for warning in ["whole period", "has been removed"] {
      expect is_above(tab, css(".alert", showing: warning), css("aside"))
    }

    expect is_above(tab, css("aside"), css("table"))
    tab.resize(800, 800)
    expect is_above(tab, css(".total"), css("aside"))
    tab.resize(1_200, 800)
    expect tab.bounding_box(css("aside")).y == tab.bounding_boxes(css(".alert"))[0].y
  })
}

// ## Whole pours
// A pour that's cut off reads as a smaller one, so these measure where each is drawn.

// Whether each pour and each bottle's date is in sight, from end to end, with no scrolling
// sideways.
fn shows_whole_pours(tab: BrowserTab) -> Bool {
  frame = tab.bounding_box(css(".pours"))
  tab.bounding_boxes(css(".pour, tbody a"))
      .all(it => frame.x <= it.x and it.x + it.width <= frame.x + frame.width)
    and not tab.overflows_horizontally(css("html, tbody tr > :has(.pour, a)"))
}

test "a year's pours are whole on its sheet and in its planner, from a phone to a desk" {
  set_time_limit(3m)
  play(() => {
    lab = year_lab(flow: each(12_500.5, 1_000_000_000.0))
    id = lab.request_for(dates("2025-10-01", "2026-09-30"), 6_500)
    tab = lab.manager.open_tab("/plan/{lab.stream_id}?first=2025-10-01&last=2026-09-30&ml=6500")
    for is_sheet in [false, true] {
      if is_sheet { tab.visit("/mixtures/{id}") }
      for width in [360, 768, 960, 1_024, 1_100, 1_280] {
        tab.resize(width, 768)
        expect tab.texts(css(".pour"))[..2] == ["107 mL", "125 mL"]
        expect shows_whole_pours(tab)
        if width > 768 {
          (heading, pour) =
            (tab.bounding_box(css("th", text: "Pour")), tab.bounding_boxes(css(".pour"))[0])
          expect heading.x <= pour.x and pour.x + pour.width <= heading.x + heading.width
        }
      }
    }

    tab.resize(700, 900)
    tab.set_printing(true)
    expect tab.texts(css(".pour")).size == 53 and shows_whole_pours(tab)
  })
}

// No figures are wider than these, and a Portuguese date is among the longest.
test "the widest pours, and the figures beside them, are whole at any width and on paper" {
  set_time_limit(5m)
  play(() => {
    var lab = empty_lab()
    lab.bottle_ids = [
      lab.log(sample("2026-11-16", 20_000, 0.0)),
      lab.log(sample("2026-11-29", 20_000, 999_999_999.9)),
    ]

    (span, plan): (Span, Text) = each(
      (Span.month(day("2026-11-01").year_month()), "/2026-11?"),
      (dates("2026-11-01", "2026-11-30"), "?first=2026-11-01&last=2026-11-30&"),
    )
    id = lab.request_for(span, 19_900)
    lab.spill(1, 19_000)
    tab = open_blank_tab()
    tab.set_language(each("en-US", "pt-BR"))
    tab.visit(each("/mixtures/{id}", "/plan/{lab.stream_id}{plan}ml=2000000"))
    sign_in_by_form(tab, "manager", "a-password")
    expect tab.count(css(".pour")) == 2 and tab.count(css(".left.danger")) == 1

    // The layout is tightest where it changes. That's at whole rems, and at 769 px, where the cards
    // become rows.
    widths = List.filled_by(58, at => 368 + 16 * at) + [360, 769, 1_920]
    cut_at = widths.filter(width => {
      tab.resize(width, 768)
      not shows_whole_pours(tab) or tab.overflows_horizontally(css(".pours, tbody tr > *"))
    })

    expect cut_at == []
    tab.set_printing(true)
    for width in [700, 1_000] {  // about a sheet of paper, upright and on its side
      tab.resize(width, 900)
      expect shows_whole_pours(tab)
    }
  })
}

test "a narrow window leaves out the exact shares and no other column, and the paper has them" {
  set_time_limit(2m)
  play(() => {
    lab = even_lab()
    tab = lab.manager.open_tab(
      "/mixtures/{lab.request_for(dates("2026-01-27", "2026-02-23"), 400)}"
    )
    for (width, has_exact) in [(800, false), (900, true), (1_024, false), (1_280, true)] {
      tab.resize(width, 900)
      (heading, cell) = if has_exact { (" Exact (mL)", " 100.00") } else { ("", "") }
      expect tab.texts(css("th")).join(" ")
        == "Bottle Flow Days counted Counted flow Share{heading} Pour Left after"
      expect tab.texts(css("tbody tr:first-child td")).join(" ")
        == "Feb 2, 2026 100 m³ 7 of 7 100 m³ 25.0%{cell} 100 mL 900 mL"
      tab.set_printing(true)
      expect tab.texts(css(".exact")) == List.filled(4, Text("100.00"))
      tab.set_printing(false)
    }

    tab.resize(360, 900)
    expect tab.texts(css(".exact")).is_empty() and tab.texts(css(".pour")).size == 4
    tab.visit("/mixtures/{lab.request(400)}")
    for width in [360, 800, 900, 1_024, 1_280] {
      tab.resize(width, 900)
      expect tab.texts(css(".exact")).size == if width == 360 { 0 } else { 4 }
    }
  })
}
