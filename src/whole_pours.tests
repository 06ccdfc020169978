// A pour that's cut off reads as a smaller one, so these measure where each is drawn.
import test_tabs { BrowserTab, css }
import server/scenarios
import ./lab { dates, year_lab }
import ./main { play }

with scenarios, test_tabs

// Whether each pour and each bottle's date is in sight, from end to end, with no scrolling
// sideways.
fn shows_whole_pours(tab: BrowserTab) -> Bool {
  frame = tab.bounding_box(css(".pours"))
  tab.bounding_boxes(css(".pour, tbody a"))
      .all(it => frame.x <= it.x and it.x + it.width <= frame.x + frame.width)
    and not tab.overflows_horizontally(css("html, tbody tr > :has(.pour, a)"))
}

test "a year's pours are whole on its sheet and in its planner, from a phone to a desk" {
  set_time_limit(3m)
  play(() => {
    lab = year_lab(flow: each(12_500.5, 1_000_000_000.0))
    id = lab.request_for(dates("2025-10-01", "2026-09-30"), 6_500)
    tab = lab.manager.open_tab("/plan/{lab.stream_id}?first=2025-10-01&last=2026-09-30&ml=6500")
    for is_sheet in [false, true] {
      if is_sheet { tab.visit("/mixtures/{id}") }
      for width in [360, 768, 960, 1_024, 1_100, 1_280] {
        tab.resize(width, 768)
        expect tab.texts(css(".pour"))[..2] == ["107 mL", "125 mL"]
        expect (width, shows_whole_pours(tab)) == (width, true)
      }
    }

    tab.resize(700, 900)
    tab.set_printing(true)
    expect tab.texts(css(".pour")).size == 53 and shows_whole_pours(tab)
  })
}
