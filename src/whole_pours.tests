// A pour that's cut off reads as a smaller one, so these measure where each is drawn.
import test_tabs { BrowserTab, css, open_blank_tab }
import server/scenarios
import ../share/periods { Span }
import ./account { sign_in_by_form }
import ./lab { dates, day, empty_lab, sample, year_lab }
import ./main { play }

with scenarios, test_tabs

// Whether each pour and each bottle's date is in sight, from end to end, with no scrolling
// sideways.
fn shows_whole_pours(tab: BrowserTab) -> Bool {
  frame = tab.bounding_box(css(".pours"))
  tab.bounding_boxes(css(".pour, tbody a"))
      .all(it => frame.x <= it.x and it.x + it.width <= frame.x + frame.width)
    and not tab.overflows_horizontally(css("html, tbody tr > :has(.pour, a)"))
}

test "a year's pours are whole on its sheet and in its planner, from a phone to a desk" {
  set_time_limit(3m)
  play(() => {
    lab = year_lab(flow: each(12_500.5, 1_000_000_000.0))
    id = lab.request_for(dates("2025-10-01", "2026-09-30"), 6_500)
    tab = lab.manager.open_tab("/plan/{lab.stream_id}?first=2025-10-01&last=2026-09-30&ml=6500")
    for is_sheet in [false, true] {
      if is_sheet { tab.visit("/mixtures/{id}") }
      for width in [360, 768, 960, 1_024, 1_100, 1_280] {
        tab.resize(width, 768)
        expect tab.texts(css(".pour"))[..2] == ["107 mL", "125 mL"]
        expect shows_whole_pours(tab)
        if width > 768 {
          (heading, pour) =
            (tab.bounding_box(css("th", text: "Pour")), tab.bounding_boxes(css(".pour"))[0])
          expect heading.x <= pour.x and pour.x + pour.width <= heading.x + heading.width
        }
      }
    }

    tab.resize(700, 900)
    tab.set_printing(true)
    expect tab.texts(css(".pour")).size == 53 and shows_whole_pours(tab)
  })
}

// No figures are wider than these, and a Portuguese date is among the longest.
test "the widest pours, and the figures beside them, are whole at any width and on paper" {
  set_time_limit(5m)
  play(() => {
    var lab = empty_lab()
    lab.bottle_ids = [
      lab.log(sample("2026-11-16", 20_000, 0.0)),
      lab.log(sample("2026-11-29", 20_000, 999_999_999.9)),
    ]

    (span, plan): (Span, Text) = each(
      (Span.month(day("2026-11-01").year_month()), "/2026-11?"),
      (dates("2026-11-01", "2026-11-30"), "?first=2026-11-01&last=2026-11-30&"),
    )
    id = lab.request_for(span, 19_900)
    lab.spill(1, 19_000)
    tab = open_blank_tab()
    tab.set_language(each("en-US", "pt-BR"))
    tab.visit(each("/mixtures/{id}", "/plan/{lab.stream_id}{plan}ml=2000000"))
    sign_in_by_form(tab, "manager", "a-password")
    expect tab.count(css(".pour")) == 2 and tab.count(css(".left.danger")) == 1

    // The layout is tightest where it changes. That's at whole rems, and at 769 px, where the cards
    // become rows.
    widths = List.filled_by(58, at => 368 + 16 * at) + [360, 769, 1_920]
    cut_at = widths.filter(width => {
      tab.resize(width, 768)
      not shows_whole_pours(tab) or tab.overflows_horizontally(css(".pours, tbody tr > *"))
    })

    expect cut_at == []
    tab.set_printing(true)
    for width in [700, 1_000] {  // about a sheet of paper, upright and on its side
      tab.resize(width, 900)
      expect shows_whole_pours(tab)
    }
  })
}
