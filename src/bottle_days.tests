// Which days a bottle's flow is for.
import test_tabs { css }
import server/scenarios
import ./lab { Lab, sample, thaw_lab }
import ./main { play }

with scenarios, test_tabs

fn days_shown(lab: Lab, position: Int) -> Text {
  lab.rosa.open_tab("/bottles/{lab.bottle_ids[position]}").texts(css(".days")).join(" ")
}

test "a bottle's days follow the previous week's bottle, or else are the last seven" {
  play(() => {
    lab = thaw_lab()
    expect days_shown(lab, 0) == "Its flow is for 7 days: Jan 27, 2026 to Feb 2, 2026."
    lab.redate(1, "2026-02-10")
    expect days_shown(lab, 1) == "Its flow is for 8 days: Feb 3, 2026 to Feb 10, 2026."
    expect days_shown(lab, 2) == "Its flow is for 6 days: Feb 11, 2026 to Feb 16, 2026."
    lab.redate(1, "2026-02-15")
    expect days_shown(lab, 1) == "Its flow is for 13 days: Feb 3, 2026 to Feb 15, 2026."
    expect days_shown(lab, 2) == "Its flow is for 1 day: Feb 16, 2026."
    lab.remove(1)
    expect days_shown(lab, 2) == "Its flow is for 7 days: Feb 10, 2026 to Feb 16, 2026."
  })
}

test "another stream's bottle makes no difference to a bottle's days" {
  play(() => {
    lab = thaw_lab()
    creek = lab.add_stream("Creek", 0)
    _ = creek.log(sample("2026-01-30", 500, 1.0))
    expect days_shown(lab, 0) == "Its flow is for 7 days: Jan 27, 2026 to Feb 2, 2026."
  })
}

test "the logging form says which days to give the flow for" {
  play(() => {
    tab = thaw_lab().finn.open_tab("/")
    tab.click("Log a bottle")
    expect tab.has_text(css("dialog"), "the days after this stream's bottle of the previous week")
    expect tab.has_text(css("dialog"), "the seven days that end on this date")
  })
}
