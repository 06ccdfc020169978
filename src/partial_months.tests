// A mixture that lacks a week has to say so, wherever it's shown.
import test_tabs { css }
import server/scenarios
import ./lab { Lab, flooded_lab, sample }
import ./main { play }

with scenarios, test_tabs

// The last cell of each line of the pours download, beginning with its heading.
fn last_column(lab: Lab) -> List<Text> {
  lines = lab.rosa.get("/pours.csv").body.lines()
  lines.map(line => Text(line.cut_last(',').1 else panic("there are several columns")))
}

test "a mixture of three weeks names the fourth, before and after that's logged" {
  play(() => {
    lab = flooded_lab(weeks: 3)
    id = lab.request(600)
    if each(false, true) { _ = lab.log(sample("2026-02-23", 1_000, 900.0)) }
    warning = "This doesn't stand for the whole month, since it has no bottle for Feb 23."

    tab = lab.manager.open_tab("/mixtures")
    expect tab.texts(css(".queue .badge")) == ["Ready to pour", "Partial month"]
    tab.click("Nitrate")
    expect tab.is_visible("Ready to pour") and tab.texts(css(".alert")) == [warning]
    expect tab.texts(css(".pour")) == ["200 mL", "200 mL", "200 mL"]
    tab.click("Record the pouring")
    expect tab.has_text(css("dialog"), warning)
    tab.click("Record it")
    expect lab.remaining()[..3] == [800, 800, 800]
    expect last_column(lab) == ["missing_weeks", "2026-02-23", "2026-02-23", "2026-02-23"]

    tab.visit("/mixtures")
    expect tab.texts(css("tbody .badge")) == ["Partial month", "Poured"]
    tab.visit("/mixtures/{id}")
    tab.set_printing(true)
    expect tab.screen().contains(warning)
  })
}
