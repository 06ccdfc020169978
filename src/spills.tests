// Correcting a spill that was mistyped.
import test_tabs { BrowserTab, css }
import server/scenarios
import ./lab { flooded_lab }
import ./main { play }

with scenarios, test_tabs

// A bottle's spills are numbered from 1, oldest first.
fn correct_by_form(tab: BrowserTab, number: Int, lost_ml: Str, reason: Str = "Mistyped") {
  tab.click("Correct spill {number}")
  tab.type("Amount really lost (mL)", lost_ml)
  tab.type("Why it's being corrected", reason)
  tab.click("Save the correction")
}

test "correcting a spill of 300 mL to 30 gives back the water, and a request is ready again" {
  play(() => {
    lab = flooded_lab()
    sheet = lab.rosa.open_tab("/mixtures/{lab.request(1_000)}")
    lab.spill(3, 300)
    sheet.reload()
    expect sheet.is_visible("Can't be poured") and sheet.texts(css(".largest strong")) == ["801 mL"]

    tab = lab.manager.open_tab("/bottles/{lab.bottle_ids[3]}")
    correct_by_form(tab, 1, "30")
    expect tab.texts(css(".stats dd"))[0] == "970 mL"
    expect tab.texts(css(".history p")) == [
      "Corrected spill 1, of Mar 1, 2027, from 300 mL to 30 mL: Mistyped",
      "Lost 300 mL: Knocked over",
      "Logged with 1,000 mL and a flow of 900 m³",
    ]
    expect tab.texts(css(".history .number")) == ["970 mL left", "700 mL left", "1,000 mL left"]

    sheet.reload()
    expect sheet.is_visible("Ready to pour") and sheet.texts(css(".largest strong")) == ["1,161 mL"]
    expect sheet.texts(css(".pour")) == ["84 mL", "83 mL", "83 mL", "750 mL"]
    sheet.visit("/plan/{lab.stream_id}/2026-02")
    expect sheet.texts(css(".largest strong")) == ["1,161 mL"]
    expect lab.rosa.get("/bottles.csv").body.lines()[4]
      == "Bear Brook,2026-02-23,900.0,1000,0,30,970,100,"
  })
}
