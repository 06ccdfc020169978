// A mixture that lacks any of its exact dates has to say so, wherever it's shown.
import test_tabs { css }
import server/scenarios
import ./lab { Lab, dates, sample, thaw_lab }
import ./main { play }

with scenarios, test_tabs

// The rows of the pours download, without the time of pouring.
fn pour_rows(lab: Lab) -> List<Text> {
  lab.rosa.get("/pours.csv").body.lines()[1..].map(line => {
    cells = line.split(',').list()
    "{cells[..4].join(",")},{cells[5..].join(",")}"
  })
}

test "a mixture names the days that it lacks, even once their bottle is logged again" {
  play(() => {
    lab = thaw_lab()
    lab.remove(2)
    id = lab.request_for(dates("2026-02-01", "2026-03-03"), 380)
    warning = "This doesn't stand for the whole period, since it has no bottle for Feb 10, 2026 to Feb 16, 2026; Mar 3, 2026."

    tab = lab.manager.open_tab("/mixtures")
    expect tab.texts(css(".queue p")) == ["380 mL of Bear Brook, Feb 1, 2026 to Mar 3, 2026"]
    expect tab.texts(css(".queue .badge")) == ["Ready to pour", "Partial period"]
    tab.click("Nitrate")
    expect tab.texts(css(".alert")) == [warning]
    expect tab.texts(css(".pour")) == ["40 mL", "20 mL", "40 mL", "280 mL"]
    tab.click("Record the pouring")
    expect tab.has_text(css("dialog"), warning)
    tab.click("Record it")
    if each(false, true) { _ = lab.log(sample("2026-02-16", 1_000, 100.0)) }

    missing = "2026-02-10/2026-02-16 2026-03-03/2026-03-03"
    expect pour_rows(lab) == [
      "Nitrate,rosa,Bear Brook,,380,2026-02-02,700.0,40,,2026-02-01,2026-03-03,200.0,{missing}",
      "Nitrate,rosa,Bear Brook,,380,2026-02-09,100.0,20,,2026-02-01,2026-03-03,100.0,{missing}",
      "Nitrate,rosa,Bear Brook,,380,2026-02-23,200.0,40,,2026-02-01,2026-03-03,200.0,{missing}",
      "Nitrate,rosa,Bear Brook,,380,2026-03-02,1400.0,280,,2026-02-01,2026-03-03,1400.0,{missing}",
    ]
    tab.visit("/mixtures")
    expect tab.texts(css("tbody tr")) == [
      "Nitrate Partial period Bear Brook Feb 1, 2026 to Mar 3, 2026 380 mL rosa Poured Mar 1, 2027",
    ]
    tab.visit("/mixtures/{id}")
    tab.set_printing(true)
    expect tab.screen().contains(warning)
  })
}

test "whole dates have no mark, and nor has a canceled request" {
  play(() => {
    lab = thaw_lab()
    whole = lab.request_for(dates("2026-02-01", "2026-02-28"), 800)
    canceled = lab.request_for(dates("2026-02-01", "2026-03-31"), 100)
    lab.cancel(canceled)
    tab = lab.rosa.open_tab("/mixtures/{each(whole, canceled)}")
    expect tab.count(css(".alert")) == 0
    tab.visit("/mixtures")
    expect tab.texts(css("main .badge")) == ["Ready to pour", "Canceled"]

    lab.pour(whole)
    expect pour_rows(lab)[4]
      == "Nitrate,rosa,Bear Brook,,800,2026-03-02,1400.0,500,,2026-02-01,2026-02-28,1000.0,"
  })
}

test "an update adds no bottle, so the days that went to another are then missing" {
  play(() => {
    lab = thaw_lab()
    id = lab.request_for(dates("2026-02-10", "2026-02-23"), 300)
    lab.redate(1, "2026-02-11")
    tab = lab.rosa.open_tab("/mixtures/{id}")
    expect not tab.screen().contains("whole period")
    tab.click("Update the pours")
    expect tab.texts(css(".pour")) == ["100 mL", "200 mL"] and tab.is_visible("Ready to pour")
    expect tab.texts(css(".alert")) == [
      "This doesn't stand for the whole period, since it has no bottle for Feb 10, 2026 to Feb 11, 2026.",
    ]
    lab.pour(id)
    expect pour_rows(lab).all(row => row.ends_with(",2026-02-10/2026-02-11"))
  })
}
