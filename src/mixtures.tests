import test_tabs { css, open_tab }
import server/scenarios { becomes_true, wait }
import ./account { sign_in_by_form }
import ./lab { dates, stocked_lab, thaw_lab }
import ./main { play }

with scenarios, test_tabs

// This is the example in README.md, so change both together.
test "a new lab's manager adds a stream, logs four bottles, and records a pouring" {
  play(() => {
    tab = open_tab("/")
    sign_in_by_form(tab, "manager", "a-password")
    tab.click("Set up the streams")
    tab.click("Add a stream")
    tab.type("Name", "Bear Brook")
    tab.type("Usual reserve (mL)", "100")
    tab.click("Add stream")
    tab.click("Shelf")
    bottles = [
      ("2026-02-02", "1000", "100"),
      ("2026-02-09", "1000", "200"),
      ("2026-02-16", "500", "400"),
      ("2026-02-23", "1000", "300"),
    ]
    for (collected_on, volume, flow) in bottles {
      tab.click("Log a bottle")
      tab.type("Collected on", collected_on)
      tab.type("Volume (mL)", volume)
      tab.type("The week's flow (m³)", flow)
      tab.click("Put it on the shelf")
    }

    tab.click("Plan a mixture for February 2026")
    expect tab.texts(css(".largest strong")) == ["1,000 mL"]
    expect tab.has_text(css(".largest"), "Limited by the bottle of Feb 16,")
    tab.type("Amount (mL)", "500")
    tab.type("What it's for", "Nitrate")
    tab.click("Request this mixture")
    expect tab.texts(css(".pour")) == ["50 mL", "100 mL", "200 mL", "150 mL"]
    tab.click("Record the pouring")
    tab.click("Record it")
    tab.click("Shelf")
    expect tab.texts(css(".place span")) == ["950 mL", "900 mL", "300 mL", "850 mL"]
    expect tab.texts(css(".limit")) == ["Makes up to 500 mL, limited by Feb 16"]
  })
}

test "a request goes from the planner to the manager's bench, and the shelf goes down" {
  play(() => {
    lab = stocked_lab()
    (rosa, manager) =
      (lab.rosa.open_tab("/plan/{lab.stream_id}/2027-02"), lab.manager.open_tab("/mixtures"))
    expect manager.is_visible("Nothing is waiting.")
    rosa.type("Amount (mL)", "500")
    rosa.type("What it's for", "Sulfate")
    rosa.click("Request this mixture")
    expect rosa.is_visible("Ready to pour") and not rosa.is_visible("Record the pouring")

    expect becomes_true(15s, () => manager.is_visible("500 mL of Bear Brook, February 2027"))
    expect manager.texts(css("nav .badge")) == ["1"]
    manager.click("Sulfate")
    expect manager.texts(css(".pour")) == ["59 mL", "238 mL", "149 mL", "54 mL"]
    expect manager.attribute(css(".cylinder div:nth-child(2)"), "style")?.contains("47.6%") == true
    manager.click("Record the pouring")
    manager.click("Record it")
    expect manager.count(css(".left")) == 0 and manager.count(css("nav .badge")) == 0
    expect becomes_true(15s, () => rosa.is_visible("Poured by Lab manager on Mar 1, 2027"))

    rosa.visit("/")
    expect rosa.texts(css(".place span")) == ["941 mL", "462 mL", "801 mL", "346 mL"]
    expect rosa.texts(css(".limit")) == ["Makes up to 763 mL, limited by Feb 8"]
    rosa.click("Bottle of Feb 8, 2027, 462 mL")
    expect rosa.texts(css(".history p"))[0] == "Poured 238 mL into a mixture"
  })
}

test "the list says which requests can still be poured, and keeps a record of the rest" {
  play(() => {
    lab = stocked_lab()
    (first, _, _) = (lab.request(1_000), lab.request(300), lab.request(200))
    lab.pour(first)
    tab = lab.finn.open_tab("/mixtures")
    expect tab.texts(css(".queue p"))
      == ["300 mL of Bear Brook, February 2027", "200 mL of Bear Brook, February 2027"]
    expect tab.texts(css("nav .badge")) == ["2"]

    // Feb 8 can spare 125 mL. The one that can't be poured still wants 143 of those, and the
    // other 95.
    expect tab.texts(css(".queue .badge"))
      == ["Can't be poured", "Ready to pour", "Not enough for all"]
    expect tab.texts(css("tbody td"))
      == ["Nitrate", "Bear Brook", "February 2027", "1,000 mL", "rosa", "Poured", "Mar 1, 2027"]
  })
}

test "a manager whose screen is out of date is told which bottle is short" {
  play(() => {
    lab = stocked_lab()
    (first, second) = (lab.request(1_000), lab.request(300))
    tab = lab.manager.open_tab("/mixtures/{second}")
    tab.click("Record the pouring")
    tab.set_network(:late_request(2s))
    tab.click("Record it")
    lab.pour(first)
    expect becomes_true(
      15s,
      () => tab.has_text(css("body"), "Nothing was recorded. The bottle of Feb 8"),
    )
    expect becomes_true(15s, () => tab.is_disabled("Record the pouring"))
    expect tab.texts(css(".left")) == ["845 mL", "17 mL short", "564 mL", "258 mL"]
    expect lab.remaining() == [881, 225, 653, 291]
  })
}

test "a pouring is recorded once, whatever the network does" {
  play(() => {
    lab = stocked_lab()
    tab = lab.manager.open_tab("/mixtures/{lab.request(500)}")
    tab.click("Record the pouring")
    tab.set_network(each(:lost_request(1), :lost_reply(1), :repeat(5s)))
    tab.click("Record it")
    wait(45s)
    expect tab.is_visible("Poured") and not tab.has_text(css("body"), "already been poured")
    expect lab.remaining() == [941, 462, 801, 346]
  })
}

test "the record has the mixture that was poured last at its top" {
  play(() => {
    lab = stocked_lab()
    ids = [10, 20, 30].map(total_ml => lab.request(total_ml))
    for i in [1, 2, 0] {
      lab.pour(ids[i])
      wait(1m)
    }

    tab = lab.rosa.open_tab("/mixtures")
    expect tab.texts(css("tbody td:nth-child(4)")) == ["10 mL", "30 mL", "20 mL"]
    tab.click(css("tbody tr:nth-child(2) a"))
    expect tab.address() == "/mixtures/{ids[2]}"
  })
}

test "the record sorts both kinds by their first days, and finds either by its words" {
  play(() => {
    lab = thaw_lab()
    lab.pour(lab.request_for(dates("2026-02-10", "2026-02-23"), 10))
    lab.pour(lab.request_for(dates("2025-12-01", "2026-02-28"), 10))
    lab.pour(lab.request(10))
    tab = lab.rosa.open_tab("/mixtures")
    tab.click("Month or dates")
    expect tab.texts(css("tbody td:nth-child(3)"))
      == ["Dec 1, 2025 to Feb 28, 2026", "February 2026", "Feb 10, 2026 to Feb 23, 2026"]
    tab.type(css("input[type=search]"), "dec")
    wait(1s)
    expect tab.texts(css("tbody td:nth-child(3)")) == ["Dec 1, 2025 to Feb 28, 2026"]
  })
}
