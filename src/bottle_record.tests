import calls { Edit }
import test_tabs { css }
import server/scenarios { wait }
import ./bottles
import ./lab { sample, stocked_lab }
import ./main { play }

with scenarios, test_tabs

test "a bottle's figures and history follow a correction, a new reserve and a spill" {
  play(() => {
    tab = stocked_lab().manager.open_tab("/")
    tab.click("Bottle of Feb 8, 2027, 700 mL")
    tab.click("Correct")
    tab.type("Volume (mL)", "720")
    tab.type("The week's flow (m³)", "475.5")
    tab.click("Save")
    tab.click("Set the reserve")
    tab.type("Reserve (mL)", "150")
    tab.click("Save")
    tab.click("Record a spill")
    tab.type("Amount lost (mL)", "30")
    tab.type("What happened", "A loose cap")
    tab.click("Record the loss")

    expect tab.texts(css(".stats dd"))
      == ["690 mL", "of 720 mL collected", "150 mL", "540 mL", "475.5 m³"]
    expect tab.texts(css(".history p")) == [
      "Lost 30 mL: A loose cap",
      "Reserve set to 150 mL",
      "Corrected the volume from 700 mL to 720 mL and the flow from 480 m³ to 475.5 m³",
      "Logged with 700 mL and a flow of 480 m³",
    ]
    expect tab.texts(css(".history .number"))
      == ["690 mL left", "720 mL left", "720 mL left", "700 mL left"]
    expect tab.texts(css(".history small"))[3].starts_with("finn, Mar 1, 2027")
    expect not tab.is_visible("Remove")
  })
}

test "field staff remove a bottle that was a mistake, and a researcher gets no buttons" {
  play(() => {
    lab = stocked_lab()
    address = "/bottles/{lab.bottle_ids[1]}"
    (finn, rosa) = (lab.finn.open_tab(address), lab.rosa.open_tab(address))
    expect finn.texts(css("main button")) == ["Correct", "Remove"]
    expect rosa.count(css("main button")) == 0
    finn.click("Remove")
    finn.click("Remove it")
    expect finn.texts(css(".place span")) == ["1,000 mL", "No bottle", "950 mL", "400 mL"]
    rosa.reload()
    expect rosa.is_visible("That bottle isn't on the shelf. It may have been removed.")
  })
}

test "once a bottle's reserve is raised, only the manager is offered its removal" {
  play(() => {
    lab = stocked_lab()
    _ = lab.manager.send(Server.bottles.set_reserve(lab.bottle_ids[1], Edit.of(100, 101)))
    address = "/bottles/{lab.bottle_ids[1]}"
    expect lab.finn.open_tab(address).texts(css("main button")) == ["Correct"]
    expect lab.manager.open_tab(address).is_visible("Remove")
  })
}

test "a bottle's screen follows a new date and note, and its history says what they were" {
  play(() => {
    lab = stocked_lab()
    wait(24h)
    tab = lab.finn.open_tab("/bottles/{lab.bottle_ids[1]}")
    tab.click("Correct")
    tab.type("Collected on", "2027-02-10")
    tab.type("Note", "Ice on the weir")
    tab.click("Save")
    expect tab.texts(css("hgroup")) == ["The bottle of February 10, 2027 From Bear Brook"]
    expect tab.texts(css(".note")) == ["Ice on the weir"]
    expect tab.texts(css(".history p"))[0]
      == "Corrected the date from Feb 8, 2027 to Feb 10, 2027 and the note"
    signed = tab.texts(css(".history small"))
    expect signed[0].starts_with("finn, Mar 2, 2027") and signed[1].starts_with("finn, Mar 1, 2027")
  })
}

test "a bottle that has been poured from links to its mixture, and its dialogs say what's left" {
  play(() => {
    lab = stocked_lab()
    id = lab.request(500)
    lab.pour(id)
    tab = lab.manager.open_tab("/bottles/{lab.bottle_ids[1]}")
    expect tab.attribute("a mixture", "href") == "/mixtures/{id}"

    // Its 700 mL would be 64 high, and 238 mL have gone.
    expect tab.attribute(css(".bottle .gone"), "height") == "21.8"
    tab.click("Set the reserve")
    expect tab.is_visible("No mixture can take it below this. It has 462 mL now.")
    tab.click("Cancel")
    tab.click("Record a spill")
    expect tab.is_visible("It has 462 mL now.")
    tab.click("Cancel")
    tab.click("Correct")
    expect tab.attribute(each("Collected on", "Volume (mL)"), "readonly") is not none
  })
}

test "saying no to removing a bottle leaves it on the shelf" {
  play(() => {
    lab = stocked_lab()
    tab = lab.finn.open_tab("/bottles/{lab.bottle_ids[1]}")
    tab.click("Remove")
    tab.click("Cancel")
    wait(1s)
    expect lab.remaining() == [1_000, 700, 950, 400]
  })
}

test "a correction can still be saved if water leaves the bottle while it's being typed" {
  play(() => {
    lab = stocked_lab()
    tab = lab.finn.open_tab("/bottles/{lab.bottle_ids[0]}")
    tab.click("Correct")
    tab.type("Volume (mL)", "990")
    tab.type("Note", "Ice on the weir")
    lab.pour(lab.request(500))
    wait(15s)
    expect tab.is_visible("Water has left it, so its date and its volume are fixed.")
    expect tab.value("Volume (mL)") == "1000"
    tab.click("Save")
    expect tab.count(css("dialog form")) == 0 and lab.shelved()[0].note == "Ice on the weir"
  })
}

// Each field that locks is as it was, or has a new entry, or has been cleared.
test "whatever has been typed when a bottle locks, its new flow and note are saved" {
  play(() => {
    lab = stocked_lab()
    tab = lab.finn.open_tab("/bottles/{lab.bottle_ids[0]}")
    tab.click("Correct")
    tab.type("Collected on", each("2027-02-01", "2027-02-03", ""))
    tab.type("Volume (mL)", each("1000", "990", ""))
    tab.type("The week's flow (m³)", "130")
    tab.type("Note", "Cloudy")
    lab.spill(0, 5)
    wait(15s)
    tab.click("Save")
    saved = lab.record(lab.bottle_ids[0]).sample
    expect saved == Sample { ..sample("2027-02-01", 1_000, 130.0), note: "Cloudy" }
  })
}
