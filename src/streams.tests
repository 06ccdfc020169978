import test_tabs { css }
import server/scenarios
import ./account { signed_in }
import ./lab { stocked_lab }
import ./main { play }
import ./people { invited }

with scenarios

test "the manager adds a stream, and edits it" with test_tabs {
  play(() => {
    tab = signed_in("manager").open_tab("/streams")
    expect tab.is_visible("There are no streams yet.")
    tab.click("Add a stream")
    tab.type("Name", "Bear Brok")
    tab.type("Usual reserve (mL)", "100")
    tab.click("Add stream")
    tab.click("Edit Bear Brok")
    tab.type("Name", "Bear Brook")
    tab.type("Usual reserve (mL)", "60")
    tab.click("Save")
    expect tab.texts(css(".list strong")) == ["Bear Brook"]
    expect tab.is_visible("New bottles keep 60 mL in reserve")
  })
}

test "two streams can't have the same name" {
  play(() => {
    manager = signed_in("manager")
    _ = manager.send(Server.streams.add(StreamDetails { name: "Bear Brook", usual_reserve_ml: 0 }))
    name = each(" bear  BROOK", "Bear\u{a0}Brook", "Bear\tBrook", "Bear Brook\u{200b}")
    again = StreamDetails { name, usual_reserve_ml: 50 }
    expect manager.send(Server.streams.add(again)) fails e
      and e.message == "There's already a stream with that name."
  })
}

test "nobody else can add or edit a stream" {
  play(() => {
    details = StreamDetails { name: "Bear Brook", usual_reserve_ml: 100 }
    id = signed_in("manager").send(Server.streams.add(details))
    (ann, _) = invited("ann", each(:researcher, :field_staff))
    other = StreamDetails { name: "Ann's Brook", usual_reserve_ml: 0 }
    expect ann.send(Server.streams.add(other)) fails e and e.kind is :forbidden
    expect ann.send(Server.streams.update(id, Edit.of(details, other))) fails e
      and e.kind is :forbidden
  })
}

test "a second stream's bottle and mixture go under its name, with its own reserve" with test_tabs {
  play(() => {
    lab = stocked_lab()
    _ = lab.add_stream("Creek", 350)
    tab = lab.manager.open_tab("/")
    tab.click("Creek")
    tab.click("Log a bottle")
    expect tab.is_visible("A bottle from Creek")
    tab.type("Volume (mL)", "800")
    tab.type("The week's flow (m³)", "5")
    tab.click("Put it on the shelf")
    expect tab.texts(css(".limit")) == ["Makes up to 450 mL, limited by Mar 1"]

    tab.click("Plan a mixture for March 2027")
    tab.type("What it's for", "Sulfate")
    tab.click("Request this mixture")
    expect tab.is_visible("250 mL of Creek, March 2027") and tab.title() == "Sulfate"
    tab.click("Record the pouring")
    tab.click("Record it")
    expect lab.remaining() == [1_000, 700, 950, 400]
    expect lab.rosa.get("/bottles.csv").contains("Creek,2027-03-01,5.0,800,250,0,550,350,")
    expect lab.rosa.get("/pours.csv").contains("Sulfate,Lab manager,Creek,2027-03,")
  })
}
