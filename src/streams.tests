import test_tabs { css }
import server/scenarios
import ./account { signed_in }
import ./main { play }
import ./people { invited }

with scenarios

test "the manager adds a stream, and edits it" with test_tabs {
  play(() => {
    tab = signed_in("manager").open_tab("/streams")
    expect tab.is_visible("There are no streams yet.")
    tab.click("Add a stream")
    tab.type("Name", "Bear Brok")
    tab.type("Usual reserve (mL)", "100")
    tab.click("Add stream")
    tab.click("Edit Bear Brok")
    tab.type("Name", "Bear Brook")
    tab.type("Usual reserve (mL)", "60")
    tab.click("Save")
    expect tab.texts(css(".list strong")) == ["Bear Brook"]
    expect tab.is_visible("New bottles keep 60 mL in reserve")
  })
}

test "two streams can't have the same name" {
  play(() => {
    manager = signed_in("manager")
    _ = manager.send(Server.streams.add(StreamDetails { name: "Bear Brook", usual_reserve_ml: 0 }))
    again = StreamDetails { name: " bear  BROOK", usual_reserve_ml: 50 }
    expect manager.send(Server.streams.add(again)) fails e
      and e.message == "There's already a stream with that name."
  })
}

test "nobody else can add or edit a stream" {
  play(() => {
    details = StreamDetails { name: "Bear Brook", usual_reserve_ml: 100 }
    id = signed_in("manager").send(Server.streams.add(details))
    (ann, _) = invited("ann", each(:researcher, :field_staff))
    other = StreamDetails { name: "Ann's Brook", usual_reserve_ml: 0 }
    expect ann.send(Server.streams.add(other)) fails e and e.kind is :forbidden
    expect ann.send(Server.streams.update(id, Edit.of(details, other))) fails e
      and e.kind is :forbidden
  })
}
