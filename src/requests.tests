import test_tabs { css }
import server/scenarios { becomes_true }
import ./lab { stocked_lab }
import ./main { play }
import ./people { invited }
import ./planning
import ./pouring

with scenarios

test "a researcher lowers a request that no longer fits, and it's poured" with test_tabs {
  play(() => {
    lab = stocked_lab()
    (first, second) = (lab.request(1_000), lab.request(500))
    lab.pour(first)
    tab = lab.rosa.open_tab("/mixtures/{second}")
    expect tab.texts(css("aside button")) == ["Change the amount", "Cancel the request"]
    expect tab.texts(css(".largest strong")) == ["263 mL"]
    tab.click("Change the amount")
    expect tab.is_visible("These bottles can make up to 263 mL now.")
    tab.type(css("dialog input"), "264")
    tab.click("Work it out again")
    expect tab.has_text(css("dialog"), "can make at most 263 mL")
    tab.type(css("dialog input"), "202")
    tab.click("Work it out again")
    expect tab.texts(css(".pour")) == ["24 mL", "96 mL", "60 mL", "22 mL"]
    lab.pour(second)
    expect lab.remaining() == [857, 129, 593, 269]
  })
}

test "after a flow is corrected, the pours stay as printed until they're updated" with test_tabs {
  play(() => {
    lab = stocked_lab()
    id = lab.request(500)
    lab.correct_flow(0, 110.0)
    tab = lab.manager.open_tab("/mixtures/{id}")
    expect tab.texts(css(".pour")) == ["59 mL", "238 mL", "149 mL", "54 mL"]
    expect tab.is_disabled("Record the pouring") and not tab.is_visible("Change the amount")
    tab.click("Update the pours")
    expect tab.texts(css(".pour")) == ["55 mL", "240 mL", "150 mL", "55 mL"]
    tab.click("Record the pouring")
    tab.click("Record it")
    expect lab.remaining() == [945, 460, 800, 345]
  })
}

test "the manager cancels a request, and its researcher sees why" with test_tabs {
  play(() => {
    lab = stocked_lab()
    id = lab.request(500)
    (manager, rosa) = (lab.manager.open_tab("/mixtures/{id}"), lab.rosa.open_tab("/mixtures/{id}"))
    expect lab.finn.open_tab("/mixtures/{id}").count(css("aside button")) == 0
    manager.click("Cancel the request")
    manager.type("Why", "February is promised to the archive")
    manager.click("Cancel it")
    expect becomes_true(15s, () => rosa.is_visible("February is promised to the archive"))
    expect lab.pour(id) fails e and e.message == "That request has been canceled."
  })
}

test "a manager can't record pours that changed after they saw them" {
  play(() => {
    lab = stocked_lab()
    seen = lab.order(lab.request(50))
    lab.rosa.send(Server.requests.rework(seen, 1_200))
    expect lab.manager.send(Server.pouring.record(seen)) fails e and e.code == "changed_elsewhere"
    expect lab.remaining() == [1_000, 700, 950, 400]
  })
}

test "nobody else changes a request's amount, and only a manager may cancel it" {
  play(() => {
    lab = stocked_lab()
    seen = lab.order(lab.request(500))
    expect lab.manager.send(Server.requests.rework(seen, 400)) fails e
      and e.message == "Only the person who requested a mixture can change its amount."
    for other in [copy lab.finn, invited("ravi").0] {
      expect other.send(Server.requests.rework(seen, 500)) fails e and e.kind is :forbidden
      expect other.send(Server.requests.cancel(seen, "Mine")) fails e and e.kind is :forbidden
    }
  })
}

test "a poured mixture can't be changed or canceled" {
  play(() => {
    lab = stocked_lab()
    id = lab.request(500)
    lab.pour(id)
    for call in [
      Server.requests.rework(lab.order(id), 5),
      Server.requests.cancel(lab.order(id), "No"),
    ] {
      expect lab.rosa.send(call) fails e and e.message == "That mixture has already been poured."
    }
  })
}

test "someone whose role has changed can still change and cancel their own request" {
  play(() => {
    lab = stocked_lab()
    (ravi, ravi_id) = invited("ravi")
    id = ravi.send(Server.planning.request(lab.choice(500), "Nitrate"))
    lab.manager.send(Server.people.set_role(ravi_id, :field_staff))
    ravi.send(Server.requests.rework(lab.order(id), 202))
    expect lab.order(id).value.recipe.pours.map(pour => Int(pour.ml)) == [24, 96, 60, 22]
    ravi.send(Server.requests.cancel(lab.order(id), "I've moved"))
    expect lab.pour(id) fails e and e.message == "That request has been canceled."
  })
}

// Checking a recipe compares each pour with every other, so a long one has to be refused first.
test "a call whose recipe has more pours than any mixture could is refused as it's read" {
  play(() => {
    lab = stocked_lab()
    (count, status) = each((100, 404), (101, 400))
    pours = List.filled_by(count, i => {
      `{"bottle_id":"` + "{i}" + `","collected_on":"2027-02-01","flow":1,"ml":1}`
    })

    recipe = `{"total_ml":` + "{count}" + `,"pours":[` + pours.join(",") + "]}"
    body = `{"seen":{"id":"nothing","recipe":` + recipe + `},"reason":"No"}`
    expect lab.finn.post("/_calls/requests/cancel", body).status() == status
  })
}
