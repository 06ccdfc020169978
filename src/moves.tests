// Moving a bottle that was logged under the wrong stream.
import calls { Edit, Seen }
import tasks
import test_tabs { BrowserTab, css }
import server/scenarios { kill, start, wait }
import ./bottle_record { BottleRecord }
import ./bottles
import ./lab { Lab, empty_lab, even_lab, range, sample, stray_lab }
import ./main { play }
import ./streams { StreamDetails }

with scenarios, test_tabs

// All that a refused move could have changed.
fn records(lab: Lab) -> (List<BottleRecord>, Text) {
  (lab.bottle_ids.map(id => lab.record(id)), lab.rosa.get("/bottles.csv").body)
}

fn move_by_form(tab: BrowserTab, stream_name: Str) {
  tab.click("Move to another stream")
  tab.type("New stream", stream_name)
  tab.click("Move it")
}

test "field staff move a bottle from its page, and it's the same bottle even after a restart" {
  play(() => {
    (brook, _, stray) = stray_lab()
    wait(24h)
    tab = brook.finn.open_tab("/bottles/{stray}")
    move_by_form(tab, "Cold Creek")
    for _ in 0..2 {
      expect tab.address() == "/bottles/{stray}" and tab.count(css("dialog")) == 0
      expect tab.texts(css("hgroup")) == ["The bottle of February 10, 2026 From Cold Creek"]
      expect tab.texts(css(".stats dd"))
        == ["800 mL", "of 800 mL collected", "150 mL", "650 mL", "300 m³"]
      expect tab.texts(css(".note")) == ["Ice on the weir"]
      expect tab.texts(css(".history li")) == [
        "Moved from Bear Brook to Cold Creek, with a reserve of 150 mL finn, Mar 2, 2027, 9:00 AM 800 mL left",
        "Logged with 800 mL and a flow of 300 m³ finn, Mar 1, 2027, 9:00 AM 800 mL left",
      ]
      expect brook.rosa.get("/bottles.csv").body.lines()[1..] == [
        "Bear Brook,2026-02-02,100.0,1000,0,0,1000,100,",
        "Bear Brook,2026-02-16,100.0,1000,0,0,1000,100,",
        "Cold Creek,2026-02-02,100.0,1000,0,0,1000,150,",
        "Cold Creek,2026-02-10,300.0,800,0,0,800,150,Ice on the weir",
        "Cold Creek,2026-02-16,100.0,1000,0,0,1000,150,",
      ]
      expect brook.rosa.open_tab("/removed").is_visible("No bottle has been removed.")
      kill()
      start([])
      tab.reload()
    }
  })
}

test "a move to each other stream is offered to field staff and managers, if the lab has any" {
  play(() => {
    lab = even_lab(weeks: 1)
    address = "/bottles/{lab.bottle_ids[0]}"
    expect not lab.manager.open_tab(address).is_visible("Move to another stream")
    for name in ["Cold Creek", "Deer Run"] { _ = lab.add_stream(name, 100) }
    expect not lab.rosa.open_tab(address).is_visible("Move to another stream")

    tab = each(lab.finn, lab.manager).open_tab(address)
    tab.click("Move to another stream")
    expect tab.texts(css("option")) == ["Choose a stream", "Cold Creek", "Deer Run"]
    tab.click("Move it")
    expect tab.is_visible("Move it") and lab.record(lab.bottle_ids[0]).stream_name == "Bear Brook"
  })
}

test "a person's own changes don't stop their next move, and a refusal is shown in the dialog" {
  play(() => {
    (brook, _, stray) = stray_lab()
    tab = brook.manager.open_tab("/bottles/{stray}")
    move_by_form(tab, "Cold Creek")
    tab.click("Set the reserve")
    tab.type("Reserve (mL)", "200")
    tab.click("Save")
    move_by_form(tab, "Bear Brook")
    expect brook.record(stray).history.size == 4 and brook.record(stray).shelved.reserve_ml == 100

    tab.visit("/bottles/{brook.bottle_ids[2]}")
    move_by_form(tab, "Cold Creek")
    expect tab.has_text(css("dialog"), "Cold Creek already has a bottle for that week")
  })
}

test "of two people with a bottle's page open, the second to move it is stopped and shown why" {
  play(() => {
    (brook, _, stray) = stray_lab()
    _ = brook.add_stream("Deer Run", 100)
    (first, second) =
      (brook.manager.open_tab("/bottles/{stray}"), brook.finn.open_tab("/bottles/{stray}"))
    second.click("Move to another stream")
    second.type("New stream", "Cold Creek")
    move_by_form(first, "Deer Run")
    wait(each(0s, 15s))
    second.click("Move it")
    expect second.has_text(css("dialog"), "changed")
      and second.has_text(css("dialog"), "It's in Deer Run now.")
    expect brook.record(stray).stream_name == "Deer Run" and brook.record(stray).history.size == 2
  })
}

test "a move whose reply is lost is made once" {
  play(() => {
    (brook, _, stray) = stray_lab()
    tab = brook.finn.open_tab("/bottles/{stray}")
    tab.set_network(:lost_reply(1))
    move_by_form(tab, "Cold Creek")
    wait(1m)
    expect tab.count(css("dialog")) == 0 and tab.count(css(".history li")) == 2
  })
}

test "a moved bottle is in its new stream's planner, and can't go back once it's been poured from" {
  play(() => {
    (brook, creek, stray) = stray_lab()
    brook.move(stray, creek.stream_id)
    tab = creek.rosa.open_tab("/plan/{creek.stream_id}/2026-02")
    expect tab.count(css("input[type=checkbox]")) == 3
    expect tab.texts(css(".largest strong")) == ["1,084 mL"]
    expect tab.has_text(css(".largest"), "Limited by the bottle of Feb 10,")

    id = creek.request_for(:month(creek.month), 500)
    expect creek.pours(id) == [100, 300, 100]
    creek.pour(id)
    expect creek.remaining() == [900, 500, 900] and brook.remaining() == [1_000, 1_000]
    expect brook.move(stray, brook.stream_id) fails e
      and e.message == "Water has left this bottle, so it has to stay with its stream."
  })
}

test "a move changes the next week's days in both streams, and frees its old week" {
  play(() => {
    (brook, creek, stray) = stray_lab()
    ids = [brook.bottle_ids[2], creek.bottle_ids[1], stray]
    (six, seven) = (range("2026-02-11", "2026-02-16"), range("2026-02-10", "2026-02-16"))
    own = range("2026-02-03", "2026-02-10")
    expect ids.map(id => brook.record(id).days) == [six, seven, own]
    brook.move(stray, creek.stream_id)
    expect ids.map(id => brook.record(id).days) == [seven, six, own]

    tab = brook.finn.open_tab("/?stream={brook.stream_id}")
    expect tab.texts(css(".place"))[1] == "Feb 9 No bottle"
    _ = brook.log(sample("2026-02-09", 700, 50.0))
    expect brook.remaining() == [1_000, 700, 1_000]
  })
}

test "a bottle can be moved back and again, and is removed from the stream that it's in" {
  play(() => {
    (brook, creek, stray) = stray_lab()
    for lab in [copy creek, copy brook] { lab.move(stray, lab.stream_id) }
    expect brook.record(stray).shelved.reserve_ml == 100 and brook.record(stray).history.size == 3
    brook.move(stray, creek.stream_id)
    brook.remove(1)

    tab = brook.rosa.open_tab("/removed")
    expect tab.texts(css("tbody td"))[..4] == ["Feb 10, 2026", "Cold Creek", "800 mL", "300 m³"]
    tab.click("Feb 10, 2026")
    expect tab.texts(css(".history p")) == [
      "Removed",
      "Moved from Bear Brook to Cold Creek, with a reserve of 150 mL",
      "Moved from Cold Creek to Bear Brook, with a reserve of 100 mL",
      "Moved from Bear Brook to Cold Creek, with a reserve of 150 mL",
      "Logged with 800 mL and a flow of 300 m³",
    ]
    expect brook.move(stray, brook.stream_id) fails e and e.kind is :not_found
  })
}

test "a move's line follows a stream's new name, and keeps the reserve that it gave" {
  play(() => {
    (brook, creek, stray) = stray_lab()
    brook.move(stray, creek.stream_id)
    was = StreamDetails { name: "Cold Creek", usual_reserve_ml: 150 }
    change = Edit.of(was, StreamDetails { name: "Icy Creek", usual_reserve_ml: 0 })
    _ = brook.manager.send(Server.streams.update(creek.stream_id, change))
    kill()
    start([])
    expect brook.rosa.open_tab("/bottles/{stray}").texts(css(".history p"))[0]
      == "Moved from Bear Brook to Icy Creek, with a reserve of 150 mL"
  })
}

test "a move to a week that's taken, its own stream or no stream is refused, as is a researcher's" {
  play(() => {
    (brook, creek, stray) = stray_lab()
    deer = brook.add_stream("Deer Run", 100)
    _ = deer.log(sample("2026-02-15", 500, 1.0))
    before = records(brook)
    expect brook.move(brook.bottle_ids[2], creek.stream_id) fails e
      and e.message == "Cold Creek already has a bottle for that week, collected on Feb 16, 2026."
    expect brook.move(stray, deer.stream_id) fails e
      and e.message == "Deer Run already has a bottle for that week, collected on Feb 15, 2026."
    expect brook.move(stray, brook.stream_id) fails e and e.message == "It's already in Bear Brook."
    expect brook.move(stray, "nonsense") fails e and e.message == "There's no such stream."
    moving = Server.bottles.move(Seen.of(brook.record(stray).revision), creek.stream_id)
    expect brook.rosa.send(moving) fails e and e.kind is :forbidden
    expect records(brook) == before
  })
}

test "a spill stops a move, until it's corrected to nothing" {
  play(() => {
    (brook, creek, stray) = stray_lab()
    brook.spill(1, 10)
    before = records(brook)
    expect brook.move(stray, creek.stream_id) fails e and e.message.contains("Water has left")
    expect records(brook) == before
    brook.correct_spill(1, 0, 0)
    brook.move(stray, creek.stream_id)
    expect creek.remaining() == [1_000, 800, 1_000]
  })
}

test "only a manager moves a bottle that keeps more than its stream's usual reserve" {
  play(() => {
    (brook, creek, stray) = stray_lab()
    reserve_ml = each(99, 101, 700)
    _ = brook.manager.send(Server.bottles.set_reserve(stray, Edit.of(100, reserve_ml)))
    moving = Server.bottles.move(Seen.of(brook.record(stray).revision), creek.stream_id)
    if reserve_ml > 100 {
      expect brook.finn.send(moving) fails e
        and e.message
          == "This bottle keeps more than the usual reserve, so only the lab manager can move it."
      brook.manager.send(moving)
    } else {
      brook.finn.send(moving)
    }

    expect creek.shelved().map(it => Int(it.reserve_ml)) == [150, 150, 150]
  })
}

test "once the usual reserve is lowered, only a manager moves or removes an earlier bottle" {
  play(() => {
    var brook = empty_lab(usual_reserve_ml: 150)
    (id, creek) = (brook.log(sample("2026-02-02", 1_000, 100.0)), brook.add_stream("Creek", 100))
    brook.bottle_ids = [copy id]
    was = StreamDetails { name: "Bear Brook", usual_reserve_ml: 150 }
    change = Edit.of(was, StreamDetails { ..was, usual_reserve_ml: 100 })
    _ = brook.manager.send(Server.streams.update(brook.stream_id, change))
    expect brook.record(id).shelved.reserve_ml == 150

    refusal = "This bottle keeps more than the usual reserve, so only the lab manager can"
    expect brook.move(id, creek.stream_id) fails e and e.message == "{refusal} move it."
    expect brook.remove(0) fails e and e.message == "{refusal} remove it."
    brook.manager.send(Server.bottles.move(Seen.of(brook.record(id).revision), creek.stream_id))
    expect creek.shelved().map(it => Int(it.reserve_ml)) == [100]
  })
}

type Meanwhile = moved | moved_and_back | corrected | new_reserve | spilled_and_taken_back

test "a move is refused if the bottle has been moved or changed since it was seen, even back" (
  meanwhile: Meanwhile,
) {
  play(() => {
    (brook, creek, stray) = stray_lab()
    (deer, seen) = (brook.add_stream("Deer Run", 100), Seen.of(brook.record(stray).revision))
    match meanwhile {
      :moved => brook.move(stray, deer.stream_id)
      :moved_and_back => for lab in [copy deer, copy brook] { lab.move(stray, lab.stream_id) }
      :corrected => brook.redate(1, "2026-02-11")
      :new_reserve => _ = brook.manager.send(Server.bottles.set_reserve(stray, Edit.of(100, 50)))
      :spilled_and_taken_back => {
        brook.spill(1, 10)
        brook.correct_spill(1, 0, 0)
      }
    }

    before = records(brook)
    expect brook.finn.send(Server.bottles.move(seen, creek.stream_id)) fails e
      and e.code == "changed_elsewhere"
    expect records(brook) == before
  })
}

// The reserves are alike, so only the stream has changed.
test "a removal or a spill is refused if the bottle is no longer in the stream that was seen" {
  play(() => {
    (brook, _, stray) = stray_lab()
    (deer, seen) = (brook.add_stream("Deer Run", 100), brook.seen(1))
    brook.move(stray, deer.stream_id)
    expect brook.finn.send(Server.bottles.remove(seen)) fails e and e.code == "changed_elsewhere"
    expect brook.manager.send(Server.bottles.record_spill(seen, 10, "Oops")) fails e
      and e.code == "changed_elsewhere"
    expect deer.remaining() == [800]
  })
}

test "of two people who move a bottle at once, one succeeds" {
  play(() => {
    (brook, creek, stray) = stray_lab()
    (deer, seen) = (brook.add_stream("Deer Run", 100), Seen.of(brook.record(stray).revision))
    racers = [
      brook.finn.new_call(Server.bottles.move(seen, creek.stream_id)),
      brook.manager.new_call(Server.bottles.move(seen, deer.stream_id)),
    ]
    replies = simulate(only: [], () => tasks.map(racers, call => call.send()))
    expect replies.count(reply => reply.status() == 200) == 1
    expect replies.count(reply => reply.body.contains("changed_elsewhere")) == 1
    record = brook.record(stray)
    expect record.stream_name == if replies[0].status() == 200 { "Cold Creek" } else { "Deer Run" }
    expect record.history.size == 2
  })
}

test "of a move and a logging that want the same week at once, one succeeds" {
  play(() => {
    (brook, creek, stray) = stray_lab()
    racers = [
      brook.finn.new_call(
        Server.bottles.move(Seen.of(brook.record(stray).revision), creek.stream_id)
      ),
      brook.manager.new_call(Server.bottles.log(creek.stream_id, sample("2026-02-09", 500, 1.0))),
    ]
    replies = simulate(only: [], () => tasks.map(racers, call => call.send()))
    expect replies.count(reply => reply.body.contains("already has a bottle for that week")) == 1
    expect creek.remaining() == [1_000, if replies[0].status() == 200 { 800 } else { 500 }, 1_000]
  })
}
