// A removed bottle stays in the lab's sight.
import calls { Seen }
import test_tabs { css }
import server/scenarios { anonymous, wait }
import ../share/measures { Flow }
import ./bottles
import ./lab { Lab, empty_lab, february_2026, flooded_lab, sample }
import ./main { play }
import ./people { invited }
import ./state { Event }

with scenarios, test_tabs

test "a researcher finds a removed bottle as it last stood, with its whole history" {
  play(() => {
    lab = flooded_lab()
    lab.spill(0, 300)
    lab.correct_spill(0, 0, 0)
    lab.correct(0, was => Sample { ..was, volume_ml: 900 })
    wait(24h)
    lab.remove(0)

    tab = lab.rosa.open_tab("/")
    tab.click("Removed bottles")
    expect tab.texts(css("tbody td"))
      == ["Feb 2, 2026", "Bear Brook", "900 mL", "100 m³", "finn", "Mar 2, 2027, 9:00 AM"]
    tab.click("Feb 2, 2026")
    expect tab.texts(css(".history p")) == [
      "Removed",
      "Corrected the volume from 1,000 mL to 900 mL",
      "Corrected spill 1, of Mar 1, 2027, from 300 mL to 0 mL: Mistyped",
      "Lost 300 mL: Knocked over",
      "Logged with 1,000 mL and a flow of 100 m³",
    ]
    expect tab.texts(css("hgroup"))
      == ["The removed bottle of February 2, 2026 Removed by finn on Mar 2, 2027"]
    expect tab.texts(css(".stats dd")) == ["Bear Brook", "900 mL", "100 m³"]
  })
}

test "a removed bottle is only for reading, even to a manager" {
  play(() => {
    lab = flooded_lab()
    lab.spill(0, 300)
    lab.correct_spill(0, 0, 0)
    seen = Seen.of(lab.spills(0)[0])
    lab.remove(0)
    expect lab.manager.send(Server.bottles.correct_spill(seen, 30, "Mistyped")) fails e
      and e.kind is :not_found
    tab = lab.manager.open_tab("/removed/{lab.bottle_ids[0]}")
    expect tab.count(css(".history li")) == 4 and tab.count(css("main button")) == 0
  })
}

test "the latest removal is first, and a removed bottle's week is free" {
  play(() => {
    lab = flooded_lab()
    tab = lab.finn.open_tab("/removed")
    expect tab.is_visible("No bottle has been removed.")
    for position in [1, 2] { lab.remove(position) }
    again = lab.log(sample("2026-02-09", 800, 100.0))
    tab.reload()
    expect tab.texts(css("tbody a")) == ["Feb 16, 2026", "Feb 9, 2026"]
    expect tab.texts(css("tbody td:nth-child(3)")) == ["1,000 mL", "1,000 mL"]
    expect lab.remaining() == [1_000, 800, 1_000]
    expect lab.rosa.get("/bottles.csv").body.lines().size == 1 + 3
    expect lab.rosa.send(Server.removed_bottles.one(each(again, "nonsense"))) fails e
      and e.kind is :not_found
  })
}

test "a visitor or a disabled member is refused the list and its histories" {
  play(() => {
    lab = flooded_lab()
    lab.remove(0)
    (gone, gone_id) = invited("gone")
    lab.manager.send(Server.people.set_disabled(gone_id, true))
    for outsider in [anonymous(), gone] {
      expect outsider.send(Server.removed_bottles.list()) fails e and e.kind is :signed_out
      expect outsider.send(Server.removed_bottles.one(lab.bottle_ids[0])) fails e
        and e.kind is :signed_out
    }
  })
}

test "a bottle that an earlier release removed is listed, without its stream" {
  (was, now) = (sample("2026-02-02", 1_000, 100.0), sample("2026-02-03", 900, 110.0))
  var db = State {}
  db.names.insert("f", "Finn")
  events: List<Event> = [:logged(was), :corrected(was, now), :reserve_set(5), :removed]
  for at, event in events {
    entry = Entry { at: Moment.epoch() + 1h * at, user_id: "f", event, remaining_ml: 0 }
    db.history.insert(("old", "{at}"), entry)
  }

  removed = Signature { person: "Finn", at: Moment.epoch() + 3h }
  expect all_removed(db) == [RemovedBottle { id: "old", stream_name: none, sample: now, removed }]
}

// ## Drawn bottles from two streams, which are changed and then removed in any order

type Figure = Int where 1 <= it <= 99
type Change = new_volume(Figure) | new_flow(Figure) | new_day | spill_and_take_back
data Life { is_creek: Bool, changes: [Change; 2], removal_turn: Figure?, is_by_manager: Bool }

fn change_bottle(lab: Lab, position: Int, change: Change) {
  match change {
    :new_volume(ml) => lab.correct(position, was => Sample { ..was, volume_ml: ml })
    :new_flow(flow) => lab.correct_flow(position, Flow.units(10 * flow))
    :new_day => lab.correct(position, was => {
      Sample { ..was, collected_on: was.collected_on.plus_days(1) else panic("that's a date") }
    })
    :spill_and_take_back => {
      lab.spill(position, 1)
      lab.correct_spill(position, lab.spills(position).size - 1, 0)
    }
  }
}

test "every removed bottle is listed as it last stood, and no line of its history is lost" (
  lives: [Life; 4],
) {
  set_time_limit(5m)
  play(() => {
    var lab = empty_lab(month: february_2026)
    creek = lab.add_stream("Creek", 0)
    var doomed = List<(Int, Text, Life)>()
    for at, life in lives {
      logged = sample("2026-02-{(2 + 7 * at).zero_pad(2)}", 500, 10.0)
      id = if life.is_creek { creek.log(logged) } else { lab.log(logged) }
      lab.bottle_ids.push(id)
      for change in life.changes { change_bottle(lab, at, change) }
      if life.removal_turn is some(turn) { doomed.push((turn, id, life)) }
    }

    tab = lab.rosa.open_tab("/")
    var rows = List<Text>(), histories = List<List<Text>>()
    for (_, id, life) in doomed.sorted_by(it => it.0) {
      tab.visit("/bottles/{id}")
      histories.insert(0, tab.texts(css(".history li")))
      last = lab.record(id)
      (remover, name) = if life.is_by_manager {
        (lab.manager, "Lab manager")
      } else {
        (lab.finn, "finn")
      }

      remover.send(Server.bottles.remove(Seen.of(last.shelved)))
      Sample { collected_on, volume_ml, flow, .. } = last.sample
      rows.insert(
        0,
        "Feb {collected_on.day}, 2026 {last.stream_name} {volume_ml} mL {flow.units / 10} m³ {name}",
      )
    }

    tab.visit("/")
    tab.click("Removed bottles")
    expect tab.texts(css("tbody tr")).map(row => Text(row.cut_text(" Mar 1, 2027").0)) == rows
    for at, history in histories {
      tab.click(css("tbody tr:nth-child({at + 1}) a"))
      lines = tab.texts(css(".history li"))
      expect lines[0].starts_with("Removed") and lines[1..] == history
      tab.back()
    }

    expect lab.rosa.get("/bottles.csv").body.lines().size == 1 + lives.size - doomed.size
  })
}
