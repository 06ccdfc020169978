// A removed bottle stays in the lab's sight.
import calls { Edit, Seen }
import test_tabs { css }
import server/scenarios { wait }
import ../share/measures { Flow }
import ./bottle_record
import ./bottles { Sample }
import ./lab { Lab, flooded_lab, sample }
import ./main { play }
import ./streams { StreamDetails }

with scenarios, test_tabs

fn remove(lab: Lab, position: Int) {
  lab.finn.send(Server.bottles.remove(Seen.of(lab.shelved()[position])))
}

test "a researcher finds a removed bottle as it last stood, with its whole history" {
  play(() => {
    lab = flooded_lab()
    lab.spill(0, 300)
    lab.correct_spill(0, 0, 0)
    change = Edit.of(sample("2026-02-02", 1_000, 100.0), sample("2026-02-02", 900, 100.0))
    _ = lab.finn.send(Server.bottles.correct(lab.bottle_ids[0], change))
    wait(24h)
    remove(lab, 0)

    tab = lab.rosa.open_tab("/")
    tab.click("Removed bottles")
    expect tab.texts(css("tbody td"))
      == ["Feb 2, 2026", "Bear Brook", "900 mL", "100 m³", "finn", "Mar 2, 2027, 9:00 AM"]
    tab.click("Feb 2, 2026")
    expect tab.texts(css(".history p")) == [
      "Removed",
      "Corrected the volume from 1,000 mL to 900 mL",
      "Corrected spill 1, of Mar 1, 2027, from 300 mL to 0 mL: Mistyped",
      "Lost 300 mL: Knocked over",
      "Logged with 1,000 mL and a flow of 100 m³",
    ]
  })
}

// ## Drawn bottles from two streams, which are changed and then removed in any order

type Figure = Int where 1 <= it <= 99
type Change = new_volume(Figure) | new_flow(Figure) | new_day | spill_and_take_back
data Life { is_creek: Bool, changes: [Change; 2], removal_turn: Figure?, is_by_manager: Bool }

fn change_bottle(lab: Lab, id: Str, change: Change) {
  record = lab.finn.send(Server.bottle_record.one(id))
  was = record.sample
  now = match change {
    :new_volume(ml) => Sample { ..was, volume_ml: ml }
    :new_flow(flow) => Sample { ..was, flow: Flow.units(10 * flow) }
    :new_day => Sample {
      ..was,
      collected_on: was.collected_on.plus_days(1) else panic("that's a date"),
    }
    :spill_and_take_back => {
      lab.manager.send(Server.bottles.record_spill(Seen.of(record.shelved), 1, "Oops"))
      spill = lab.finn.send(Server.bottle_record.one(id)).history[0].spill else panic("it spilled")
      return lab.manager.send(Server.bottles.correct_spill(Seen.of(spill), 0, "Wrong bottle"))
    }
  }

  _ = lab.finn.send(Server.bottles.correct(id, Edit.of(was, now)))
}

test "every removed bottle is listed as it last stood, and no line of its history is lost" (
  lives: [Life; 4],
) {
  set_time_limit(5m)
  play(() => {
    lab = flooded_lab(weeks: 0)
    creek =
      lab.manager.send(Server.streams.add(StreamDetails { name: "Creek", usual_reserve_ml: 0 }))
    var doomed = List<(Int, Text, Life)>()
    for at, life in lives {
      logged = sample("2026-02-{(2 + 7 * at).zero_pad(2)}", 500, 10.0)
      id = lab.finn.send(
        Server.bottles.log(if life.is_creek { creek } else { lab.stream_id }, logged)
      )
      for change in life.changes { change_bottle(lab, id, change) }
      if life.removal_turn is some(turn) { doomed.push((turn, id, life)) }
    }

    tab = lab.rosa.open_tab("/")
    var rows = List<Text>(), histories = List<List<Text>>()
    for (_, id, life) in doomed.sorted_by(it => it.0) {
      tab.visit("/bottles/{id}")
      histories.insert(0, tab.texts(css(".history li")))
      last = lab.finn.send(Server.bottle_record.one(id))
      (remover, name) = if life.is_by_manager {
        (lab.manager, "Lab manager")
      } else {
        (lab.finn, "finn")
      }

      remover.send(Server.bottles.remove(Seen.of(last.shelved)))
      Sample { collected_on, volume_ml, flow, .. } = last.sample
      rows.insert(
        0,
        "Feb {collected_on.day}, 2026 {last.stream_name} {volume_ml} mL {flow.units / 10} m³ {name}",
      )
    }

    tab.visit("/")
    tab.click("Removed bottles")
    expect tab.texts(css("tbody tr")).map(row => Text(row.cut_text(" Mar 1, 2027").0)) == rows
    for at, history in histories {
      tab.click(css("tbody tr:nth-child({at + 1}) a"))
      lines = tab.texts(css(".history li"))
      expect lines[0].starts_with("Removed") and lines[1..] == history
      tab.back()
    }

    expect lab.rosa.get("/bottles.csv").body.lines().size == 1 + lives.size - doomed.size
  })
}
