// Correcting a spill that was mistyped.
import calls { Seen }
import tasks
import test_tabs { BrowserTab, css }
import server/scenarios { kill, start, wait }
import ./bottles
import ./lab { even_lab, flooded_lab, sample }
import ./main { play }
import ./people { invited }

with scenarios, test_tabs

// A bottle's spills are numbered from 1, oldest first.
fn correct_by_form(tab: BrowserTab, number: Int, lost_ml: Str, reason: Str = "Mistyped") {
  tab.click("Correct spill {number}")
  tab.type("Amount really lost (mL)", lost_ml)
  tab.type("Why it's being corrected", reason)
  tab.click("Save the correction")
}

test "correcting a spill of 300 mL to 30 gives back the water, and a request is ready again" {
  play(() => {
    lab = flooded_lab()
    sheet = lab.rosa.open_tab("/mixtures/{lab.request(1_000)}")
    lab.spill(3, 300)
    sheet.reload()
    expect sheet.is_visible("Can't be poured") and sheet.texts(css(".largest strong")) == ["801 mL"]

    tab = lab.manager.open_tab("/bottles/{lab.bottle_ids[3]}")
    correct_by_form(tab, 1, "30")
    expect tab.texts(css(".stats dd"))[0] == "970 mL"
    expect tab.texts(css(".history p")) == [
      "Corrected spill 1, of Mar 1, 2027, from 300 mL to 30 mL: Mistyped",
      "Lost 300 mL: Knocked over",
      "Logged with 1,000 mL and a flow of 900 m³",
    ]
    expect tab.texts(css(".history .number")) == ["970 mL left", "700 mL left", "1,000 mL left"]

    sheet.reload()
    expect sheet.is_visible("Ready to pour") and sheet.texts(css(".largest strong")) == ["1,161 mL"]
    expect sheet.texts(css(".pour")) == ["84 mL", "83 mL", "83 mL", "750 mL"]
    sheet.visit("/plan/{lab.stream_id}/2026-02")
    expect sheet.texts(css(".largest strong")) == ["1,161 mL"]
    expect lab.rosa.get("/bottles.csv").body.lines()[4]
      == "Bear Brook,2026-02-23,900.0,1000,0,30,970,100,"
  })
}

test "an old spill can be corrected again and again, down to an empty bottle but not below" {
  play(() => {
    lab = flooded_lab()
    lab.spill(3, 300)
    lab.pour(lab.request(400))
    lab.spill(3, 50)
    expect lab.remaining()[3] == 350
    expect lab.correct_spill(3, 0, 651) fails e
      and e.message == "It can be at most 650 mL, which would leave the bottle empty."
    lab.correct_spill(3, 0, 650)
    expect lab.remaining()[3] == 0
    kill()
    start([])
    lab.correct_spill(3, 0, 0)
    expect lab.remaining()[3] == 650
    lab.correct_spill(3, 1, 0)
    expect lab.remaining()[3] == 700
    expect lab.manager.send(Server.bottles.remove(lab.seen(3))) fails e
      and e.message.contains("stay on the record")
  })
}

test "only a manager is offered a correction, or can make one" {
  play(() => {
    lab = flooded_lab()
    lab.spill(0, 300)
    correcting = Server.bottles.correct_spill(Seen.of(lab.spills(0)[0]), 30, "Mistyped")
    for person in [copy lab.rosa, copy lab.finn] {
      expect person.send(correcting) fails e and e.kind is :forbidden
      tab = person.open_tab("/bottles/{lab.bottle_ids[0]}")
      expect tab.count(css(".history button")) == 0 and tab.is_visible("Spill 1")
    }

    expect lab.remaining()[0] == 700
  })
}

test "a correction needs a reason, and a different amount in whole milliliters" {
  play(() => {
    lab = flooded_lab()
    lab.spill(0, 300)
    (lost_ml, reason, refusal) = each(
      ("30", "  ", "Say why, in up to 200 characters."),
      ("300", "Mistyped", "It's already recorded as 300 mL."),
      ("-1", "Mistyped", "Enter whole milliliters, from 0 to 20,000."),
    )
    tab = lab.manager.open_tab("/bottles/{lab.bottle_ids[0]}")
    correct_by_form(tab, 1, lost_ml, reason: reason)
    expect tab.is_visible(refusal) and lab.remaining()[0] == 700
  })
}

test "a correction is refused if the spill has been corrected since it was seen, even back again" {
  play(() => {
    lab = flooded_lab()
    lab.spill(0, 300)
    (mo, seen) = (invited("mo", :manager).0, Seen.of(lab.spills(0)[0]))
    for (lost_ml, left_ml) in [(30, 970), (300, 700)] {
      lab.correct_spill(0, 0, lost_ml)
      for late_ml in [30, 40] {
        expect mo.send(Server.bottles.correct_spill(seen, late_ml, "Mistyped")) fails e
          and e.code == "changed_elsewhere"
      }

      expect lab.remaining()[0] == left_ml
    }
  })
}

test "a manager whose dialog is open is stopped by another's correction, and shown it" {
  play(() => {
    lab = flooded_lab()
    lab.spill(0, 300)
    tab = invited("mo", :manager).0.open_tab("/bottles/{lab.bottle_ids[0]}")
    tab.click("Correct spill 1")
    tab.type("Amount really lost (mL)", "40")
    tab.type("Why it's being corrected", "Mistyped")
    expect tab.has_text(css("dialog"), "It's recorded as 300 mL now.")
    lab.correct_spill(0, 0, 30)
    wait(each(0s, 15s))
    tab.click("Save the correction")
    expect lab.remaining()[0] == 970 and tab.has_text(css("dialog"), "It's recorded as 30 mL now.")
  })
}

test "other changes to the bottle don't stop a correction" {
  play(() => {
    lab = even_lab(weeks: 1)
    lab.spill(0, 300)
    seen = Seen.of(lab.spills(0)[0])
    lab.pour(lab.request(100))
    lab.spill(0, 50)
    lab.correct_spill(0, 1, 5)
    lab.manager.send(Server.bottles.correct_spill(seen, 30, "Mistyped"))
    expect lab.remaining() == [865]
  })
}

test "a made-up correction gives back no water" {
  play(() => {
    lab = flooded_lab()
    lab.spill(3, 30)
    lab.pour(lab.request(400))
    real = lab.spills(3)[0]
    pour_id = lab.record(lab.bottle_ids[3]).history[0].id
    made_up = each(
      Spill { ..real, lost_ml: 330 },
      Spill { ..real, id: pour_id, lost_ml: 300, revision: pour_id },
      Spill { ..real, bottle_id: lab.bottle_ids[0] },
    )
    expect lab.manager.send(Server.bottles.correct_spill(Seen.of(made_up), 0, "Mistyped")) fails e
      and (e.code == "changed_elsewhere" or e.message == "There's no such spill.")
    expect lab.remaining() == [966, 967, 967, 670]
  })
}

test "of two managers who correct one spill at once, one succeeds" {
  play(() => {
    lab = flooded_lab()
    lab.spill(0, 300)
    seen = Seen.of(lab.spills(0)[0])
    racers = [
      lab.manager.new_call(Server.bottles.correct_spill(seen, 30, "Mistyped")),
      invited("mo", :manager).0.new_call(Server.bottles.correct_spill(seen, 40, "Mistyped")),
    ]
    replies = simulate(only: [], () => tasks.map(racers, call => call.send()))
    expect replies.count(reply => reply.status() == 200) == 1
    expect replies.count(reply => reply.body.contains("changed_elsewhere")) == 1
    expect lab.remaining()[0] == if replies[0].status() == 200 { 970 } else { 960 }
  })
}

test "a bottle that's full again can be redated, until one of its spills counts once more" {
  play(() => {
    lab = even_lab(weeks: 1)
    lab.spill(0, 300)
    lab.correct_spill(0, 0, 0)
    lab.correct(0, _ => sample("2026-02-03", 200, 100.0))
    expect lab.correct_spill(0, 0, 300) fails e and e.message.contains("at most 200 mL")
    lab.correct_spill(0, 0, 1)
    expect lab.correct(0, _ => sample("2026-02-02", 1_000, 100.0)) fails e
      and e.message.contains("only its flow and its note")
    expect lab.remaining() == [199]
  })
}

// ## Drawn spills, pours and corrections of one bottle

// These are hundreds of milliliters, so that a bottle is often just emptied, or just overdrawn.
type Hundreds = Int where 0 <= it <= 6
type Pick = Int where 0 <= it <= 3
type Loss = spill(Hundreds) | pour(Hundreds)
data Round { loss: Loss, pick: Pick, really_lost: Hundreds }

test "what's left is what was collected, less the pours and the spills as last corrected" (
  rounds: [Round; 4],
) {
  set_time_limit(5m)
  play(() => {
    lab = even_lab(weeks: 1)
    lab.spill(0, 300)
    var spills: List<Int> = [300], poured_ml = 0
    tab = lab.manager.open_tab("/bottles/{lab.bottle_ids[0]}")
    for round in rounds {
      left_ml = 1_000 - poured_ml - spills.sum()
      match round.loss {
        :spill(n) if 0 < 100 * n <= left_ml => {
          lab.spill(0, 100 * n)
          spills.push(100 * n)
        }
        :pour(n) if 0 < 100 * n <= left_ml - 100 => {
          lab.pour(lab.request(100 * n))
          poured_ml += 100 * n
        }
        else => {}
      }

      tab.reload()
      earlier_lines = tab.texts(css(".history li"))
      (at, lost_ml) = (round.pick % spills.size, 100 * round.really_lost)
      correct_by_form(tab, at + 1, "{lost_ml}")
      was_ml = spills[at]
      is_accepted = lost_ml != was_ml and poured_ml + spills.sum() - was_ml + lost_ml <= 1_000
      if is_accepted { spills[at] = lost_ml } else { tab.click("Cancel") }

      expect lab.remaining() == [1_000 - poured_ml - spills.sum()]
      lines = tab.texts(css(".history li"))
      expect lines[if is_accepted { 1 } else { 0 }..] == earlier_lines
      if is_accepted {
        expect lines[0].starts_with(
          "Corrected spill {at + 1}, of Mar 1, 2027, from {was_ml} mL to {lost_ml} mL"
        )
      }

      expect tab.is_visible("Remove") == (poured_ml + spills.sum() == 0)
    }
  })
}
