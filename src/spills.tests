// Correcting a spill that was mistyped.
import test_tabs { BrowserTab, css }
import server/scenarios
import ./lab { flooded_lab }
import ./main { play }

with scenarios, test_tabs

// A bottle's spills are numbered from 1, oldest first.
fn correct_by_form(tab: BrowserTab, number: Int, lost_ml: Str, reason: Str = "Mistyped") {
  tab.click("Correct spill {number}")
  tab.type("Amount really lost (mL)", lost_ml)
  tab.type("Why it's being corrected", reason)
  tab.click("Save the correction")
}

test "correcting a spill of 300 mL to 30 gives back the water, and a request is ready again" {
  play(() => {
    lab = flooded_lab()
    sheet = lab.rosa.open_tab("/mixtures/{lab.request(1_000)}")
    lab.spill(3, 300)
    sheet.reload()
    expect sheet.is_visible("Can't be poured") and sheet.texts(css(".largest strong")) == ["801 mL"]

    tab = lab.manager.open_tab("/bottles/{lab.bottle_ids[3]}")
    correct_by_form(tab, 1, "30")
    expect tab.texts(css(".stats dd"))[0] == "970 mL"
    expect tab.texts(css(".history p")) == [
      "Corrected spill 1, of Mar 1, 2027, from 300 mL to 30 mL: Mistyped",
      "Lost 300 mL: Knocked over",
      "Logged with 1,000 mL and a flow of 900 m³",
    ]
    expect tab.texts(css(".history .number")) == ["970 mL left", "700 mL left", "1,000 mL left"]

    sheet.reload()
    expect sheet.is_visible("Ready to pour") and sheet.texts(css(".largest strong")) == ["1,161 mL"]
    expect sheet.texts(css(".pour")) == ["84 mL", "83 mL", "83 mL", "750 mL"]
    sheet.visit("/plan/{lab.stream_id}/2026-02")
    expect sheet.texts(css(".largest strong")) == ["1,161 mL"]
    expect lab.rosa.get("/bottles.csv").body.lines()[4]
      == "Bear Brook,2026-02-23,900.0,1000,0,30,970,100,"
  })
}

// ## Drawn spills, pours and corrections of one bottle

// These are hundreds of milliliters, so that a bottle is often just emptied, or just overdrawn.
type Hundreds = Int where 0 <= it <= 6
type Pick = Int where 0 <= it <= 3
type Loss = spill(Hundreds) | pour(Hundreds)
data Round { loss: Loss, pick: Pick, really_lost: Hundreds }

test "what's left is what was collected, less the pours and the spills as last corrected" (
  rounds: [Round; 4],
) {
  set_time_limit(5m)
  play(() => {
    lab = flooded_lab(weeks: 1)
    lab.spill(0, 300)
    var spills: List<Int> = [300], poured_ml = 0
    tab = lab.manager.open_tab("/bottles/{lab.bottle_ids[0]}")
    for round in rounds {
      left_ml = 1_000 - poured_ml - spills.sum()
      match round.loss {
        :spill(n) if 0 < 100 * n <= left_ml => {
          lab.spill(0, 100 * n)
          spills.push(100 * n)
        }
        :pour(n) if 0 < 100 * n <= left_ml - 100 => {
          lab.pour(lab.request(100 * n))
          poured_ml += 100 * n
        }
        else => {}
      }

      tab.reload()
      earlier_lines = tab.texts(css(".history li"))
      (at, lost_ml) = (round.pick % spills.size, 100 * round.really_lost)
      correct_by_form(tab, at + 1, "{lost_ml}")
      was_ml = spills[at]
      is_accepted = lost_ml != was_ml and poured_ml + spills.sum() - was_ml + lost_ml <= 1_000
      if is_accepted { spills[at] = lost_ml } else { tab.click("Cancel") }

      expect lab.remaining() == [1_000 - poured_ml - spills.sum()]
      lines = tab.texts(css(".history li"))
      expect lines[if is_accepted { 1 } else { 0 }..] == earlier_lines
      if is_accepted {
        expect lines[0].starts_with(
          "Corrected spill {at + 1}, of Mar 1, 2027, from {was_ml} mL to {lost_ml} mL"
        )
      }

      expect tab.is_visible("Remove") == (poured_ml + spills.sum() == 0)
    }
  })
}
