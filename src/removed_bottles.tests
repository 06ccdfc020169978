// A removed bottle stays in the lab's sight.
import calls { Edit, Seen }
import test_tabs { css }
import server/scenarios { wait }
import ./bottles
import ./lab { Lab, flooded_lab, sample }
import ./main { play }

with scenarios, test_tabs

fn remove(lab: Lab, position: Int) {
  lab.finn.send(Server.bottles.remove(Seen.of(lab.shelved()[position])))
}

test "a researcher finds a removed bottle as it last stood, with its whole history" {
  play(() => {
    lab = flooded_lab()
    lab.spill(0, 300)
    lab.correct_spill(0, 0, 0)
    change = Edit.of(sample("2026-02-02", 1_000, 100.0), sample("2026-02-02", 900, 100.0))
    _ = lab.finn.send(Server.bottles.correct(lab.bottle_ids[0], change))
    wait(24h)
    remove(lab, 0)

    tab = lab.rosa.open_tab("/")
    tab.click("Removed bottles")
    expect tab.texts(css("tbody td"))
      == ["Feb 2, 2026", "Bear Brook", "900 mL", "100 m³", "finn", "Mar 2, 2027, 9:00 AM"]
    tab.click("Feb 2, 2026")
    expect tab.texts(css(".history p")) == [
      "Removed",
      "Corrected the volume from 1,000 mL to 900 mL",
      "Corrected spill 1, of Mar 1, 2027, from 300 mL to 0 mL: Mistyped",
      "Lost 300 mL: Knocked over",
      "Logged with 1,000 mL and a flow of 100 m³",
    ]
  })
}
