// Requests hold no water, so each has to say when there isn't enough for them all.
import test_tabs { BrowserTab, css }
import server/scenarios { wait }
import ./lab { Lab, dates, even_lab, stocked_lab, thaw_lab }
import ./main { play }
import ./planning { Choice }
import ./pouring

with scenarios, test_tabs

fn warning_for(bottles: Str) -> Text {
  "Other waiting requests also want water from {bottles}, and there isn't enough for them and this one."
}

fn alerts_on(tab: BrowserTab, id: Str) -> List<Text> {
  tab.visit("/mixtures/{id}")
  tab.texts(css(".alert"))
}

fn badges_in_list(tab: BrowserTab) -> List<Text> {
  tab.visit("/mixtures")
  tab.texts(css("main .badge"))
}

const both_warn: List<Text> = [
  "Ready to pour", "Not enough for all", "Ready to pour", "Not enough for all",
]

test "two requests name just the bottles that can't spare both their pours" {
  play(() => {
    lab = even_lab()
    ids = [lab.request(2_000), lab.request(400)]
    tab = lab.manager.open_tab("/")
    for total_ml in [400, 1_600] {
      lab.rework(ids[1], total_ml)
      for id in ids { expect alerts_on(tab, id) == [] }
      expect badges_in_list(tab) == ["Ready to pour", "Ready to pour"]
    }

    lab.rework(ids[1], 1_601)
    for id in ids { expect alerts_on(tab, id) == [warning_for("Feb 2")] }
    expect badges_in_list(tab) == both_warn
  })
}

test "the warning is above the pours, on the paper and in the question" {
  set_time_limit(2m)
  play(() => {
    lab = even_lab()
    ids = [lab.request(2_000), lab.request(400)]
    lab.rework(ids[1], 2_000)
    warning = warning_for("Feb 2, Feb 9, Feb 16, and Feb 23")
    tab = lab.manager.open_tab("/")
    expect badges_in_list(tab) == both_warn
    for id in ids {
      expect alerts_on(tab, id) == [warning] and tab.is_visible("Ready to pour")
      tab.click("Record the pouring")
      expect tab.has_text(css("dialog"), warning)
      tab.click("Cancel")
      for is_printing in [true, false] {
        tab.set_printing(is_printing)
        expect tab.texts(css(".alert")) == [warning]
        expect tab.bounding_box(css(".alert")).y < tab.bounding_box(css("table")).y
      }
    }
  })
}

test "the warning follows that of a missing week, on the sheet, in the question and in the list" {
  play(() => {
    lab = even_lab(weeks: 3)
    ids = [lab.request(1_500), lab.request(1_500)]
    warnings: List<Text> = [
      "This doesn't stand for the whole month, since it has no bottle for Feb 23.",
      warning_for("Feb 2, Feb 9, and Feb 16"),
    ]
    tab = lab.manager.open_tab("/")
    for id in ids {
      expect alerts_on(tab, id) == warnings
      tab.click("Record the pouring")
      expect tab.texts(css("dialog p"))[0]
        .starts_with("{warnings.join(" ")} Check that you poured 500 mL from Feb 2,")
      tab.click("Cancel")
    }

    marks: List<Text> = ["Ready to pour", "Partial month", "Not enough for all"]
    expect badges_in_list(tab) == marks + marks
  })
}

test "canceling one ends the warning, even on a sheet that's open" {
  play(() => {
    lab = even_lab()
    (first, second) = (lab.request(2_000), lab.request(2_000))
    tab = lab.manager.open_tab("/mixtures/{first}")
    expect tab.count(css(".alert")) == 1
    lab.cancel(second)
    wait(15s)
    expect tab.count(css(".alert")) == 0 and alerts_on(tab, second) == []
    expect badges_in_list(tab) == ["Ready to pour", "Canceled"]
  })
}

test "the warning stops nothing, and the first pouring that's recorded wins" {
  play(() => {
    lab = even_lab()
    (first, second) = (lab.request(2_000), lab.request(2_000))
    tab = lab.manager.open_tab("/mixtures/{first}")
    tab.click("Record the pouring")
    tab.click("Record it")
    expect lab.remaining() == [500, 500, 500, 500] and tab.count(css(".alert")) == 0
    expect alerts_on(tab, second).map(it => it.contains("below its reserve"))
      == [true, true, true, true]
    expect badges_in_list(tab) == ["Can't be poured", "Poured"]
    expect lab.pour(second) fails e and e.message.starts_with("Nothing was recorded.")
  })
}

test "the two kinds warn of each other, and a spill can start that" {
  play(() => {
    lab = even_lab()
    (month, exact) = (lab.request(2_000), lab.request_for(dates("2026-02-03", "2026-02-16"), 800))
    tab = lab.manager.open_tab("/")
    expect badges_in_list(tab) == ["Ready to pour", "Ready to pour"]
    lab.spill(1, 1)
    expect alerts_on(tab, month) == [warning_for("Feb 9")]
    expect alerts_on(tab, exact) == [warning_for("Feb 9, 2026")]
    expect badges_in_list(tab) == both_warn
  })
}

// ## In the planner

test "the planner names just the bottles that could give their pours, but for the other requests" {
  play(() => {
    lab = even_lab()
    _ = lab.request(2_000)
    tab = lab.rosa.open_tab("/plan/{lab.stream_id}/2026-02?ml=1601")
    expect tab.texts(css(".alert")) == [
      "Waiting requests also want water from Feb 2, and there isn't enough for them and this one.",
    ]
    tab.type("Amount (mL)", "3601")
    expect tab.texts(css(".alert")) == [
      "These bottles can make at most 3,600 mL. Any more would take the bottle of Feb 2, 2026 below its reserve.",
      "Waiting requests also want water from Feb 9, Feb 16, and Feb 23, and there isn't enough for them and this one.",
    ]
  })
}

test "waiting requests compete for water together, and a canceled one doesn't" {
  play(() => {
    lab = stocked_lab()
    (first, _) = (lab.request(600), lab.request(600))
    tab = lab.rosa.open_tab("/plan/{lab.stream_id}/2027-02")
    expect tab.has_text(css(".alert"), "Waiting requests also want water from Feb 8, and")
    lab.cancel(first)
    tab.reload()
    expect tab.count(css(".alert")) == 0
  })
}

test "each kind's planner warns of the other's waiting requests" {
  play(() => {
    lab = thaw_lab()
    _ = lab.request_for(dates("2026-02-01", "2026-02-28"), 800)
    tab = lab.rosa.open_tab("/plan/{lab.stream_id}/2026-02?ml=1320")
    expect tab.has_text(css(".alert"), "Waiting requests also want water from Feb 2, and")
    tab.type("What it's for", "Sulfate")
    tab.click("Request this mixture")

    // The first request alone would leave enough for this.
    tab.visit("/plan/{lab.stream_id}?first=2026-02-01&last=2026-02-02&ml=10")
    expect tab.has_text(css(".alert"), "Waiting requests also want water from Feb 2, 2026, and")
  })
}

// ## Drawn requests, poured in a drawn order

type Position = Int where 0 <= it <= 3
type Hundreds = Int where 1 <= it <= 9

// It takes the same from each of its bottles. `turn` says when it's poured.
data Wish { is_for_dates: Bool, from: Position, to: Position, hundreds_each: Hundreds, turn: u8 }

fn request(lab: Lab, wish: Wish) -> Text {
  bottle_ids = lab.bottle_ids[min(wish.from, wish.to)..=max(wish.from, wish.to)]
  span = if wish.is_for_dates { dates("2026-01-27", "2026-02-23") } else { :month(lab.month) }
  total_ml = 100 * wish.hundreds_each * bottle_ids.size
  choice = Choice { stream_id: lab.stream_id, span, bottle_ids, total_ml }
  lab.rosa.send(Server.planning.request(choice, "Nitrate"))
}

test "a ready request that doesn't warn can be poured, whichever others are poured first" (
  wishes: [Wish; 4],
  spilled: (Position, Hundreds)?,
) {
  set_time_limit(5m)
  play(() => {
    lab = even_lab()
    requested = wishes.map(wish => (wish.turn, request(lab, wish)))
    if spilled is some((at, hundreds)) { lab.spill(at, 100 * hundreds) }
    tab = lab.manager.open_tab("/mixtures")
    ids = requested.sorted().map(it => copy it.1)
    badges = ids.map(id => tab.texts(css("a[href='/mixtures/{id}'] .badge")))
    for at, id in ids {
      seemed_safe = badges[at].has("Ready to pour") and not badges[at].has("Not enough for all")
      is_poured = lab.manager.post_call(Server.pouring.record(lab.order(id))).status() == 200
      if seemed_safe { expect is_poured }
    }
  })
}
