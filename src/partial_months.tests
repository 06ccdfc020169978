// A month's mixture that lacks a week has to say so, from the planner to the download.
import calls
import test_tabs { BrowserTab, css, role }
import server/scenarios
import ./bottles { Sample }
import ./lab {
  Lab, day, empty_lab, even_lab, february_2026, flooded_lab, lab_with, sample, stocked_lab,
}
import ./main { play }
import ./planning
import ./mixtures

with scenarios, test_tabs

// That column of the pours download, beginning with its heading.
fn missing_weeks_column(lab: Lab) -> List<Text> {
  lab.rosa.get("/pours.csv").body.lines().map(line => Text(line.split(',').list()[9]))
}

test "the planner warns of a week that has no bottle" {
  play(() => {
    lab = stocked_lab()
    lab.remove(2)
    expect lab.rosa.open_tab("/plan/{lab.stream_id}/2027-02").texts(css(".alert"))
      == ["This won't stand for the whole month, since it has no bottle for Feb 15."]
  })
}

test "the planner warns of a mixture that has none of its month's water" {
  play(() => {
    lab = stocked_lab()
    tab = lab.rosa.open_tab("/plan/{lab.stream_id}/2027-03")
    tab.click("Use Feb 22")
    expect tab.texts(css(".alert")) == [
      "This won't stand for the whole month, since it has no bottle for Mar 1, Mar 8, Mar 15, Mar 22, and Mar 29.",
    ]
  })
}

test "a mixture of three weeks names the fourth, before and after that's logged" {
  play(() => {
    lab = even_lab(weeks: 3)
    id = lab.request(600)
    if each(false, true) { _ = lab.log(sample("2026-02-23", 1_000, 900.0)) }
    warning = "This doesn't stand for the whole month, since it has no bottle for Feb 23."

    tab = lab.manager.open_tab("/mixtures")
    expect tab.texts(css(".queue .badge")) == ["Ready to pour", "Partial month"]
    tab.click("Nitrate")
    expect tab.is_visible("Ready to pour") and tab.texts(css(".alert")) == [warning]
    expect tab.texts(css(".pour")) == ["200 mL", "200 mL", "200 mL"]
    tab.click("Record the pouring")
    expect tab.has_text(css("dialog"), warning)
    tab.click("Record it")
    expect lab.remaining()[..3] == [800, 800, 800]
    expect missing_weeks_column(lab) == ["missing_weeks", "2026-02-23", "2026-02-23", "2026-02-23"]

    tab.visit("/mixtures")
    expect tab.texts(css("tbody .badge")) == ["Partial month", "Poured"]
    tab.visit("/mixtures/{id}")
    tab.set_printing(true)
    expect tab.screen().contains(warning)
  })
}

test "a whole month has no mark, and nor has a canceled request" {
  play(() => {
    lab = flooded_lab()
    whole = lab.request(600)
    canceled = Lab { ..lab, bottle_ids: [lab.bottle_ids[1]] }.request(100)
    lab.cancel(canceled)
    tab = lab.rosa.open_tab("/mixtures/{whole}")
    expect tab.texts(css(".pour")) == ["50 mL", "50 mL", "50 mL", "450 mL"]
    expect tab.count(css(".alert")) == 0
    tab.visit("/mixtures/{canceled}")
    expect tab.count(css(".alert")) == 0
    tab.visit("/mixtures")
    expect tab.texts(css("main .badge")) == ["Ready to pour", "Canceled"]

    lab.pour(whole)
    lab.pour(Lab { ..lab, bottle_ids: lab.bottle_ids[1..3] }.request(200))
    both = "2026-02-02 2026-02-23"
    expect missing_weeks_column(lab) == ["missing_weeks", "", "", "", "", both, both]
  })
}

test "another stream's bottles make no difference to what a mixture lacks" {
  play(() => {
    lab = even_lab(weeks: 3)
    creek = lab.add_stream("Creek", 0)
    _ = creek.log(sample("2026-02-25", 500, 1.0))
    id = lab.request(600)
    expect lab.rosa.send(Server.mixtures.sheet(id)).summary.missing_weeks == [day("2026-02-23")]
  })
}

test "a request lacks every week once the month's only bottle is removed" {
  play(() => {
    lab = even_lab(weeks: 1)
    id = lab.request(100)
    lab.remove(0)
    expect days_named(lab.rosa.open_tab("/mixtures/{id}").screen())
      == ["Feb 2", "Feb 9", "Feb 16", "Feb 23"]
  })
}

test "the list keeps its mark on a phone, and with every column hidden that can be" {
  play(() => {
    lab = even_lab(weeks: 3)
    lab.pour(lab.request(600))
    tab = lab.rosa.open_tab("/mixtures")
    tab.click("Columns")
    for column in ["Stream", "Month", "Amount", "Requested by", "Status", "On"] {
      tab.click(role(:checkbox, name: column))
    }

    tab.press("escape")
    expect tab.count(css("thead th")) == 1 and tab.is_visible("Partial month")
    tab.resize(390, 800)
    expect tab.is_visible("Partial month")
  })
}

// ## A month's last week

test "a missed last week is named everywhere, though the month's first bottle was late" {
  play(() => {
    lab = lab_with(["2026-06-03", "2026-06-08", "2026-06-15", "2026-06-22"])
    tab = lab.manager.open_tab("/")
    expect tab.texts(css(".place.muted")) == ["Jun 29 No bottle"]
    tab.click("Plan a mixture for June 2026")
    expect tab.texts(css(".alert"))
      == ["This won't stand for the whole month, since it has no bottle for Jun 29."]

    id = lab.request(400)
    warning = "This doesn't stand for the whole month, since it has no bottle for Jun 29."
    tab.visit("/mixtures")
    expect tab.texts(css(".queue .badge")) == ["Ready to pour", "Partial month"]
    tab.click("Nitrate")
    expect tab.texts(css(".pour")) == ["100 mL", "100 mL", "100 mL", "100 mL"]
    expect tab.texts(css(".alert")) == [warning]
    expect lab.rosa.send(Server.mixtures.sheet(id)).summary.missing_weeks == [day("2026-06-29")]
    tab.click("Record the pouring")
    expect tab.has_text(css("dialog"), warning)
    tab.click("Record it")

    expect tab.is_visible("Poured") and tab.texts(css(".alert")) == [warning]
    expect missing_weeks_column(lab)[1..] == List.filled(4, Text("2026-06-29"))
    tab.visit("/mixtures")
    expect tab.texts(css("tbody .badge")) == ["Partial month", "Poured"]
  })
}

test "the last week is named once, and only if its day is still in the month" {
  cases: List<(List<Str>, Str)> = [
    (["2026-08-04", "2026-08-10", "2026-08-17", "2026-08-24"], "2026-08-31"),
    (["2026-06-02", "2026-06-08", "2026-06-15", "2026-06-22"], "2026-06-30"),
    (["2026-06-03", "2026-06-08", "2026-06-15"], "2026-06-24 2026-06-29"),
    (["2026-06-03", "2026-06-10", "2026-06-17", "2026-06-24"], ""),
  ]

  (collected, lacked) = cases[each(0..4)]
  play(() => {
    lab = lab_with(collected)
    lab.pour(lab.request(120))
    expect missing_weeks_column(lab)[1] == lacked
  })
}

test "the next month's first bottle fills the last week, once it's ticked" {
  play(() => {
    first = each("2026-06-01", "2026-06-03")  // on time, or late
    lab = lab_with([first, "2026-06-08", "2026-06-15", "2026-06-22", "2026-07-01"])
    tab = lab.rosa.open_tab("/")
    expect tab.count(css(`[aria-label="June 2026"] .place`)) == 4
    tab.click("Plan a mixture for June 2026")
    expect tab.texts(css(".alert"))
      == ["This won't stand for the whole month, since it has no bottle for Jun 29."]
    tab.click("Use Jul 1")
    expect tab.count(css(".alert")) == 0
    tab.visit("/mixtures/{lab.request(400)}")
    expect tab.is_visible("Ready to pour") and tab.count(css(".alert")) == 0
  })
}

test "the next year's first bottle fills December's last week" {
  play(() => {
    lab = lab_with(["2025-12-04", "2025-12-08", "2025-12-15", "2025-12-22", "2026-01-02"])
    four = Lab { ..lab, bottle_ids: lab.bottle_ids[..4] }.request(400)
    five = lab.request(400)
    expect [four, five].map(id => lab.rosa.send(Server.mixtures.sheet(id)).summary.missing_weeks)
      == [[day("2025-12-29")], []]
    expect lab.pours(five) == [80, 80, 80, 80, 80]
  })
}

// ## Drawn shelves, which change after the request

type DaysLate = Int where 0 <= it <= 6

// A dry week's bottle gives no pour, so it can be removed or redated even after the pouring.
type Fate = missed | left_out | logged_later | chosen | chosen_and_removed | chosen_and_redated
data Week { days_late: DaysLate, fate: Fate, is_dry: Bool }
type Ending = waiting | poured | canceled

// The weeks run from the one that February 2026 begins in, to the first of March.
fn sample_for(at: Int, week: Week) -> Sample {
  collected_on = day("2026-01-26").plus_days(7 * at + week.days_late) else panic("that's a date")
  Sample { collected_on, volume_ml: 1_000, flow: if week.is_dry { 0.0 } else { 100.0 }, note: "" }
}

// Returns the days that a warning names, as in ["Feb 2", "Feb 23"].
fn days_named(text: Str) -> List<Text> {
  rest = text.cut_text("since it has no bottle for ").1 else return []
  numbers = rest.cut('.').0.replace(",", "").words().list().filter_map(word => word.to_int())
  numbers.map(number => "Feb {number}")
}

// What the planner names, once just the lab's `bottle_ids` are ticked.
fn named_by_planner(lab: Lab, tab: BrowserTab) -> List<Text> {
  tab.visit("/plan/{lab.stream_id}/2026-02")
  for bottle in lab.rosa.send(Server.planning.choices(lab.stream_id, :month(lab.month))).bottles {
    box = "Use {["Jan", "Feb", "Mar"][bottle.collected_on.month - 1]} {bottle.collected_on.day}"
    if tab.is_checked(box) != lab.bottle_ids.has(bottle.id) { tab.click(box) }
  }

  days_named(tab.screen())
}

fn meet_fate(lab: Lab, position: Int, fate: Fate) {
  if not lab.record(lab.bottle_ids[position]).is_untouched { return }
  if fate is :chosen_and_removed { lab.remove(position) }
  if fate is :chosen_and_redated { lab.redate(position, "2025-0{position + 1}-15") }
}

test "a mixture that lacks a week says so everywhere, and names the days that the planner would" (
  weeks: [Week; 6],
  ending: Ending,
) {
  set_time_limit(5m)
  play(() => {
    var lab = empty_lab(month: february_2026), chosen = List<Week>()
    for at, week in weeks {
      logged = sample_for(at, week)
      if week.fate is :missed | :logged_later or logged.collected_on > day("2026-03-07") {
        continue
      }

      id = lab.log(logged)
      if week.fate is :left_out { continue }
      lab.bottle_ids.push(id)
      chosen.push(week)
    }

    if chosen.all(week => week.is_dry) { return }
    id = lab.request(60)
    if ending is :poured { lab.pour(id) }
    if ending is :canceled { lab.cancel(id) }
    for position, week in chosen { meet_fate(lab, position, week.fate) }
    for at, week in weeks {
      if week.fate is :logged_later { _ = lab.log(sample_for(at, week)) }
    }

    tab = lab.manager.open_tab("/mixtures/{id}")
    named = days_named(tab.screen())
    if ending is :waiting and tab.is_enabled("Record the pouring") {
      tab.click("Record the pouring")
      expect days_named(tab.texts(css("dialog")).join(" ")) == named
      tab.click("Cancel")
    }

    tab.visit("/mixtures")
    expect tab.is_visible("Partial month") == not named.is_empty()
    cells = missing_weeks_column(lab)[1..]
    expect cells.size == if ending is :poured { chosen.size } else { 0 }
    for cell in cells {
      expect cell.words().list().map(it => "Feb {day(it).day}") == named
    }

    if ending is :canceled {
      expect named.is_empty()
      return
    }

    // Whatever the planner says, these three weeks are wholly February's.
    kept = lab.shelved().filter(it => lab.bottle_ids.has(it.id)).map(it => it.collected_on.monday())
    for monday in [2, 9, 16] {
      is_named = any it in monday..monday + 7 { named.has("Feb {it}") }
      expect is_named != kept.has(day("2026-02-{monday.zero_pad(2)}"))
    }

    // The planner names nothing for an empty choice from an empty month.
    planned = named_by_planner(lab, tab)
    if not planned.is_empty() or kept.any(it => it.year == 2026) { expect named == planned }
  })
}
