// The manager pours by this sheet, so these read back what it says and offers. Its paper and its
// layout are in sheet_layout.tests.
import calls
import test_tabs { BrowserTab, css }
import server/scenarios { wait }
import ../share/measures { Flow }
import ./lab { Lab, sample, stocked_lab }
import ./main { play }
import ./requests

with scenarios, test_tabs

fn open_sheet(lab: Lab, id: Str) -> BrowserTab { lab.manager.open_tab("/mixtures/{id}") }

test "a sheet that can't be poured says why, and keeps the figures that it was worked out from" {
  play(() => {
    lab = stocked_lab()
    id = lab.request(500)
    lab.correct(0, _ => sample("2027-02-02", 1_000, 110.0))
    lab.spill(3, 330)
    lab.remove(2)

    tab = lab.rosa.open_tab("/mixtures/{id}")
    expect tab.texts(css(".alert")) == [
      "This doesn't stand for the whole month, since it has no bottle for Feb 16.",
      "The bottle of Feb 1, 2027 has been corrected since these pours were worked out.",
      "The bottle of Feb 15, 2027 has been removed.",
      "The bottle of Feb 22, 2027 would fall below its reserve: it can spare 0 mL, and this needs 54 mL.",
    ]
    expect tab.texts(css("tbody tr")) == [
      "Feb 1 120 m³ 11.9% 59.41 59 mL 941 mL",
      "Feb 8 480 m³ 47.5% 237.62 238 mL 462 mL",
      "Feb 15 300 m³ 29.7% 148.51 149 mL Removed",
      "Feb 22 110 m³ 10.9% 54.46 54 mL 54 mL short",
    ]
    expect tab.texts(css(".left.danger")) == ["54 mL short"]
  })
}

test "a request that has lost a bottle can only be canceled" {
  play(() => {
    lab = stocked_lab()
    id = lab.request(500)
    lab.remove(2)
    tab = lab.rosa.open_tab("/mixtures/{id}")
    expect tab.texts(css("aside button")) == ["Cancel the request"]
    expect tab.count(css(".largest")) == 0
  })
}

test "a request whose bottle turns out to be another month's can only be canceled" {
  play(() => {
    lab = stocked_lab()
    id = lab.request(500)
    lab.redate(0, "2027-01-02")
    tab = lab.rosa.open_tab("/mixtures/{id}")
    expect tab.texts(css("aside button")) == ["Cancel the request"]
    expect tab.count(css(".largest")) == 0
    expect tab.is_visible(
      "One of its bottles is no longer on this month's shelf, so it has to be requested again."
    )
  })
}

test "updating the pours is offered when it would help, to those who may" {
  play(() => {
    lab = stocked_lab()
    id = lab.request(500)
    tab = open_sheet(lab, id)
    expect tab.texts(css("aside button")) == ["Record the pouring", "Cancel the request"]
    lab.correct_flow(0, 110.0)
    tab.reload()
    expect tab.is_visible("Update the pours")
    expect lab.finn.open_tab("/mixtures/{id}").count(css("aside button")) == 0
  })
}

test "a dry week is listed with nothing to pour, and has no band in the drawing" {
  play(() => {
    var lab = stocked_lab()
    lab.bottle_ids.push(lab.log(sample("2027-03-01", 40, 0.0)))
    tab = open_sheet(lab, lab.request(500))
    expect tab.texts(css("tbody tr"))[4] == "Mar 1 0 m³ 0.0% 0.00 0 mL 40 mL"
    expect tab.count(css(".cylinder div")) == 4
  })
}

test "the manager is asked about the right amount, and saying no records nothing" {
  play(() => {
    lab = stocked_lab()
    tab = open_sheet(lab, lab.request(500))
    tab.click("Record the pouring")
    expect tab.is_visible("Record the pouring of 500 mL?")
    tab.click("Cancel")
    wait(1s)
    expect lab.remaining() == [1_000, 700, 950, 400]
  })
}

test "a yes to one amount doesn't record another that was requested meanwhile" {
  play(() => {
    lab = stocked_lab()
    id = lab.request(500)
    tab = open_sheet(lab, id)
    tab.click("Record the pouring")
    lab.rework(id, 1_200)
    wait(15s)
    tab.click("Record it")
    expect lab.remaining() == [1_000, 700, 950, 400]
    expect tab.texts(css(".total strong")) == ["1,200 mL"]
  })
}

// The total is the same on the paper and on the screen, so only the pours can tell them apart.
test "a manager who poured by an older printout is asked about the pours as they are now" {
  play(() => {
    lab = stocked_lab()
    id = lab.request(500)
    expect open_sheet(lab, id).texts(css(".pour")) == ["59 mL", "238 mL", "149 mL", "54 mL"]
    lab.correct_flow(0, 110.0)
    lab.rework(id, 500)

    tab = open_sheet(lab, id)
    tab.click("Record the pouring")
    expect tab.has_text(
      css("dialog"),
      "Check that you poured 55 mL from Feb 1, 240 mL from Feb 8, 150 mL from Feb 15, and 55 mL from Feb 22, since a request can change after it's printed.",
    )
  })
}

test "a closed mixture says who closed it and when, on its sheet and in the list" {
  play(() => {
    lab = stocked_lab()
    (poured, canceled, _) = (lab.request(500), lab.request(200), lab.request(100))
    wait(24h)
    lab.pour(poured)
    wait(24h)
    lab.manager.send(Server.requests.cancel(lab.order(canceled), "Not needed"))

    tab = open_sheet(lab, poured)
    expect tab.texts(css("aside"))
      == ["Poured Requested by rosa on Mar 1, 2027 Poured by Lab manager on Mar 2, 2027"]
    expect tab.texts(css("tbody tr"))[1] == "Feb 8 480 m³ 47.5% 237.62 238 mL"
    tab.visit("/mixtures/{canceled}")
    expect tab.texts(css("aside")) == [
      "Canceled Requested by rosa on Mar 1, 2027 Canceled by Lab manager on Mar 3, 2027 Not needed",
    ]
    tab.visit("/mixtures")
    expect tab.texts(css(".queue small")) == ["Requested by rosa on Mar 1, 2027"]
    expect tab.texts(css("tbody tr")) == [
      "Nitrate Bear Brook February 2027 200 mL rosa Canceled Mar 3, 2027",
      "Nitrate Bear Brook February 2027 500 mL rosa Poured Mar 2, 2027",
    ]
  })
}

// ## What's offered, after a drawn mishap to one of its bottles

type DaysEarlier = Int where 1 <= it <= 14
type WholeFlow = Int where 0 <= it <= 2_000
type Loss = Int where 1 <= it <= 1_000
type Mishap = redated(DaysEarlier) | new_flow(WholeFlow) | spilled(Loss) | removed

fn befall(lab: Lab, mishap: Mishap) {
  match mishap {
    :redated(days) => lab.redate(0, "2027-01-{32 - days}")
    :new_flow(flow) => lab.correct_flow(0, Flow.units(10 * flow))
    :spilled(ml) => lab.spill(0, ml)
    :removed => lab.remove(0)
  }
}

test "a sheet offers just the changes that the server then accepts" (mishap: Mishap) {
  set_time_limit(5m)
  play(() => {
    lab = stocked_lab()
    id = lab.request(500)
    befall(lab, mishap)
    tab = lab.rosa.open_tab("/mixtures/{id}")
    is_blocked = tab.is_visible("Can't be poured")
    offered = (tab.is_visible("Update the pours"), tab.is_visible("Change the amount"))
    largest = tab.texts(css(".largest strong")).map(it => it.replace(",", "").replace(" mL", ""))

    accepts = [500, 1].map(total_ml => is_accepted(lab, id, total_ml))
    expect offered == (is_blocked and accepts[0], accepts[1])
    for figure in largest {
      total_ml = figure.to_int() else panic("that's a number")
      expect is_accepted(lab, id, total_ml) and not is_accepted(lab, id, total_ml + 1)
    }
  })
}

fn is_accepted(lab: Lab, id: Str, total_ml: Int) -> Bool {
  lab.rosa.post_call(Server.requests.rework(lab.order(id), total_ml)).status() == 200
}
