import test_tabs { BrowserTab, css, open_blank_tab }
import server/scenarios { becomes_true, wait }
import ./account { sign_in_by_form, signed_in }
import ./lab { empty_lab, february, sample, stocked_lab }
import ./main { play }

with scenarios, test_tabs

fn log_by_form(tab: BrowserTab, volume: Str, flow: Str) {
  tab.type("Volume (mL)", volume)
  tab.type("The week's flow (m³)", flow)
  tab.click("Put it on the shelf")
}

test "a new lab is told where to begin" {
  play(() => {
    tab = signed_in("manager").open_tab("/")
    expect not tab.is_visible("Log a bottle")
    tab.click("Set up the streams")
    expect tab.address() == "/streams"
  })
}

test "field staff log today's bottle, and a researcher's open shelf shows it" {
  play(() => {
    lab = empty_lab()
    (finn, rosa) = (lab.finn.open_tab("/"), lab.rosa.open_tab("/"))
    expect rosa.is_visible("There are no bottles here yet.") and not rosa.is_visible("Log a bottle")
    finn.click("Log a bottle")
    expect finn.value("Collected on") == "2027-03-01"
    log_by_form(finn, "1000", "1250.5")
    expect becomes_true(15s, () => rosa.is_visible("1,250.5 m³"))
    expect rosa.texts(css(".place span"))
      == ["1,000 mL", "To come", "To come", "To come", "To come"]
  })
}

test "a mistake in the form is explained, and what was typed stays" {
  play(() => {
    tab = stocked_lab().finn.open_tab("/")
    tab.click("Log a bottle")
    log_by_form(tab, "0", "-3")
    expect tab.is_visible("Enter whole milliliters, from 1 to 20,000.")
    expect tab.is_visible("Enter the week's flow in cubic meters, such as 1250.5.")
    tab.type("Collected on", "2027-02-23")
    log_by_form(tab, "800", "3")
    expect tab.has_text(css("dialog"), "already has a bottle for that week, collected on Feb 22")
    expect tab.value("Volume (mL)") == "800"
  })
}

test "each month shows its bottles, its gaps and its largest mixture" {
  play(() => {
    lab = stocked_lab()
    _ = [lab.log(sample("2027-01-04", 300, 0.0)), lab.log(sample("2027-01-19", 60, 0.0))]
    tab = lab.rosa.open_tab("/")
    expect tab.texts(css(".month h2")) == ["February 2027", "January 2027"]
    expect tab.texts(css(".place strong"))
      == ["Feb 1", "Feb 8", "Feb 15", "Feb 22", "Jan 4", "Jan 11", "Jan 19", "Jan 25"]
    expect tab.texts(css(".place span"))
      == ["1,000 mL", "700 mL", "950 mL", "400 mL", "300 mL", "No bottle", "60 mL", "No bottle"]
    expect tab.texts(css(".place small"))
      == ["120 m³", "480 m³", "300 m³", "110 m³", "0 m³", "0 m³"]
    expect tab.texts(css(".limit")) == [
      "Makes up to 1,263 mL, limited by Feb 8",
      "The stream didn't flow, so there's nothing to mix.",
    ]
  })
}

test "the water and the flows are drawn to scale" {
  play(() => {
    tab = stocked_lab().rosa.open_tab("/")

    // The fullest bottle has 1,000 mL and is 64 high. This one has 600 mL above a reserve of 100.
    expect tab.attribute(css(".plank li:nth-child(2) .spare"), "height") == "38.4"
    expect tab.attribute(css(".plank li:nth-child(2) .spare"), "y") == "52.2"
    expect tab.attribute(css(".plank li:nth-child(2) .reserve"), "height") == "6.4"

    // February 1 is 337 days after March 1, and has a quarter of the wettest week's flow.
    expect tab.attribute(css("figure rect:first-of-type"), "x") == "335"
    expect tab.attribute(css("figure rect:first-of-type"), "height") == "25.0"
    expect tab.attribute(css("figure rect:first-of-type"), "y") == "75.0"
    expect tab.name_of(css("figure rect:first-of-type")) == "Feb 1: 120 m³"
    expect tab.texts(css(".axis span")).join(" ")
      == "Mar Apr May Jun Jul Aug Sep Oct Nov Dec Jan Feb"
    expect tab.is_visible("Wettest: 480 m³, collected Feb 8, 2027")
  })
}

test "older months and other streams have shelves of their own" {
  play(() => {
    lab = stocked_lab()
    _ = [lab.log(sample("2026-03-02", 300, 5.0)), lab.log(sample("2026-02-23", 200, 5.0))]
    _ = lab.add_stream("Creek", 0)
    tab = lab.rosa.open_tab("/")
    expect tab.texts(css(".month h2")) == ["February 2027", "March 2026"]
    tab.click("Earlier months")
    expect tab.texts(css(".month h2")) == ["February 2026"] and not tab.is_visible("Earlier months")
    tab.click("Later months")
    expect tab.count(css(".month")) == 2 and not tab.is_visible("Later months")
    tab.click("Creek")
    expect tab.is_visible("There are no bottles here yet.")
  })
}

test "after a look at a bottle from years ago, the later months are those that have bottles" {
  play(() => {
    lab = stocked_lab()
    _ = lab.log(sample("2017-02-06", 300, 5.0))
    tab = lab.rosa.open_tab("/")
    tab.click("Earlier months")
    expect tab.texts(css(".month h2")) == ["February 2017"]
    tab.click("Later months")
    expect tab.texts(css(".month h2")) == ["February 2027"]
  })
}

test "each month is limited by a bottle of its own, and one below its reserve is drawn as it is" {
  play(() => {
    lab = stocked_lab()
    _ = [lab.log(sample("2027-01-18", 500, 10.0)), lab.log(sample("2027-01-25", 50, 10.0))]
    tab = lab.rosa.open_tab("/")

    // January's first milliliter is a tie, which goes to the bottle that has water to spare.
    expect tab.texts(css(".limit"))
      == ["Makes up to 1,263 mL, limited by Feb 8", "Makes up to 1 mL, limited by Jan 25"]
    expect tab.attribute(css(".month:last-child li:last-child .reserve"), "height") == "3.2"
  })
}

test "today's bottle is still to come, by the reader's own date" {
  play(() => {
    lab = stocked_lab()
    _ = lab.log(sample("2027-03-01", 500, 10.0))

    // It's Tuesday, March 9 in UTC, and still Monday in Honolulu.
    wait(7 * 24h + 16h)
    tab = open_blank_tab()
    tab.set_time_zone("Pacific/Honolulu")
    tab.visit("/")
    sign_in_by_form(tab, "finn", "a-password")
    expect tab.texts(css(".place"))[1] == "Mar 8 To come"
    tab.click("Log a bottle")
    expect tab.value("Collected on") == "2027-03-08"
  })
}

type MonthsAgo = Int where 0 <= it <= 60

test "going earlier, and then later, passes every bottle and no empty shelf" (
  ages: [MonthsAgo; 5],
) {
  set_time_limit(5m)
  play(() => {
    lab = empty_lab()
    ids = Set.of(ages).map(age => {
      lab.log(sample("{february.plus_months(-age) else panic("that's a month")}-15", 300, 5.0))
    })

    var until: YearMonth? = none
    for is_going_back in [true, false] {
      var passed = Set<Text>()
      loop {
        page = lab.rosa.send(Server.shelf.year(lab.stream_id, until)) else panic("there's a stream")
        expect not page.bottles.is_empty()
        for bottle in page.bottles { passed.add(bottle.id) }
        next = (if is_going_back { page.earlier } else { page.later }) else break
        until = next
      }

      expect ids.all(id => passed.has(id))
    }
  })
}
