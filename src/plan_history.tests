// Coming back to a plan, by a reload, Back or Forward, has to bring all of it back.
import test_tabs { BrowserTab, css }
import server/scenarios { wait }
import ./lab { even_lab, stocked_lab, thaw_lab }
import ./main { play }

with scenarios, test_tabs

test "a plan is still there after a look at one of its bottles" {
  play(() => {
    tab = stocked_lab().rosa.open_tab("/")
    tab.click("Plan a mixture for February 2027")
    tab.type("What it's for", "Sulfate")
    tab.click("Use Feb 8")
    tab.type("Amount (mL)", "530")
    tab.click(css("tbody a", text: "Feb 15"))
    tab.back()
    expect tab.texts(css(".pour")) == ["120 mL", "300 mL", "110 mL"]
    tab.click("Request this mixture")
    expect tab.is_visible("530 mL of Bear Brook, February 2027") and tab.title() == "Sulfate"
  })
}

test "the dates, the ticks and the amount outlast a reload, and the purpose outlasts new dates" {
  play(() => {
    lab = thaw_lab()
    tab = lab.rosa.open_tab("/plan/{lab.stream_id}?first=2026-02-01&last=2026-02-28")
    tab.type("What it's for", "Sulfate")
    tab.click("Use Feb 16, 2026")
    tab.type("Amount (mL)", "380")
    tab.type("Last day", "")
    tab.type("Last day", "2026-03-03")
    expect tab.value("What it's for") == "Sulfate"
    tab.reload()
    expect tab.texts(css(".pour")) == ["40 mL", "20 mL", "40 mL", "280 mL"]
    expect tab.texts(css(".alert")) == [
      "This won't stand for the whole period, since it has no bottle for Feb 10, 2026 to Feb 16, 2026; Mar 3, 2026.",
    ]
    tab.click("Request this mixture")
    expect tab.texts(css(".pour")) == ["40 mL", "20 mL", "40 mL", "280 mL"]
  })
}

// With no connection, the screen between never loads, so the planner stays as it does when both
// steps are taken from the Back button's menu.
fn jump(tab: BrowserTab, step: fn()) {
  tab.set_network(:offline)
  step()
  step()
  tab.set_network(:ok)
  wait(15s)
}

test "two steps back or forward at once give a plan its own amount" {
  (link, box) = each(
    ("Plan a mixture for February 2026", "Use Feb 2"),
    ("Plan for exact dates", "Use Feb 2, 2026"),
  )

  play(() => {
    tab = even_lab().rosa.open_tab("/")
    for total_ml in [500, 900] {
      tab.click(link)
      if tab.is_visible("First day") {
        tab.type("First day", "2026-01-27")
        tab.type("Last day", "2026-02-23")
      }

      tab.type("Amount (mL)", "{total_ml}")
      if total_ml == 500 {
        tab.click(box)
        tab.click("Bear Brook")
      }
    }

    jump(tab, () => tab.back())
    expect tab.value("Amount (mL)") == "500" and not tab.is_checked(box)
    expect tab.texts(css(".pour")) == ["167 mL", "167 mL", "166 mL"]
    jump(tab, () => tab.forward())
    expect tab.value("Amount (mL)") == "900"
    expect tab.texts(css(".pour")) == ["225 mL", "225 mL", "225 mL", "225 mL"]

    jump(tab, () => tab.back())
    tab.type("What it's for", "Nitrate")
    tab.click("Request this mixture")
    expect tab.is_visible("Ready to pour")
    expect tab.texts(css(".pour")) == ["167 mL", "167 mL", "166 mL"]
    expect tab.texts(css("tbody a")).map(it => it.replace(", 2026", ""))
      == ["Feb 9", "Feb 16", "Feb 23"]
  })
}

// ## Drawn plans

// The thaw lab's bottles.
table Monday | day: Str | date: Str {
  feb_2      | "Feb 2"  | "2026-02-02"
  feb_9      | "Feb 9"  | "2026-02-09"
  feb_16     | "Feb 16" | "2026-02-16"
  feb_23     | "Feb 23" | "2026-02-23"
  mar_2      | "Mar 2"  | "2026-03-02"
}

type Typed = Int where 1 <= it <= 4_000
type Slid = Int where 1 <= it <= 60

type Move =
  | tick(Monday)
  | type_amount(Typed)
  | slide(Slid)
  | clear_amount
  | use_largest
  | end_on(Monday)

// Starts from the shelf. It passes over a bottle that's outside the dates, and what can't be done
// with none ticked.
fn make_plan(tab: BrowserTab, is_for_dates: Bool, moves: [Move]) {
  tab.click(if is_for_dates { "Plan for exact dates" } else { "Plan a mixture for February 2026" })
  if is_for_dates {
    tab.type("First day", "2026-01-27")
    tab.type("Last day", "2026-02-23")
  }

  for move in moves {
    has_bottles = tab.count(css(".largest")) > 0
    match move {
      :tick(monday) if not is_for_dates => tab.click("Use {monday.day}")
      :tick(monday) => if tab.value("Last day") >= monday.date {
        tab.click("Use {monday.day}, 2026")
      }
      :type_amount(ml) => tab.type("Amount (mL)", "{ml}")
      :slide(ml) => if has_bottles { tab.type("Slide to choose an amount", "{ml}") }
      :clear_amount => tab.type("Amount (mL)", "")
      :use_largest => if has_bottles { tab.click("Use the largest") }
      :end_on(monday) => if is_for_dates { tab.type("Last day", monday.date) }
    }
  }
}

data Plan { address: Text, amount: Text, screen: Text }

fn Plan.on(tab: BrowserTab) -> Plan {
  Plan { address: tab.address(), amount: tab.value("Amount (mL)"), screen: tab.screen() }
}

// An address can't say that the amount is blank, so it has the last one. Stet may put the blank
// back too, as typing that it has kept.
fn expect_plan(tab: BrowserTab, left: Plan) {
  if left.amount.is_empty() {
    last_ml = left.address.cut_text("ml=").1?.cut('&').0 else "250"
    expect tab.address() == left.address and ["", last_ml].has(tab.value("Amount (mL)"))
  } else {
    expect Plan.on(tab) == left
  }
}

type Absence = reload | link_and_back

test "whatever is chosen in the planner outlasts a reload, or a link and Back" (
  moves: [Move; 6],
  absence: Absence,
) {
  set_time_limit(5m)
  is_for_dates = each(false, true)
  play(() => {
    tab = thaw_lab().rosa.open_tab("/")
    make_plan(tab, is_for_dates, moves)
    planned = Plan.on(tab)
    match absence {
      :reload => tab.reload()
      :link_and_back => {
        tab.click("Mixtures")
        tab.back()
      }
    }

    expect_plan(tab, planned)
  })
}

test "a plan that's come back to is just as it was left, whatever was done in another" (
  is_for_dates: Bool,
  earlier: [Move; 3],
  later: [Move; 3],
) {
  set_time_limit(5m)
  play(() => {
    tab = thaw_lab().rosa.open_tab("/")
    make_plan(tab, is_for_dates, earlier)
    first = Plan.on(tab)
    tab.click("Bear Brook")
    make_plan(tab, is_for_dates, later)
    second = Plan.on(tab)

    jump(tab, () => tab.back())
    expect_plan(tab, first)
    jump(tab, () => tab.forward())
    expect_plan(tab, second)
  })
}
