// Going back or forward to a plan has to bring all of it back.
import test_tabs { BrowserTab, css }
import server/scenarios { wait }
import ./lab { even_lab }
import ./main { play }

with scenarios, test_tabs

// With no connection, the screen between never loads, so the planner stays as it does when both
// steps are taken from the Back button's menu.
fn jump(tab: BrowserTab, step: fn()) {
  tab.set_network(:offline)
  step()
  step()
  tab.set_network(:ok)
  wait(15s)
}

test "two steps back or forward at once give a plan its own amount" {
  (link, box) = each(
    ("Plan a mixture for February 2026", "Use Feb 2"),
    ("Plan for exact dates", "Use Feb 2, 2026"),
  )

  play(() => {
    tab = even_lab().rosa.open_tab("/")
    for total_ml in [500, 900] {
      tab.click(link)
      if tab.is_visible("First day") {
        tab.type("First day", "2026-01-27")
        tab.type("Last day", "2026-02-23")
      }

      tab.type("Amount (mL)", "{total_ml}")
      if total_ml == 500 {
        tab.click(box)
        tab.click("Bear Brook")
      }
    }

    jump(tab, () => tab.back())
    expect tab.value("Amount (mL)") == "500" and not tab.is_checked(box)
    expect tab.texts(css(".pour")) == ["167 mL", "167 mL", "166 mL"]
    jump(tab, () => tab.forward())
    expect tab.value("Amount (mL)") == "900"
    expect tab.texts(css(".pour")) == ["225 mL", "225 mL", "225 mL", "225 mL"]

    jump(tab, () => tab.back())
    tab.type("What it's for", "Nitrate")
    tab.click("Request this mixture")
    expect tab.is_visible("Ready to pour")
    expect tab.texts(css(".pour")) == ["167 mL", "167 mL", "166 mL"]
    expect tab.texts(css("tbody a")).map(it => it.replace(", 2026", ""))
      == ["Feb 9", "Feb 16", "Feb 23"]
  })
}

// ## Two drawn plans

type Monday = Int where 0 <= it <= 3
type Typed = Int where 1 <= it <= 4_000
type Move = tick(Monday) | type_amount(Typed) | clear_amount | use_largest | end_on(Monday)

fn make_plan(tab: BrowserTab, is_for_dates: Bool, moves: [Move]) {
  tab.click(if is_for_dates { "Plan for exact dates" } else { "Plan a mixture for February 2026" })
  if is_for_dates {
    tab.type("First day", "2026-01-27")
    tab.type("Last day", "2026-02-23")
  }

  for move in moves {
    match move {
      :tick(at) => {
        box = "Use Feb {2 + 7 * at}{if is_for_dates { ", 2026" } else { "" }}"
        if tab.is_visible(box) { tab.click(box) }
      }
      :type_amount(ml) => tab.type("Amount (mL)", "{ml}")
      :clear_amount => tab.type("Amount (mL)", "")
      :use_largest => if tab.is_enabled("Use the largest") { tab.click("Use the largest") }
      :end_on(at) => if is_for_dates { tab.type("Last day", "2026-02-{(2 + 7 * at).zero_pad(2)}") }
    }
  }
}

data Plan { address: Text, amount: Text, screen: Text }

fn Plan.on(tab: BrowserTab) -> Plan {
  Plan { address: tab.address(), amount: tab.value("Amount (mL)"), screen: tab.screen() }
}

// An address can't say that the amount is blank, so it has the last one. Stet may put the blank
// back too, as typing that it has kept.
fn expect_plan(tab: BrowserTab, left: Plan) {
  if left.amount.is_empty() {
    last_ml = left.address.cut_text("ml=").1?.cut('&').0 else "250"
    expect tab.address() == left.address and ["", last_ml].has(tab.value("Amount (mL)"))
  } else {
    expect Plan.on(tab) == left
  }
}

test "a plan that's come back to is just as it was left, whatever was done in another" (
  is_for_dates: Bool,
  earlier: [Move; 3],
  later: [Move; 3],
) {
  set_time_limit(5m)
  play(() => {
    tab = even_lab().rosa.open_tab("/")
    make_plan(tab, is_for_dates, earlier)
    first = Plan.on(tab)
    tab.click("Bear Brook")
    make_plan(tab, is_for_dates, later)
    second = Plan.on(tab)

    jump(tab, () => tab.back())
    expect_plan(tab, first)
    jump(tab, () => tab.forward())
    expect_plan(tab, second)
  })
}
