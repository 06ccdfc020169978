// Going back or forward to a plan has to bring all of it back.
import test_tabs { BrowserTab, css }
import server/scenarios { wait }
import ./lab { even_lab }
import ./main { play }

with scenarios, test_tabs

// With no connection, the screen between never loads, so the planner stays as it does when both
// steps are taken from the Back button's menu.
fn jump(tab: BrowserTab, step: fn()) {
  tab.set_network(:offline)
  step()
  step()
  tab.set_network(:ok)
  wait(15s)
}

test "two steps back or forward at once give a plan its own amount" {
  (link, box) = each(
    ("Plan a mixture for February 2026", "Use Feb 2"),
    ("Plan for exact dates", "Use Feb 2, 2026"),
  )

  play(() => {
    tab = even_lab().rosa.open_tab("/")
    for total_ml in [500, 900] {
      tab.click(link)
      if tab.is_visible("First day") {
        tab.type("First day", "2026-01-27")
        tab.type("Last day", "2026-02-23")
      }

      tab.type("Amount (mL)", "{total_ml}")
      if total_ml == 500 {
        tab.click(box)
        tab.click("Bear Brook")
      }
    }

    jump(tab, () => tab.back())
    expect tab.value("Amount (mL)") == "500" and not tab.is_checked(box)
    expect tab.texts(css(".pour")) == ["167 mL", "167 mL", "166 mL"]
    jump(tab, () => tab.forward())
    expect tab.value("Amount (mL)") == "900"
    expect tab.texts(css(".pour")) == ["225 mL", "225 mL", "225 mL", "225 mL"]

    jump(tab, () => tab.back())
    tab.type("What it's for", "Nitrate")
    tab.click("Request this mixture")
    expect tab.is_visible("Ready to pour")
    expect tab.texts(css(".pour")) == ["167 mL", "167 mL", "166 mL"]
    expect tab.texts(css("tbody a")).map(it => it.replace(", 2026", ""))
      == ["Feb 9", "Feb 16", "Feb 23"]
  })
}

// ## Two drawn plans

type Monday = Int where 0 <= it <= 3
type Typed = Int where 1 <= it <= 4_000
type Move = tick(Monday) | type_amount(Typed) | clear_amount | use_largest | end_on(Monday)

fn make_plan(tab: BrowserTab, is_for_dates: Bool, moves: [Move]) {
  tab.click(if is_for_dates { "Plan for exact dates" } else { "Plan a mixture for February 2026" })
  if is_for_dates {
    tab.type("First day", "2026-01-27")
    tab.type("Last day", "2026-02-23")
  }

  for move in moves {
    match move {
      :tick(at) => {
        box = "Use Feb {2 + 7 * at}{if is_for_dates { ", 2026" } else { "" }}"
        if tab.is_visible(box) { tab.click(box) }
      }
      :type_amount(ml) => tab.type("Amount (mL)", "{ml}")
      :clear_amount => tab.type("Amount (mL)", "")
      :use_largest => if tab.is_enabled("Use the largest") { tab.click("Use the largest") }
      :end_on(at) => if is_for_dates { tab.type("Last day", "2026-02-{(2 + 7 * at).zero_pad(2)}") }
    }
  }
}

test "a plan that's come back to shows just what its address does in a new tab" (
  is_for_dates: Bool,
  earlier: [Move; 3],
  later: [Move; 3],
) {
  set_time_limit(5m)
  play(() => {
    lab = even_lab()
    tab = lab.rosa.open_tab("/")
    make_plan(tab, is_for_dates, earlier)
    earlier_address = tab.address()
    tab.click("Bear Brook")
    make_plan(tab, is_for_dates, later)
    later_address = tab.address()

    jump(tab, () => tab.back())
    expect tab.screen() == lab.rosa.open_tab(earlier_address, browser: "second").screen()
    jump(tab, () => tab.forward())
    expect tab.screen() == lab.rosa.open_tab(later_address, browser: "third").screen()
  })
}
