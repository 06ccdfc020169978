// Going back or forward to a plan has to bring all of it back.
import test_tabs { BrowserTab, css }
import server/scenarios { wait }
import ./lab { even_lab }
import ./main { play }

with scenarios, test_tabs

// With no connection, the screen between never loads, so the planner stays as it does when both
// steps are taken from the Back button's menu.
fn jump(tab: BrowserTab, step: fn()) {
  tab.set_network(:offline)
  step()
  step()
  tab.set_network(:ok)
  wait(15s)
}

test "two steps back or forward at once give a plan its own amount" {
  (link, box) = each(
    ("Plan a mixture for February 2026", "Use Feb 2"),
    ("Plan for exact dates", "Use Feb 2, 2026"),
  )

  play(() => {
    tab = even_lab().rosa.open_tab("/")
    for total_ml in [500, 900] {
      tab.click(link)
      if tab.is_visible("First day") {
        tab.type("First day", "2026-01-27")
        tab.type("Last day", "2026-02-23")
      }

      tab.type("Amount (mL)", "{total_ml}")
      if total_ml == 500 {
        tab.click(box)
        tab.click("Bear Brook")
      }
    }

    jump(tab, () => tab.back())
    expect tab.value("Amount (mL)") == "500" and not tab.is_checked(box)
    expect tab.texts(css(".pour")) == ["167 mL", "167 mL", "166 mL"]
    jump(tab, () => tab.forward())
    expect tab.value("Amount (mL)") == "900"
    expect tab.texts(css(".pour")) == ["225 mL", "225 mL", "225 mL", "225 mL"]

    jump(tab, () => tab.back())
    tab.type("What it's for", "Nitrate")
    tab.click("Request this mixture")
    expect tab.is_visible("Ready to pour")
    expect tab.texts(css(".pour")) == ["167 mL", "167 mL", "166 mL"]
    expect tab.texts(css("tbody a")).map(it => it.replace(", 2026", ""))
      == ["Feb 9", "Feb 16", "Feb 23"]
  })
}
