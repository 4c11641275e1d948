// The dialogs that people type in.
import test_tabs { BrowserTab, css }
import server/scenarios
import ./main { play }
import ./office { Office, hire }

with scenarios, test_tabs

fn click_outside(tab: BrowserTab) {
  tab.point_at(css("dialog"), -20.0, -20.0)
  tab.pointer_down()
  tab.pointer_up()
}

test "a stray click doesn't throw away a note" {
  play(() => {
    office = Office()
    (ann, bo) = (hire("Ann", office.sales), hire("Bo", office.design))
    tab = ann.client.open_tab("/colleagues/{bo.id}")
    tab.click("Thank Bo")
    tab.type("What did they do?", "The slides")
    click_outside(tab)
    expect tab.count(css("dialog textarea")) == 1
  })
}
