// What has to be true of every screen.
import test_tabs
import server/scenarios
import ./main { play }
import ./office { Office }

with scenarios, test_tabs

test "the bar leads back to the wall" {
  play(() => {
    tab = Office().admin.open_tab("/ranking")
    tab.click("Wall")
    expect tab.address() == "/" and tab.attribute("Wall", "aria-current") == "page"
  })
}
