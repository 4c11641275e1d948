// What has to be true of every screen.
import calls { Edit }
import test_tabs { css }
import server/scenarios
import ./main { play }
import ./office { Office, hire }
import ./people

with scenarios, test_tabs

test "the bar leads back to the wall" {
  play(() => {
    tab = Office().admin.open_tab("/ranking")
    tab.click("Wall")
    expect tab.address() == "/" and tab.attribute("Wall", "aria-current") == "page"
  })
}

const addresses: List<Text> = [
  "/", "/ranking", "/diagram", "/overlooked", "/teams", "/people", "/account",
]

test "every link has an address" {
  play(() => {
    office = Office()
    (ann, bo) = (hire("Ann", office.sales), hire("Bo", office.design))
    for _ in 0..25 { ann.thank(bo) }  // enough for a second page
    for address in addresses + ["/colleagues/{bo.id}"] {
      expect office.admin.open_tab(address).texts(css("a:not([href])")) == []
    }
  })
}

test "a long surname fits a phone, in the heading of a colleague's page" {
  name = "Hubert Wolfeschlegelsteinhausenbergerdorff"
  play(() => {
    office = Office()
    (ann, bo) = (hire("Ann", office.sales), hire("Bo", office.design))
    _ = office.admin.send(Server.people.rename(bo.id, Edit.of("Bo", name)))
    ann.thank(bo)
    tab = ann.client.open_tab("/colleagues/{bo.id}")
    tab.resize(390, 800)
    expect tab.texts(css("h1")) == [Text(name)]
    expect not tab.overflows_horizontally(css("html, main, hgroup, h1"))
  })
}
