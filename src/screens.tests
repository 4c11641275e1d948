// What has to be true of every screen.
import calls { Edit }
import test_tabs { css }
import server/scenarios
import ./helpers/accounts { invited }
import ./helpers/office { Office, add_team, hire }
import ./helpers/requests { hiding_of, reporting }
import ./main { play }
import ./people

with scenarios, test_tabs

test "the bar leads back to the wall" {
  play(() => {
    tab = Office().admin.open_tab("/ranking")
    tab.click("Wall")
    expect tab.address() == "/" and tab.attribute("Wall", "aria-current") == "page"
  })
}

const addresses: List<Text> = [
  "/", "/ranking", "/diagram", "/overlooked", "/teams", "/reports", "/people", "/account",
]

test "every link has an address" {
  play(() => {
    office = Office()
    (ann, bo) = (hire("Ann", office.sales), hire("Bo", office.design))
    for _ in 0..25 { ann.thank(bo) }  // enough for a second page
    for address in addresses + ["/colleagues/{bo.id}", "/ranking/2027-03/{bo.id}"] {
      expect office.admin.open_tab(address).texts(css("a:not([href])")) == []
    }
  })
}

test "a long surname fits the heading of a colleague's page on a phone, and the wall's summary" {
  name = "Hubert Wolfeschlegelsteinhausenbergerdorff"
  play(() => {
    office = Office()
    (ann, bo) = (hire("Ann", office.sales), hire("Bo", office.design))
    _ = office.admin.send(Server.people.rename(bo.id, Edit.of("Bo", name)))
    ann.thank(bo)
    hire("Di", office.sales).thank(bo)
    tab = ann.client.open_tab("/colleagues/{bo.id}")
    tab.resize(390, 800)
    expect tab.texts(css("h1")) == [Text(name)]
    expect not tab.overflows_horizontally(css("html, main, hgroup, h1"))
    expect tab.bounding_box("Thank {name}").height < 80.0  // It isn't squeezed in beside the name.

    tab.resize(1280, 800)
    tab.click("Wall")
    expect tab.texts(css(".summary b, .summary small")) == [Text(name), "1 team, 2 people"]
  })
}

test "the longest names make no screen or dialog scroll sideways" {
  set_time_limit(2m)
  width = each(390, 1280)
  play(() => {
    office = Office()
    ann = hire("Ann", office.sales, :manager)
    bo = hire("Bo", add_team(office.admin, "W".repeat(30)))
    _ = office.admin.send(Server.people.rename(bo.id, Edit.of("Bo", "W".repeat(100))))
    ann.thank(bo)
    bo.thank(ann)
    for (author, other) in [(copy ann, copy bo), (copy bo, copy ann)] {
      author.thank(other, "W".repeat(500))
      office.admin.send(hiding_of(author.wall()[0], "W".repeat(200)))
    }

    bo.thank(ann, "W".repeat(500))
    ann.client.send(reporting(ann.wall()[0], "W".repeat(200)))
    tab = ann.client.open_tab("/")
    tab.resize(width, 800)
    var too_wide = List<Text>()
    places: List<Text> = ["/ranking/2027-03/{ann.id}", "/ranking/2027-03/{bo.id}"]
    for address in addresses + places + ["/?whose=from_me", "/colleagues/{bo.id}"] {
      tab.visit(address)
      if tab.overflows_horizontally(css("html, article, .summary")) { too_wide.push(address) }
    }

    expect too_wide == []
    tab.click(css("main header button"))
    expect not tab.overflows_horizontally(css("dialog"))
    tab.visit("/reports")
    tab.click(css("article button", text: "Hide"))
    expect not tab.overflows_horizontally(css("dialog"))
    tab.visit("/people")
    tab.click("Change bo@example.com")
    tab.click("Disable")
    expect not tab.overflows_horizontally(css("dialog"))
  })
}

test "a manager's bar fits at any width" {
  set_time_limit(2m)
  play(() => {
    tab = invited("Wilhelmina Featherstonehaugh", :manager).0.open_tab("/")
    var too_wide = List<Int>()
    for width in [320, 390, 641, 769, 850, 961, 1105] {
      tab.resize(width, 800)
      if tab.overflows_horizontally(css("html, .shell > header, header nav")) {
        too_wide.push(width)
      }
    }

    expect too_wide == []
  })
}
