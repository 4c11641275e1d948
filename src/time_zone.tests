import test_tabs { css }
import server/scenarios
import ./account { joined, signed_in }
import ./main { play }

test "only a manager sets the time zone, and only to a real one" with scenarios, test_tabs {
  play(() => {
    admin = signed_in("admin")
    tab = admin.open_tab("/teams")
    tab.type("Time zone", "Asia/Tokyo")
    tab.click("Set time zone")
    expect tab.has_text(css(".toast"), "Months now end at midnight in Asia/Tokyo.")
    expect admin.send(Server.time_zone.change(Edit.of("Asia/Tokyo", "Mars"))) fails e
      and e.message == "There's no such time zone."
    expect joined("ann").send(Server.time_zone.change(Edit.of("Asia/Tokyo", "UTC"))) fails e
      and e.kind is :forbidden
    expect admin.send(Server.time_zone.choice()).current == "Asia/Tokyo"
  })
}
