import test_tabs { css }
import server/scenarios { move_clock, wait }
import ./helpers/accounts { joined, signed_in }
import ./helpers/office { Office, hire }
import ./helpers/requests { deleting }
import ./main { play }
import ./ranking

test "only a manager sets the time zone, and only to a real one" with scenarios, test_tabs {
  play(() => {
    admin = signed_in("admin")
    tab = admin.open_tab("/teams")
    tab.type("Time zone", "Asia/Tokyo")
    tab.click("Set time zone")
    expect tab.has_text(css(".toast"), "Months now end at midnight in Asia/Tokyo.")
    expect admin.send(Server.time_zone.change(Edit.of("Asia/Tokyo", "Mars"))) fails e
      and e.message == "There's no such time zone."
    expect joined("ann").send(Server.time_zone.change(Edit.of("Asia/Tokyo", "UTC"))) fails e
      and e.kind is :forbidden
    expect admin.send(Server.time_zone.choice()).current == "Asia/Tokyo"
  })
}

test "a move west, and then another, leaves a finished month as it ended" with scenarios {
  set_time_limit(2m)
  play(() => {
    office = Office()
    wait(24h * 29)
    (ann, bo) = (hire("Ann", office.sales), hire("Bo", office.design))
    ann.thank(bo)
    (card, march) = (ann.wall()[0], ann.client.send(Server.ranking.for_month()))
    wait(40h)  // It's now 01:00 on April 1 in UTC, and still March in America.

    admin = signed_in("admin")
    for (from, to) in [("UTC", "America/Denver"), ("America/Denver", "Pacific/Honolulu")] {
      _ = admin.send(Server.time_zone.change(Edit.of(Text(from), Text(to))))
      expect ann.client.send(deleting(card)) fails e and e.message.contains("ranking is final")
      bo.thank(ann)
      expect ann.client.send(Server.ranking.for_month(march.period.month)).rows == march.rows
    }
  })
}

test "months go on as usual, after the zone was set under a fast clock" with scenarios {
  play(() => {
    move_clock(24h * 365)
    _ = signed_in("admin").send(Server.time_zone.change(Edit.of("UTC", "Europe/Berlin")))
    move_clock(-24h * 365)
    expect "{signed_in("admin").send(Server.ranking.for_month()).period.month}" == "2027-03"
    move_clock(24h * 31)
    expect "{signed_in("admin").send(Server.ranking.for_month()).period.month}" == "2027-04"
  })
}
