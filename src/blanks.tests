// Notes and names that have nothing to see.
import server/scenarios
import ./main { play }
import ./office { Office, hire }
import ./ranking

with scenarios

test "a note of only a zero-width space doesn't win first place" {
  play(() => {
    office = Office()
    (ann, bo) = (hire("Ann", office.sales), hire("Bo", office.design))
    expect ann.thank(bo, "\u{200b}") fails e
      and e.message == "Say what they did for you, in up to 500 characters."
    expect ann.client.send(Server.ranking.for_month()).rows.is_empty()
  })
}
