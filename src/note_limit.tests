// The limit on how many notes someone writes in 24 hours.
import server/scenarios
import ./main { play }
import ./office { Office, hire }

with scenarios

const refusal = "You've written 50 notes in the last 24 hours. Try again later."

test "one person can't bury the wall" {
  play(() => {
    office = Office()
    (ann, bo) = (hire("Ann", office.sales), hire("Bo", office.design))
    for _ in 0..50 { ann.thank(bo) }
    expect ann.thank(bo) fails e and e.message == refusal
  })
}
