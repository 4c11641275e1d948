// What hiding and restoring a note do to the ranking, the diagram and the time without thanks.
import calls { Edit }
import server/scenarios { move_clock }
import ./colleagues
import ./flows
import ./helpers/office { Cast, march, pass_days }
import ./helpers/requests { hidden_notes, hiding_of, restoring }
import ./main { play }
import ./notes
import ./overlooked
import ./people
import ./ranking
import ./teams
import ./time_zone

with scenarios

// Each person's other teams, and their number of people.
fn ranked(cast: Cast) -> List<Text> {
  cast.mo.client.send(Server.ranking.for_month(march)).rows.map(row => {
    "{row.person.name}: {row.other_teams.map(team => team.name).join(" ")}, {row.people_count}"
  })
}

// The notes that were written, across teams, within a team and repeated.
fn totals(cast: Cast) -> List<Int> {
  found = cast.mo.client.send(Server.flows.for_month(march))
  across = found.flows.sum(flow => flow.count)
  [across + found.within_count + found.repeat_count, across, found.within_count, found.repeat_count]
}

fn days_for_bo(cast: Cast) -> Int? {
  cast.mo.client.send(Server.overlooked.list()).first_where(it => it.person.name == "Bo")?.days
}

test "the author's next note counts in place of a hidden one, until that's restored" {
  play(() => {
    var cast = Cast()
    cast.ann.thank(cast.bo, "First")
    cast.mo.client.send(Server.teams.move(cast.ann.id, cast.office.sales, cast.office.design))
    pass_days(edit cast, 1)
    cast.ann.thank(cast.bo)
    pass_days(edit cast, 1)
    cast.cy.thank(cast.bo)
    expect ranked(cast) == ["Bo: Sales Support, 2"] and totals(cast) == [3, 2, 0, 1]

    cards = cast.mo.wall()
    cast.mo.client.send(hiding_of(cards[2]))
    expect ranked(cast) == ["Bo: Support, 2"] and totals(cast) == [2, 1, 1, 0]

    cast.mo.client.send(restoring(hidden_notes(cast.mo.client)[0]))
    expect ranked(cast) == ["Bo: Sales Support, 2"] and totals(cast) == [3, 2, 0, 1]
    expect cast.mo.wall() == cards and cards[2].text == "First"
  })
}

test "a hidden note wins no place, and doesn't make the next one a repeat" {
  play(() => {
    cast = Cast()
    cast.ann.thank(cast.bo, "Thanks for nothing")
    cast.mo.client.send(hiding_of(cast.mo.wall()[0]))
    expect ranked(cast) == [] and totals(cast) == [0, 0, 0, 0]
    expect cast.mo.client.send(Server.colleagues.profile(cast.bo.id)).results.is_empty()
    expect cast.ann.client.send(Server.notes.write(cast.bo.id, "Thanks")) == :counted
  })
}

test "a finished month stays as it ended, and the time without thanks follows the wall" {
  play(() => {
    var cast = Cast()
    pass_days(edit cast, 9)
    cast.ann.thank(cast.bo, "From Ann")
    pass_days(edit cast, 10)
    cast.cy.thank(cast.bo, "From Cy")
    pass_days(edit cast, 5)
    cast.mo.client.send(hiding_of(cast.mo.wall()[1]))
    pass_days(edit cast, 8)  // It's now April 2.
    expect ranked(cast) == ["Bo: Support, 1"] and days_for_bo(cast) == 13

    mo = copy cast.mo
    mo.client.send(restoring(hidden_notes(mo.client)[0]))
    mo.client.send(hiding_of(mo.wall()[0]))
    expect mo.wall().map(card => Text(card.text)) == ["From Ann"] and days_for_bo(cast) == 23
    expect ranked(cast) == ["Bo: Support, 1"] and totals(cast) == [1, 1, 0, 0]
    expect mo.client.send(Server.colleagues.profile(cast.bo.id)).results
      == [colleagues.MonthResult { month: march, place: 1, team_count: 1, people_count: 1 }]
    expect mo.client.send(Server.flows.for_month(march)).flows
        .map(flow => "{flow.helper.name} to {flow.helped.name}")
      == ["Design to Support"]
  })
}

test "a month is finished when it ends in the office, even if the zone then moves west" {
  play(() => {
    var cast = Cast()
    pass_days(edit cast, 30)
    cast.ann.thank(cast.bo)
    move_clock(3h)  // It's now noon on March 31 in UTC, and April in Auckland.
    _ = cast.mo.client.send(Server.time_zone.change(Edit.of("UTC", "Pacific/Auckland")))
    _ = cast.mo.client.send(Server.time_zone.change(Edit.of("Pacific/Auckland", "UTC")))
    cast.mo.client.send(hiding_of(cast.mo.wall()[0]))
    expect ranked(cast) == ["Bo: Sales, 1"]
  })
}

test "someone who has left has a page just while a note to them is on the wall or in a ranking" {
  play(() => {
    var cast = Cast()
    cast.ann.thank(cast.bo)
    cast.mo.client.send(Server.people.set_disabled(cast.bo.id, true))
    cast.mo.client.send(hiding_of(cast.mo.wall()[0]))
    asking = Server.colleagues.profile(cast.bo.id)
    expect cast.cy.client.send(asking) fails e and e.kind is :not_found

    pass_days(edit cast, 31)
    cast.mo.client.send(restoring(hidden_notes(cast.mo.client)[0]))
    expect cast.cy.client.send(asking).results.is_empty()
  })
}
