// A month's ranking, as the page shows it. scoring.stet works out the places.
import time { YearMonth }
import extra/text_order
import server/backend { Now, User }
import ./months { Period }
import ./rows { Credit }
import ./scoring { Placing }
import ./state { State, Viewer }
import ./teams { TeamTag }
import ./wall { Party }

// `person` has the team that they were on when they were last thanked that month.
pub data Ranked { place: Int, person: Party, other_teams: List<TeamTag>, people_count: Int }

pub data Ranking { period: Period, rows: List<Ranked> }

export query for_month(user: User, db: State, now: Now, month: YearMonth? = none) -> Ranking {
  viewer = db.viewer(user)
  period = months.period(db, viewer, now, month)
  credits = db.credits_in(viewer, period.month)
  var ranked = scoring.placings(credits).map(placing => describe(db, viewer, credits, placing))
  ranked.sort_by(row => (row.place, text_order.sort_key(row.person.name)))
  Ranking { period, rows: ranked }
}

fn describe(db: State, viewer: Viewer, credits: [Credit], placing: Placing) -> Ranked {
  reach = placing.reach
  latest = credits.last_where(credit => credit.recipient_id == reach.person_id)
    else panic("only someone who was thanked has a place")
  var other_teams = reach.teams.map(id => teams.tag_of(db, viewer, id))
  text_order.sort_by(edit other_teams, team => team.name)
  Ranked {
    place: placing.place,
    person: wall.party(db, viewer, reach.person_id, latest.recipient_team),
    other_teams,
    people_count: reach.people.size,
  }
}
