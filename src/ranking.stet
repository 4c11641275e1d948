// A month's ranking, as the page shows it. scoring.stet works out the places.
import time { YearMonth }
import extra/text_order
import server/backend { Now, User }
import ./months { Period }
import ./parties { Party, party }
import ./scoring { Placing }
import ./state { State, Viewer }
import ./teams { TeamTag }

// `person` has the team that they were on when they were last thanked that month.
pub data Ranked { place: Int, person: Party, other_teams: List<TeamTag>, people_count: Int }

// `left_out_count` is how many notes were hidden when the month ended, and is 0 until it has.
pub data Ranking { period: Period, rows: List<Ranked>, left_out_count: Int }

// A person's id and place, and how many other teams and people thanked them.
spec fn figures_shown(row: Ranked) -> (Text, Int, Int, Int) {
  (row.person.id, row.place, row.other_teams.size, row.people_count)
}

spec fn figures_earned(placing: Placing) -> (Text, Int, Int, Int) {
  (placing.reach.person_id, placing.place, placing.reach.teams.size, placing.reach.people.size)
}

export query for_month(user: User, db: State, now: Now, month: YearMonth? = none) -> Ranking {
  claim if succeeds {
    result.period.month == (month else db.calendar.month_at(now))
  }

  // The rows are what `placings` makes of all of that month's notes and no others, best first.
  claim if succeeds {
    is_permutation(
      result.rows.map(figures_shown),
      scoring.placings(db.saved_credits(result.period.month)).map(figures_earned),
    )
  }

  claim if succeeds {
    every at in 1..result.rows.size { result.rows[at - 1].place <= result.rows[at].place }
  }

  // A finished month owns up to every note that it leaves out, and no other month tells of any.
  claim if succeeds {
    result.left_out_count
      == if result.period.month < db.calendar.month_at(now) {
        db.left_out_of(result.period.month).size()
      } else {
        0
      }
  }

  viewer = db.viewer(user)

  // A month whose notes are all left out still has their number to show.
  period = months.period(db, now, month, it => db.has_notes_before(viewer, it))
  is_finished = db.calendar.stage_of(period.month, now) is :finished
  left_out_count = if is_finished { db.left_out_count(viewer, period.month) } else { 0 }
  credits = db.credits_in(viewer, period.month)
  placings = scoring.placings(credits)
  var last_teams = Map<Text, Text>()
  for credit in credits { last_teams[credit.recipient_id] = credit.recipient_team }

  var ranked = placings.map(placing => describe(db, viewer, last_teams, placing))
  prove ranked.map(figures_shown) == placings.map(figures_earned)
  spec unsorted = ranked
  ranked.sort_by(row => (row.place, text_order.sort_key(row.person.name)))
  proof permutation_map(ranked, unsorted, figures_shown)
  prove is_permutation(ranked.map(figures_shown), placings.map(figures_earned))
  Ranking { period, rows: ranked, left_out_count }
}

fn describe(db: State, viewer: Viewer, last_teams: Map<Text, Text>, placing: Placing) -> Ranked {
  claim if succeeds { figures_shown(result) == figures_earned(placing) }
  claim if succeeds {
    every team in result.other_teams { placing.reach.teams.has(team.id) }
  }

  reach = placing.reach
  team_id = last_teams.get(reach.person_id) else panic("only someone who was thanked has a place")
  var other_teams = reach.teams.map(id => teams.tag_of(db, viewer, id))
  text_order.sort_by(edit other_teams, team => team.name)
  Ranked {
    place: placing.place,
    person: party(db, viewer, reach.person_id, team_id),
    other_teams,
    people_count: reach.people.size,
  }
}
