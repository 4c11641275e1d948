// Which teams helped which in a month.
import fields
import time { YearMonth }
import extra/text_order
import server/backend { Now, User }
import ./months { Period }
import ./scoring
import ./state { State }
import ./teams { TeamTag }

// Help runs the opposite way to thanks, so `helper` is the team of the people who were thanked.
pub data Flow { helper: TeamTag, helped: TeamTag, count: Int }

pub Flow is fields.Fields

// Each of the month's notes is in one of the flows, or is within a team, or is a repeat.
pub data MonthFlows { period: Period, flows: List<Flow>, within_count: Int, repeat_count: Int }

// Gives the largest flows first.
export query for_month(user: User, db: State, now: Now, month: YearMonth? = none) -> MonthFlows {
  viewer = db.viewer(user)
  period = months.period(db, viewer, now, month)
  credits = db.credits_in(viewer, period.month)
  counted = scoring.without_repeats(credits)
  across = counted.filter(credit => credit.author_team != credit.recipient_team)

  var counts = Map<(Text, Text), Int>()
  for credit in across {
    counts.get_or_insert((credit.recipient_team, credit.author_team), 0) += 1
  }

  var flows = counts.map((pair, count) => Flow {
    helper: teams.tag_of(db, viewer, pair.0),
    helped: teams.tag_of(db, viewer, pair.1),
    count,
  })

  flows.sort_by(flow => (-flow.count, text_order.sort_key("{flow.helper.name} {flow.helped.name}")))
  MonthFlows {
    period,
    flows,
    within_count: counted.size - across.size,
    repeat_count: credits.size - counted.size,
  }
}
