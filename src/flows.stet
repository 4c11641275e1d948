// Which teams helped which in a month.
import time { YearMonth }
import extra/text_order
import server/backend { Now, User }
import ./months { Period }
import ./rows { Credit }
import ./scoring
import ./state { State, Viewer }
import ./teams { TeamTag }

// Help runs the opposite way to thanks, so `helper` is the team of the people who were thanked.
pub data Flow { helper: TeamTag, helped: TeamTag, count: Int }

// Each of the month's notes is in one of the flows, or is within a team, or is a repeat. `teams`
// has those that are open or in a flow, in order of name.
pub data MonthFlows {
  period: Period,
  teams: List<TeamTag>,
  flows: List<Flow>,
  within_count: Int,
  repeat_count: Int,
}

spec fn Flow.carries(self, credit: Credit) -> Bool {
  @helper.id == credit.recipient_team and @helped.id == credit.author_team
}

// Each of the notes that cross teams is in just one flow, and the flows hold nothing else.
spec fn are_true_flows(flows: [Flow], firsts: [Credit]) -> Bool {
  (every flow in flows {
    flow.helper.id != flow.helped.id
      and flow.count > 0
      and flow.count == firsts.count(credit => flow.carries(credit))
  })
    and (every credit in firsts {
      credit.author_team == credit.recipient_team or any flow in flows { flow.carries(credit) }
    })
    and (every at in 0..flows.size {
      every earlier in 0..at {
        flows[earlier].helper.id != flows[at].helper.id
          or flows[earlier].helped.id != flows[at].helped.id
      }
    })
}

// Gives the largest flows first.
export query for_month(user: User, db: State, now: Now, month: YearMonth? = none) -> MonthFlows {
  spec shown = month else db.calendar.month_at(now)
  spec written = db.saved_credits(shown)
  claim if succeeds { result.period.month == shown }
  claim if succeeds {
    are_true_flows(result.flows, scoring.without_repeats(written))
  }

  claim if succeeds {
    result.within_count
      == scoring.without_repeats(written).count(it => it.author_team == it.recipient_team)
  }

  claim if succeeds {
    result.flows.sum(flow => flow.count) + result.within_count + result.repeat_count == written.size
  }

  viewer = db.viewer(user)
  period = months.period(db, now, month, it => db.has_credits_before(viewer, it))
  credits = db.credits_in(viewer, period.month)
  firsts = scoring.without_repeats(credits)
  var flows = flows_of(db, viewer, firsts)
  flows.sort_by(flow => (-flow.count, text_order.sort_key("{flow.helper.name} {flow.helped.name}")))
  MonthFlows {
    period,
    teams: teams_to_show(db, viewer, flows),
    flows,
    within_count: firsts.count(credit => credit.author_team == credit.recipient_team),
    repeat_count: credits.size - firsts.size,
  }
}

fn teams_to_show(db: State, viewer: Viewer, flows: [Flow]) -> List<TeamTag> {
  var ids = Set.of(db.open_teams(viewer).map(((id, _)) => id))
  for flow in flows {
    ids.add(flow.helper.id)
    ids.add(flow.helped.id)
  }

  // Sorting the ids first keeps a closed team before a newer one that has its name.
  var tags = ids.keys().sorted().map(id => teams.tag_of(db, viewer, id))
  text_order.sort_by(edit tags, tag => tag.name)
  tags
}

fn flows_of(db: State, viewer: Viewer, firsts: [Credit]) -> List<Flow> {
  claim if succeeds { are_true_flows(result, firsts) }
  claim if succeeds {
    result.sum(flow => flow.count) + firsts.count(it => it.author_team == it.recipient_team)
      == firsts.size
  }

  counts_by_teams(firsts).map((pair, count) => Flow {
    helper: teams.tag_of(db, viewer, pair.0),
    helped: teams.tag_of(db, viewer, pair.1),
    count,
  })
}

// A key is the team that helped, and then the one that it helped.
fn counts_by_teams(firsts: [Credit]) -> Map<(Text, Text), Int> {
  claim every pair, count in result {
    pair.0 != pair.1
      and count > 0
      and count == firsts.count(it => pair.0 == it.recipient_team and pair.1 == it.author_team)
  }

  claim every it in firsts {
    it.author_team == it.recipient_team or result.has((it.recipient_team, it.author_team))
  }

  claim result.values().sum() + firsts.count(it => it.author_team == it.recipient_team)
    == firsts.size

  var counts = Map<(Text, Text), Int>()
  for credit in firsts {
    if credit.author_team == credit.recipient_team { continue }
    counts.get_or_insert((credit.recipient_team, credit.author_team), 0) += 1
  }

  counts
}
