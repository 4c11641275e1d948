// A glance at the current month, for the side of the wall.
import locale
import ../../src/ranking { Ranking }
import ./ranking_screen { leaders }
import ./tags { PlaceMark }

pub view MonthSummary(current: Ranking, my_id: Str) {
  live mine = current.rows.first_where(row => row.person.id == my_id)

  <div class="card stack summary wide-only">
    <h2>"{locale.month_name(current.period.month.month)} so far"</h2>
    <p class="muted">
      if @mine is some(row) {
        "You've been thanked by {row.people_count.with_noun("person", "people")}, "
        "and reached {row.other_teams.size.with_noun("other team", "other teams")}."
      } else {
        "Each month starts afresh. Thanks from other teams count the most."
      }
    </p>
    for row in leaders(current.rows) key row.person.id {
      <div class="named">
        <PlaceMark place={row.place}/>
        <b>{row.person.name}</b>
        <small class="muted end">
          "{row.other_teams.size.with_noun("team", "teams")}, "
          {row.people_count.with_noun("person", "people")}
        </small>
      </div>
    }
    <a href="/ranking">"See the whole ranking"</a>
  </div>
}
