// Whose help reached furthest in a month.
import fields
import time { YearMonth }
import extra/data_table
import ../../src/ranking { Ranked }
import ./layout { Shell }
import ./month_picker { MonthPicker, month_title }
import ./tags { PersonLink, PlaceMark, TeamBadge }

view RankingScreen(edit month: YearMonth? = none) at "/ranking" in Shell {
  live found = await Server.ranking.for_month(@month)

  <title>"Ranking"</title>
  <main class="flow">
    <header>
      <hgroup>
        <h1>"Whose help reached furthest"</h1>
        <p>
          "Ranked by other teams, and then by different people. Each colleague counts once a month."
        </p>
      </hgroup>
      <MonthPicker period={@found.period} on.pick={@month = value}/>
    </header>
    if @found.left_out_count > 0 {
      <p class="alert warning">{left_out_notice(@found.left_out_count)}</p>
    }
    if @found.rows.is_empty() {
      <p class="empty">"There are no notes from {month_title(@found.period.month)}."</p>
    } else {
      <div class="podium">
        for row in leaders(@found.rows) key row.person.id { <Leader row={row}/> }
      </div>
      <RankingTable rows={@found.rows} month={@found.period.month}/>
    }
  </main>
}

fn left_out_notice(count: Int) -> Text {
  if count == 1 {
    return "1 note was hidden when this month ended, and doesn't count."
  }

  "{count.with_commas()} notes were hidden when this month ended, and don't count."
}

// The first three places, as far as they fit in four cards. People who tie are shown together or
// not at all.
pub fn leaders(rows: [Ranked]) -> List<Ranked> {
  rows.filter(row => row.place <= 3 and row.place != rows.get(4)?.place)
}

view Leader(row: Ranked) {
  live teams = row.other_teams.size.with_noun("other team", "other teams")

  <div class="leader {row.person.team.color.name}">
    <PlaceMark place={row.place}/>
    <h2>{row.person.name}</h2>
    <TeamBadge team={row.person.team}/>
    <p><b>{@teams}</b> ", {row.people_count.with_noun("person", "people")}"</p>
  </div>
}

// The table sorts and filters by these fields.
pub data Line {
  place: Int,
  name: Text,
  team: Text,
  team_count: Int,
  people_count: Int,
  position: Int,
}

pub Line is fields.Fields

fn lines_of(rows: [Ranked]) -> List<Line> {
  List.filled_by(rows.size, position => {
    Ranked { place, person, other_teams, people_count } = rows[position]
    Line {
      place,
      name: person.name,
      team: person.team.name,
      team_count: other_teams.size,
      people_count,
      position,
    }
  })
}

view RankingTable(rows: List<Ranked>, month: YearMonth) {
  live columns = [
    data_table.column("place", "Place", width: 88, cell_class: "ranked-place"),
    data_table.column("name", "Name", cell_class: "card-top ranked-name"),
    data_table.column("team", "Team", filter: true),
    data_table.column("team_count", "Other teams"),
    data_table.column("people_count", "People"),
    data_table.column("thanked_by", "Thanked by", cell_class: "wrap", has_data: false),
    data_table.actions_column("Notes", width: 144),
  ]
  live table =
    data_table.table(lines_of(rows), line => "{line.position}", @columns, default_sort: "place")

  <data_table.DataTable table={@table} label="Ranking" class="ranking">
    view cell(line, field) {
      row = rows.get(line.position) else return
      match field {
        "place" => <PlaceMark place={row.place}/>
        "name" => <PersonLink person={row.person}/>
        "team" => <TeamBadge team={row.person.team}/>
        "thanked_by" => <span class="badges">
          for team in row.other_teams { <TeamBadge team={team}/> }
        </span>
        "actions" => <a
          class="button small"
          href="/ranking/{month}/{row.person.id}"
          aria-label="See the notes for {row.person.name}"
        >
          "See the notes"
        </a>
        else => "{@table.cell_text(line, field)}"
      }
    }
  </data_table.DataTable>
}
