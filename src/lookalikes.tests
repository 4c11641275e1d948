import calls { Edit }
import server/scenarios
import ./colleagues
import ./helpers/office { Office, add_team, hire }
import ./main { play }
import ./people
import ./teams { TeamDetails }

table Gap          | text: Str {
  nothing          | ""
  space            | " "
  tab              | "\t"
  line_break       | "\n"
  no_break_space   | "\u{a0}"
  zero_width_space | "\u{200b}"
  direction_mark   | "\u{200e}"
}

test "names that only differ in their spacing or in unseen characters count as the same" (
  gaps: (Gap, Gap, Gap),
) with scenarios {
  lookalike = "{gaps.0.text}Jo {gaps.1.text}Lee{gaps.2.text}"
  play(() => {
    office = Office()
    (ann, _) = (hire("Ann", office.sales), hire("Jo Lee", office.design))
    _ = office.admin.send(
      Server.people.invite(lookalike, "jo@example.com", :colleague, office.design)
    )
    expect ann.client.send(Server.colleagues.thankable())?.count(it => it.label.ends_with(" #2"))
      == 1

    _ = (add_team(office.admin, "Jo Lee"), add_team(office.admin, "JoLee"))
    expect add_team(office.admin, lookalike) fails e and e.kind is :invalid
    renaming = Edit.of(
      TeamDetails { name: "Design", color: :pink },
      TeamDetails { name: lookalike, color: :pink },
    )
    expect office.admin.send(Server.teams.change(office.design, renaming)) fails e
      and e.message == "There's already a team called Jo Lee."
  })
}
