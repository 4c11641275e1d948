// The small office that most scenes take place in.
import time { YearMonth }
import server/scenarios { TestClient, move_clock }
import ../notes
import ../people
import ../roles { Role }
import ../rows { Color, NoteText }
import ../teams { TeamDetails }
import ../wall { Card, Filter }
import ./accounts { invited, signed_in }

// A scene starts on the first of this month.
pub const march = YearMonth { year: 2027, month: 3 }

// The admin, and the ids of three teams.
pub data Office { admin: TestClient, design: Text, sales: Text, support: Text }
pub data Worker { id: Text, name: Text, client: TestClient }

pub fn Office.new() -> Office {
  admin = signed_in("admin")
  Office {
    design: add_team(admin, "Design", :pink),
    sales: add_team(admin, "Sales", :amber),
    support: add_team(admin, "Support", :teal),
    admin,
  }
}

pub fn add_team(manager: TestClient, name: Str, color: Color = :blue) -> Text {
  manager.send(Server.teams.add(TeamDetails { name, color }))
}

pub fn hire(name: Str, team_id: Text?, role: Role = :colleague) -> Worker {
  (client, id) = invited(name, role, team_id)
  Worker { id, name, client }
}

// Ann is in Sales, Bo in Design and Cy in Support. Mo is a manager on no team.
pub data Cast { office: Office, ann: Worker, bo: Worker, cy: Worker, mo: Worker }

pub fn Cast.new() -> Cast {
  office = Office()
  Cast {
    mo: hire("Mo", none, :manager),
    ann: hire("Ann", office.sales),
    bo: hire("Bo", office.design),
    cy: hire("Cy", office.support),
    office,
  }
}

// Everyone who hasn't been disabled signs in again, since their sessions may have ended.
pub fn pass_days(edit cast: Cast, days: Int) {
  move_clock(24h * days)
  cast.office.admin = signed_in("admin")
  for person in cast.office.admin.send(Server.people.list()) {
    if person.is_disabled { continue }
    if person.id == cast.ann.id { cast.ann.sign_in_again() }
    if person.id == cast.bo.id { cast.bo.sign_in_again() }
    if person.id == cast.cy.id { cast.cy.sign_in_again() }
    if person.id == cast.mo.id { cast.mo.sign_in_again() }
  }
}

pub fn Worker.sign_in_again(edit self) { @client = signed_in(@name) }

pub fn Worker.thank(self, other: Worker, text: NoteText = "Thanks for your help.") {
  _ = @client.send(Server.notes.write(other.id, text))
}

// The wall's first page. `all_cards` reads the rest too.
pub fn Worker.wall(self) -> List<Card> { @client.send(Server.wall.page(Filter {})).cards }
