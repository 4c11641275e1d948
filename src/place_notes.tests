// These scenes call the server directly, as anyone could.
import calls { Edit }
import server/scenarios { anonymous, move_clock }
import ./helpers/accounts { id_of, joined }
import ./helpers/office { Cast, Worker, hire, march, pass_days }
import ./helpers/requests { deleting, hidden_notes, hiding_of, restoring, rewording }
import ./main { play }
import ./people
import ./ranking
import ./teams
import ./time_zone

with scenarios

const april = YearMonth { year: 2027, month: 4 }

fn line_for(entry: Entry) -> Text {
  Entry { author, written_on, text, is_hidden, is_new_team, .. } = entry
  var line = "{author.name}, {author.team.name}, {written_on}: {text else "(no words)"}"
  if is_hidden { line.add(" (hidden)") }
  if is_new_team { line.add(" (new team)") }
  line
}

fn Worker.list_for(self, person: Worker, month: YearMonth = march) -> List<Text> {
  @client.send(Server.place_notes.page(person.id, month)).entries.map(line_for)
}

// The other teams and the people in someone's row of March's ranking.
fn Worker.row_for(self, person: Worker) -> (Int, Int)? {
  rows = @client.send(Server.ranking.for_month(march)).rows
  row = try rows.first_where(it => it.person.id == person.id)
  (row.other_teams.size, row.people_count)
}

test "the list has the notes that count, oldest first, and follows a rewording and a deletion" {
  play(() => {
    Cast { office, ann, bo, cy, mo } = Cast()
    (al, di) = (hire("Al", office.sales), hire("Di", office.design))
    for at, author in [copy di, copy ann, copy al, copy ann, copy cy] {
      author.thank(bo, "Note {at + 1}")
      move_clock(24h)
    }

    expect bo.row_for(bo) == (2, 4)
    expect bo.client.send(Server.place_notes.page(bo.id, march)).name == "Bo"
    var expected: List<Text> = [
      "Di, Design, 2027-03-01: Note 1",
      "Ann, Sales, 2027-03-02: Note 2 (new team)",
      "Al, Sales, 2027-03-03: Note 3",
      "Cy, Support, 2027-03-05: Note 5 (new team)",
    ]
    for reader in [copy bo, copy cy, copy mo] { expect reader.list_for(bo) == expected }

    _ = ann.client.send(rewording(ann.wall()[3], "Thanks for the slides"))
    expected[1] = "Ann, Sales, 2027-03-02: Thanks for the slides (new team)"
    expect cy.list_for(bo) == expected

    ann.client.send(deleting(ann.wall()[3]))
    expect cy.list_for(bo) == [
      "Di, Design, 2027-03-01: Note 1",
      "Al, Sales, 2027-03-03: Note 3 (new team)",
      "Ann, Sales, 2027-03-04: Note 4",
      "Cy, Support, 2027-03-05: Note 5 (new team)",
    ]
  })
}

test "a team is new by where both people were when the note was written" {
  play(() => {
    Cast { office, ann, bo, cy, mo } = Cast()
    hire("Di", office.design).thank(bo, "From Di")
    mo.client.send(Server.teams.move(bo.id, office.design, office.sales))
    ann.thank(bo, "From Ann")
    mo.client.send(Server.teams.move(cy.id, office.support, office.design))
    cy.thank(bo, "First")
    mo.client.send(Server.teams.move(cy.id, office.design, office.support))
    cy.thank(bo, "Second")
    expect bo.row_for(bo) == (1, 3)
    expect bo.list_for(bo) == [
      "Di, Design, 2027-03-01: From Di",
      "Ann, Sales, 2027-03-01: From Ann",
      "Cy, Design, 2027-03-01: First (new team)",
    ]
  })
}

test "each month has its own list, which stays when its people leave" {
  play(() => {
    var cast = Cast()
    pass_days(edit cast, 30)
    cast.ann.thank(cast.bo, "First")
    pass_days(edit cast, 1)
    cast.ann.thank(cast.bo, "Second")
    pass_days(edit cast, 1)
    Cast { office, ann, bo, cy, mo } = cast
    cy.thank(bo, "Third")
    mo.client.send(Server.people.set_disabled(ann.id, true))
    mo.client.send(Server.teams.move(bo.id, office.design, none))
    expect cy.list_for(bo) == ["Ann, Sales, 2027-03-31: First (new team)"]
    expect cy.list_for(bo, april)
      == ["Ann, Sales, 2027-04-01: Second (new team)", "Cy, Support, 2027-04-02: Third (new team)"]
    expect cy.client.send(Server.place_notes.page(bo.id, march)).name == "Bo"
  })
}

test "someone with no place has an empty list, and an outsider gets none" {
  play(() => {
    (Cast { ann, bo, cy, mo, .. }, waiting) = (Cast(), joined("wes"))
    ann.thank(bo)
    expect ann.client.send(Server.place_notes.page(cy.id, march))
      == PlacePage { name: "Cy", entries: [], next: none }
    for id in [id_of(mo.client, "wes"), "nobody", ""] {
      expect ann.client.send(Server.place_notes.page(id, march))
        == PlacePage { name: none, entries: [], next: none }
    }

    expect ann.list_for(bo, YearMonth { year: 2027, month: 2 }) == []
    expect ann.list_for(bo, april) fails e and e.message == "That month hasn't begun."
    asking = Server.place_notes.page(bo.id, march)
    expect anonymous().send(asking) fails e and e.kind is :signed_out
    expect waiting.send(asking) fails e and e.code == "no_team"
  })
}

test "a note that's hidden before its month ends has no entry, even if it's restored afterward" {
  play(() => {
    var cast = Cast()
    for text in ["First", "Second"] { cast.ann.thank(cast.bo, text) }
    cast.mo.client.send(hiding_of(cast.mo.wall()[1]))
    expected: List<Text> = ["Ann, Sales, 2027-03-01: Second (new team)"]
    for reader in [copy cast.ann, copy cast.cy, copy cast.mo] {
      expect reader.list_for(cast.bo) == expected
    }

    pass_days(edit cast, 31)
    cast.mo.client.send(restoring(hidden_notes(cast.mo.client)[0]))
    expect cast.cy.list_for(cast.bo) == expected
  })
}

test "a note that's hidden after its month keeps its entry, with words for its author and managers" {
  play(() => {
    var cast = Cast()
    for text in ["First", "Second"] { cast.ann.thank(cast.bo, text) }
    pass_days(edit cast, 31)
    Cast { ann, bo, cy, mo, .. } = cast
    mo.client.send(hiding_of(mo.wall()[1]))
    expect cy.row_for(bo) == (1, 1)
    for reader in [copy bo, copy cy] {
      expect reader.list_for(bo) == ["Ann, Sales, 2027-03-01: (no words) (hidden) (new team)"]
    }

    for reader in [copy ann, copy mo] {
      expect reader.list_for(bo) == ["Ann, Sales, 2027-03-01: First (hidden) (new team)"]
    }

    mo.client.send(restoring(hidden_notes(mo.client)[0]))
    expect cy.list_for(bo) == ["Ann, Sales, 2027-03-01: First (new team)"]
  })
}

test "an entry has the office's date, and keeps its turn if the clock was set back" {
  play(() => {
    var cast = Cast()
    _ = cast.mo.client.send(Server.time_zone.change(Edit.of("UTC", "Pacific/Honolulu")))
    pass_days(edit cast, 31)  // It's now April 1 in UTC, and still March in Honolulu.
    cast.ann.thank(cast.bo, "First")
    pass_days(edit cast, -2)
    cast.cy.thank(cast.bo, "Second")
    expect cast.bo.list_for(cast.bo)
      == ["Ann, Sales, 2027-03-31: First (new team)", "Cy, Support, 2027-03-29: Second (new team)"]
  })
}

test "a page holds 24, and the next goes on from it even if its last note has been deleted" {
  set_time_limit(2m)
  play(() => {
    Cast { office, bo, .. } = Cast()
    authors = List.filled_by(25, at => hire("P{at}", office.sales))
    for author in authors { author.thank(bo) }
    first = bo.client.send(Server.place_notes.page(bo.id, march))
    expect first.entries.map(it => it.author.id) == authors[..24].map(it => it.id)

    authors[23].client.send(deleting(bo.wall()[1]))
    after = first.next else panic("there's one more")
    second = bo.client.send(Server.place_notes.page(bo.id, march, after))
    expect second.entries.map(line_for) == ["P24, Sales, 2027-03-01: Thanks for your help."]
    expect second.next is none

    full = bo.client.send(Server.place_notes.page(bo.id, march))
    expect full.entries.size == 24 and full.next is none
  })
}
