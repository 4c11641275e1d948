// What everyone in the office may know about each other.
import calls
import text_search
import time { YearMonth }
import unicode
import extra/text_order
import server/backend { User }
import ./account
import ./lookalikes { as_shown }
import ./parties { Party, party }
import ./scoring
import ./state { State, Viewer }
import ./teams { TeamTag }

pub data Choice { id: Text, label: Text }

// The people whom the user can thank, or none if the user isn't on a team. A form knows a choice by
// its label, so namesakes on one team are numbered.
export query thankable(user: User, db: State) -> List<Choice>? {
  viewer = db.viewer(user)
  if db.team_id_of(viewer, viewer.id) is none { return none }

  var choices = List<Choice>(), seen = Map<Text, Int>()
  for (id, seat) in db.all_seats(viewer) {
    person = party(db, viewer, id, seat.team_id)
    edit number = seen.get_or_insert(namesake_key(person), 0)
    number += 1

    // The viewer takes up a number too, so that a namesake has the same one in everyone's form.
    if id != viewer.id {
      choices.push(Choice { id, label: label_for(person, number) })
    }
  }

  text_order.sort_by(edit choices, choice => choice.label)
  choices
}

// This only tidies the spaces. Invisible characters stay, since some join letters or emoji.
fn label_for(person: Party, number: Int) -> Text {
  var label = unicode.words("{person.name} ({person.team.name})").join(" ")
  if number > 1 { label.add(" #{number}") }
  label
}

// People whose labels a reader or the form's search can't tell apart have the same key. So unlike a
// label, it has no invisible characters, capitals or accents.
fn namesake_key(person: Party) -> Text {
  text_search.fold("{as_shown(person.name)} ({as_shown(person.team.name)})")
}

pub data MonthResult { month: YearMonth, place: Int, team_count: Int, people_count: Int }

// `results` has the latest months in which they were thanked, newest first.
pub data Profile { name: Text, team: TeamTag?, may_thank: Bool, results: List<MonthResult> }

const max_results = 6

spec fn is_as_ranked(db: State, person_id: Str, shown: MonthResult) -> Bool {
  any it in scoring.placings(db.saved_credits(shown.month)) {
    it.reach.person_id == person_id
      and it.place == shown.place
      and it.reach.teams.size == shown.team_count
      and it.reach.people.size == shown.people_count
  }
}

export query profile(user: User, db: State, id: Text) -> Profile {
  claim if succeeds {
    every it in result.results { is_as_ranked(db, id, it) }
  }

  viewer = db.viewer(user)
  team = teams.team_of(db, viewer, id)
  var thanked_in = db.months_thanked(viewer, id)

  // Only managers know who is waiting to be let in. A note that was restored after its month ended
  // is in no ranking, but the wall links to this page from it.
  if team is none and thanked_in.is_empty() and db.last_thanked(viewer, id) is none {
    fail calls.not_found("They aren't on a team.")
  }

  thanked_in.truncate(max_results)
  Profile {
    name: account.name_of(db, id),
    team,
    may_thank: db.may_thank(viewer, id),
    results: thanked_in.map(month => result_in(db, viewer, month, id)),
  }
}

fn result_in(db: State, viewer: Viewer, month: YearMonth, person_id: Str) -> MonthResult {
  claim result.month == month and is_as_ranked(db, person_id, result)

  placings = scoring.placings(db.credits_in(viewer, month))
  own = placings.first_where(it => it.reach.person_id == person_id)
    else panic("everyone who was thanked has a place")
  MonthResult {
    month,
    place: own.place,
    team_count: own.reach.teams.size,
    people_count: own.reach.people.size,
  }
}
