// What everyone in the office may know about each other.
import text_search
import extra/text_order
import server/backend { User }
import ./state { State }
import ./wall

pub data Choice { id: Text, label: Text }

// The people whom the user can thank, or none if the user isn't on a team. A form knows a choice by
// its label, so namesakes on one team are numbered.
export query thankable(user: User, db: State) -> List<Choice>? {
  viewer = db.viewer(user)
  if db.team_id_of(viewer, viewer.id) is none { return none }

  var choices = List<Choice>(), seen = Map<Text, Int>()
  for (id, seat) in db.all_seats(viewer) {
    person = wall.party(db, viewer, id, seat.team_id)
    var label = "{person.name} ({person.team.name})"
    edit count = seen.get_or_insert(text_search.fold(label), 0)
    count += 1
    if count > 1 { label.add(" #{count}") }
    if id != viewer.id { choices.push(Choice { id, label }) }
  }

  text_order.sort_by(edit choices, choice => choice.label)
  choices
}
