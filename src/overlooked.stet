// Who has gone longest without thanks, which only a manager sees.
import fields
import server/backend { Now, Staff }
import ./rows { Seat }
import ./state { State, Viewer, as_manager }
import ./wall { Party }

// `since` is when their time without thanks began, and `days` is how many whole days it has lasted.
pub data DrySpell {
  person: Party,
  last_thanked: Moment?,
  since: Moment,
  days: Int,
  may_thank: Bool,
}

pub DrySpell is fields.Fields

// Lists everyone who is on a team, with the longest spell first.
export query list(manager: Staff, db: State, now: Now) -> List<DrySpell> {
  viewer = as_manager(manager)
  spells = db.all_seats(viewer).map(((id, seat)) => spell_of(db, viewer, now, id, seat))
  spells.sorted_by(spell => spell.since)
}

fn spell_of(db: State, viewer: Viewer, now: Moment, id: Str, seat: Seat) -> DrySpell {
  last_thanked = db.notes_to(viewer, id).reversed().limit(1).values().first()?.written_at
  since = max(seat.since, last_thanked else seat.since)
  DrySpell {
    person: wall.party(db, viewer, id, seat.team_id),
    last_thanked,
    since,
    days: (now - since).ms() / 24h.ms(),
    may_thank: db.may_thank(viewer, id),
  }
}
