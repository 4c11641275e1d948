// Who has gone longest without thanks, which only a manager sees.
import fields
import server/backend { Now, Staff }
import ./parties { Party, party }
import ./rows { Seat }
import ./state { State, Viewer, as_manager }

// `since` is when their time without thanks began, and `days` is how many whole days it has lasted.
pub data DrySpell {
  person: Party,
  last_thanked: Moment?,
  since: Moment,
  days: Int,
  may_thank: Bool,
}

pub DrySpell is fields.Fields

spec fn is_true_spell(spell: DrySpell, db: State, now: Moment) -> Bool {
  seat = db.saved_seat(spell.person.id) else return false
  spell.person.team.id == seat.team_id
    and db.is_last_thanks(spell.person.id, spell.last_thanked)
    and spell.since == (spell.last_thanked else seat.since)
    and spell.days == max(0, (now - spell.since).ms()) / 86_400_000
}

// Lists everyone who is on a team, with the longest spell first.
export query list(manager: Staff, db: State, now: Now) -> List<DrySpell> {
  claim if succeeds {
    is_permutation(result.map(spell => spell.person.id), db.seated_ids())
  }

  claim if succeeds {
    every spell in result { is_true_spell(spell, db, now) }
  }

  claim if succeeds {
    every at in 1..result.size { result[at - 1].since <= result[at].since }
  }

  viewer = as_manager(manager)
  var spells = db.all_seats(viewer).map(((id, seat)) => spell_of(db, viewer, now, id, seat))
  prove spells.map(spell => spell.person.id) == db.seated_ids()
  spells.sort_by(spell => spell.since)
  spells
}

fn spell_of(db: State, viewer: Viewer, now: Moment, id: Str, seat: Seat) -> DrySpell {
  claim if succeeds and db.saved_seat(id) == seat {
    result.person.id == id and is_true_spell(result, db, now)
  }

  last_thanked = db.last_thanked(viewer, id)
  since = last_thanked else seat.since
  DrySpell {
    person: party(db, viewer, id, seat.team_id),
    last_thanked,
    since,
    days: max(0, (now - since).ms()) / 24h.ms(),  // The clock may have been set back.
    may_thank: db.may_thank(viewer, id),
  }
}
