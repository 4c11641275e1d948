// The notes behind one person's place in a month's ranking. scoring.stet picks them out.
import time { YearMonth }
import server/backend { Now, User }
import ./account
import ./months
import ./rows { Credit, NoteText }
import ./scoring
import ./state { State, Viewer }
import ./wall { Party }

// `written_on` is the office's date, as the month is. `text` is none if the note is hidden, unless
// the reader wrote it or is a manager.
pub data Entry {
  key id: Text,
  author: Party,
  written_on: time.Date,
  text: NoteText?,
  is_hidden: Bool,
  is_new_team: Bool,
}

// `name` is none for someone who has no place and no team. `next` is what to pass as `after` for
// the following page, if there is one.
pub data PlacePage { name: Text?, entries: List<Entry>, next: Text? }

// Gives the oldest notes first.
export query page(
  user: User,
  db: State,
  now: Now,
  person_id: Text,
  month: YearMonth,
  after: Text = "",
) -> PlacePage {
  viewer = db.viewer(user)
  _ = months.period(db, viewer, now, month)  // A month that hasn't begun has no ranking.
  (ids, credits) = (db.note_ids_in(viewer, month), db.credits_in(viewer, month))
  whole = scoring.contributions(credits, person_id)
  rest = whole.filter(it => ids[it.at] > after)
  entries = rest[..min(rest.size, wall.page_size)].map(
    it => entry_for(db, viewer, ids[it.at], credits[it.at], it.is_new_team)
  )

  // Only managers know who is waiting to be let in.
  is_known = not whole.is_empty() or db.team_id_of(viewer, person_id) is not none
  PlacePage {
    name: if is_known { account.name_of(db, person_id) } else { none },
    next: if rest.size > entries.size { entries.last()?.id } else { none },
    entries,
  }
}

fn entry_for(db: State, viewer: Viewer, id: Str, credit: Credit, is_new_team: Bool) -> Entry {
  excerpt = db.excerpt(viewer, id)
  Entry {
    id,
    author: wall.party(db, viewer, credit.author_id, credit.author_team),
    written_on: db.calendar.date_at(excerpt.written_at),
    text: excerpt.text,
    is_hidden: excerpt.is_hidden,
    is_new_team,
  }
}
