// The notes behind one person's place in a month's ranking. scoring.stet picks them out.
import time { YearMonth }
import server/backend { Now, User }
import ./account
import ./months
import ./pages { page_size }
import ./parties { Party, author_of }
import ./roles { Role }
import ./rows { Credit, NoteText }
import ./scoring { Contribution }
import ./state { State, Viewer }

// `written_on` is the office's date, as the month is. `text` is none if the note is hidden, unless
// the reader wrote it or is a manager.
pub data Entry {
  key id: Text,
  author: Party,
  written_on: time.Date,
  text: NoteText?,
  is_hidden: Bool,
  is_new_team: Bool,
}

// `name` is none for someone who has no place and no team. `next` is what to pass as `after` for
// the following page, if there is one.
pub data PlacePage { name: Text?, entries: List<Entry>, next: Text? }

// The part of a list that comes after the note with id `after`. `ids` has the whole month's.
spec fn past(listed: [Contribution], ids: [Text], after: Str) -> [Contribution] {
  listed.filter(it => after.is_empty() or (ids.get(it.at) is some(id) and id > after))
}

// A list goes by id, so what's past a page's last id is just what's past that page.
proof fn pages_join_up(listed: [Contribution], ids: [Text], after: Str) {
  require ids.strictly_sorted((a, b) => a < b), listed.strictly_sorted((a, b) => a.at < b.at)
  require every it in listed { 0 <= it.at < ids.size }

  spec due = past(listed, ids, after)
  claim if due.size > 24 { past(listed, ids, ids[due[23].at]) == due[24..] }

  if due.size <= 24 { return }
  spec last = ids[due[23].at]
  spec later = past(listed, ids, last)
  prove due.strictly_sorted((a, b) => a.at < b.at)

  // An earlier id is below it, so `last` isn't the "" that asks for the first page.
  prove ids[due[0].at] < last
  prove not last.is_empty()
  same_members_sorted(later, due[24..], (a, b) => a.at < b.at)
}

spec fn Entry.is_true_to(self, db: State, reader_id: Str, is_manager: Bool) -> Bool {
  db.saved_note(@id) is some(note)
    and @author.id == note.credit.author_id
    and @author.team.id == note.credit.author_team
    and @is_hidden == (db.saved_hiding(@id) is not none)
    and if @is_hidden and reader_id != note.credit.author_id and not is_manager {
      @text is none
    } else {
      @text == note.text
    }
}

// Gives the oldest notes first.
export query page(
  user: User,
  db: State,
  now: Now,
  person_id: Text,
  month: YearMonth,
  after: Text = "",
) -> PlacePage {
  // The list is what `contributions` makes of the notes that the ranking is made from.
  spec listed = scoring.contributions(db.saved_credits(month), person_id)
  spec saved_ids = db.saved_month(month).map(entry => entry.0)
  spec due = past(listed, saved_ids, after)
  claim if succeeds {
    result.entries.size == min(due.size, 24) and every at, entry in result.entries {
      entry.id == saved_ids[due[at].at] and entry.is_new_team == due[at].is_new_team
    }
  }

  // The pages join up, so no note is missed or listed twice.
  claim if succeeds { (result.next is none) == (due.size <= 24) }
  claim if succeeds and result.next is some(next) { past(listed, saved_ids, next) == due[24..] }

  // Each entry is its own note's, and hidden words reach only their author and the managers.
  claim if succeeds {
    every entry in result.entries {
      entry.is_true_to(db, user.id, user.role >= Role.manager.rank())
    }
  }

  // It never names someone who is waiting to be let in.
  claim if succeeds and result.name is not none {
    db.saved_seat(person_id) is not none
      or any credit in db.saved_credits(month) { credit.recipient_id == person_id }
  }

  viewer = db.viewer(user)
  months.check_has_begun(db, month, now)
  (ids, credits) = (db.note_ids_in(viewer, month), db.credits_in(viewer, month))
  whole = scoring.contributions(credits, person_id)
  rest = whole.filter(it => after.is_empty() or ids[it.at] > after)
  prove identical(rest, due)

  prove every at in 0..ids.size { db.saved_note(ids[at])?.credit == credits[at] }
  entries = rest[..min(rest.size, page_size)].map(
    it => entry_for(db, viewer, ids[it.at], credits[it.at], it.is_new_team)
  )

  proof pages_join_up(whole, ids, after)

  // Only managers know who is waiting to be let in.
  is_known = not whole.is_empty() or db.team_id_of(viewer, person_id) is not none
  PlacePage {
    name: if is_known { account.name_of(db, person_id) } else { none },
    next: if rest.size > entries.size { entries.last()?.id } else { none },
    entries,
  }
}

fn entry_for(db: State, viewer: Viewer, id: Str, credit: Credit, is_new_team: Bool) -> Entry {
  claim if succeeds { result.id == id and result.is_new_team == is_new_team }
  claim if succeeds and db.saved_note(id)?.credit == credit {
    result.is_true_to(db, viewer.id, viewer.manages())
  }

  excerpt = db.excerpt(viewer, id)
  Entry {
    id,
    author: author_of(db, viewer, credit),
    written_on: db.calendar.date_at(excerpt.written_at),
    text: excerpt.text,
    is_hidden: excerpt.is_hidden,
    is_new_team,
  }
}
