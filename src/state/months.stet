// The rules for the office's calendar, and the notes from which a month's figures are worked out.
part of state

// ## Rules

fn keep_month_rules(before: State, after: State, edit tx: saved_state.Tx) {
  kept_by_manager = tx.keeps_rule(
    "only a manager sets the time zone",
    is_by_manager(tx) or after.calendar == before.calendar,
  )
  proved require kept_by_manager

  kept_month = tx.keeps_rule(
    "a new calendar starts from the current month",
    is_current_month_kept(before, after, tx.now),
  )
  proved require kept_month
}

// An earlier month would be reopened, and a later one would cut this month short.
fn is_current_month_kept(before: State, after: State, now: Moment) -> Bool {
  after.calendar == before.calendar
    or (after.calendar.moved_at == now and after.calendar.earliest == before.calendar.month_at(now))
}

// ## Queries

// The months whose rankings have this person, latest first.
pub fn State.months_thanked(self, viewer: Viewer, person_id: Str) -> List<YearMonth> {
  var months = Set<YearMonth>()
  for row in @notes_to(viewer, person_id) {
    if not @left_out.has(row.key()) { months.add(row.value().month) }
  }

  months.keys().sorted().reversed()
}

// Whether an earlier month has a note, even one that it leaves out.
pub fn State.has_notes_before(self, _viewer: Viewer, month: YearMonth) -> Bool {
  @notes.all_by(it => it.month).before(month.first_day()).any(_ => true)
}

// Whether an earlier month has a note that it doesn't leave out.
pub fn State.has_credits_before(self, _viewer: Viewer, month: YearMonth) -> Bool {
  @notes.all_by(it => it.month).before(month.first_day()).any(row => not @left_out.has(row.key()))
}

// Who thanked whom in one month, oldest first, apart from the notes that it leaves out.
pub fn State.credits_in(self, _viewer: Viewer, month: YearMonth) -> List<Credit> {
  claim identical(result, @saved_credits(month))

  @map_month(month, (_, note) => note.credit)
}

// The ids of those same notes, in the same order.
pub fn State.note_ids_in(self, _viewer: Viewer, month: YearMonth) -> List<Text> {
  claim identical(result, @saved_month(month).map(entry => entry.0))

  @map_month(month, (id, _) => copy id)
}

fn State.map_month<T: Owned>(self, month: YearMonth, part_of: pure fn(Text, Note) -> T) -> List<T> {
  claim identical(result, @saved_month(month).map(entry => part_of(entry.0, entry.1)))

  // Only the proof keeps whole notes, in `found`, since holding their words would slow each call.
  spec indexed = @notes.rows_with(it => it.month, month.first_day())
  spec var found = List<(Text, Note)>()
  var parts = List<T>()
  for row in @notes.all_with_key(it => it.month, month.first_day()) {
    invariant identical(parts, found.map(entry => part_of(entry.0, entry.1)))
    invariant every entry in found {
      @notes.row(entry.0) == entry.1 and entry.1.month == month and not @is_left_out(entry.0)
    }

    invariant every id: Text {
      if indexed.has(id) and not @is_left_out(id) {
        _rest.rows_left().has(id) or any entry in found { entry.0 == id }
      }
    }

    invariant every entry in found {
      every id: Text {
        if _rest.rows_left().has(id) { entry.0 < id }
      }
    }

    invariant every j in 0..found.size {
      every i in 0..j { found[i].0 < found[j].0 }
    }

    if @left_out.has(row.key()) { continue }
    parts.push(part_of(row.key(), row.value()))
    spec found = found + [(row.key(), row.value())]
  }

  // The index has all of the month's notes, and both lists go by id, so they're the same list.
  spec wanted =
    @notes.entries().filter(entry => entry.1.month == month and not @is_left_out(entry.0))
  prove every id: Text {
    if @notes.row(id) is some(note) and note.month == month { indexed.has(id) }
  }

  prove every j in 0..wanted.size {
    every i in 0..j { wanted[i].0 < wanted[j].0 }
  }

  proof same_members_sorted(found, wanted, (a, b) => a.0 < b.0)

  parts
}
