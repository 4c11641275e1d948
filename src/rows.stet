// The rows that the server saves. A form shows the message that follows each `where`, and
// blanks.stet has to repeat it.
import time { YearMonth }
import unicode
import server/store

pub type UserName = Text
  where not unicode.trim(it).is_empty() and it.char_count() <= 100,
    "Enter a name of up to 100 characters."

pub type TeamName = Text
  where not unicode.trim(it).is_empty() and it.char_count() <= 30,
    "Enter a name of up to 30 characters."

pub type Color = coral | teal | amber | violet | green | blue | pink | olive | cyan | slate

// A team is closed and never erased, so that old notes can still name it.
pub data Team { name: TeamName, color: Color, is_closed: Bool = false }

// A person's place on a team. `since` is when they were first put on any team.
pub data Seat { team_id: Text, since: Moment }

pub data SeatIndexes { team: store.Index<Text> }

pub SeatIndexes is store.Indexes<Text, Seat> {
  fn add_keys(edit self, _person_id: Text, seat: Seat) { @team.add(seat.team_id) }
}

pub type NoteText = Text
  where not unicode.trim(it).is_empty() and it.char_count() <= 500,
    "Say what they did for you, in up to 500 characters."

// Who thanked whom, and the teams that they were on at the time.
pub data Credit { author_id: Text, author_team: Text, recipient_id: Text, recipient_team: Text }

// The month is saved, and not worked out later, so that a change of time zone can't move a note.
pub data Note {
  credit: Credit,
  written_at: Moment,
  month: YearMonth,
  text: NoteText,
  is_edited: Bool = false,
}

pub data NoteIndexes {
  month: store.Index<time.Date>,
  recipient: store.Index<Text>,
  author: store.Index<Text>,
}

pub NoteIndexes is store.Indexes<Text, Note> {
  fn add_keys(edit self, _id: Text, note: Note) {
    @month.add(note.month.first_day())
    @recipient.add(note.credit.recipient_id)
    @author.add(note.credit.author_id)
  }
}

pub type Reason = Text
  where not unicode.trim(it).is_empty() and it.char_count() <= 200,
    "Give a reason, in up to 200 characters."

// `credit` and `text` are the note's when it was reported, since it may be reworded or deleted.
pub data Report {
  note_id: Text,
  credit: Credit,
  text: NoteText,
  reporter_id: Text,
  reported_at: Moment,
  reason: Reason,
}

pub data ReportIndexes {
  note: store.Index<Text>,
  author: store.Index<Text>,
  reporter: store.Index<Text>,
  note_and_reporter: store.Index<(Text, Text)>,
}

pub ReportIndexes is store.Indexes<Text, Report> {
  fn add_keys(edit self, _id: Text, report: Report) {
    @note.add(report.note_id)
    @author.add(report.credit.author_id)
    @reporter.add(report.reporter_id)
    @note_and_reporter.add((report.note_id, report.reporter_id))
  }
}

// Why a note is off the wall. Each hiding gets a new `id`, which puts them in order even if the
// clock is set back.
pub data Hiding { id: Text, manager_id: Text, hidden_at: Moment, reason: Reason }

pub data HidingIndexes { order: store.Index<Text> }

pub HidingIndexes is store.Indexes<Text, Hiding> {
  fn add_keys(edit self, _note_id: Text, hiding: Hiding) { @order.add(hiding.id) }
}
