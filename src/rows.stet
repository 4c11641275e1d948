// The rows that the server saves. A form shows the message that follows each `where`.
import unicode
import server/store

pub type UserName = Text
  where not unicode.trim(it).is_empty() and it.char_count() <= 100,
    "Enter a name of up to 100 characters."

pub type TeamName = Text
  where not unicode.trim(it).is_empty() and it.char_count() <= 30,
    "Enter a name of up to 30 characters."

pub type Color = coral | teal | amber | violet | green | blue | pink | olive | cyan | slate

// A team is closed and never erased, so that old notes can still name it.
pub data Team { name: TeamName, color: Color, is_closed: Bool = false }

// A person's place on a team. `since` is when they were let in, and stays if they change teams.
pub data Seat { team_id: Text, since: Moment }

pub data SeatIndexes { team: store.Index<Text> }

pub SeatIndexes is store.Indexes<Text, Seat> {
  fn add_keys(edit self, _person_id: Text, seat: Seat) { @team.add(seat.team_id) }
}
