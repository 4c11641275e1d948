// States that are built by hand. They can't be in helpers/, since State's tables are private.
import time { YearMonth }

// ## A sample office
// The tests in state/ break each rule on purpose here. The mutations never do, so nothing else
// would notice if a rule were weakened or removed.

const sales = Team { name: "Sales", color: :teal }
const closed_team = Team { name: "Closed", color: :slate, is_closed: true }

fn seat_on(team_id: Str) -> Seat { Seat { team_id, since: Moment.epoch() } }

// These tests take place at the start of 1970.
const ann_to_bo = Note {
  credit: Credit {
    author_id: "ann",
    author_team: "sales",
    recipient_id: "bo",
    recipient_team: "design",
  },
  written_at: Moment.epoch(),
  month: YearMonth { year: 1970, month: 1 },
  text: "Thanks",
}

const last_month = YearMonth { year: 1969, month: 12 }

const by_boss = Hiding { id: "1", manager_id: "boss", hidden_at: Moment.epoch(), reason: "Unkind" }

const bo_reports = Report {
  note_id: "recent",
  credit: ann_to_bo.credit,
  text: ann_to_bo.text,
  reporter_id: "bo",
  reported_at: Moment.epoch(),
  reason: "Unkind",
}

fn note_by(author_id: Str) -> Note {
  Note { ..ann_to_bo, credit: Credit { ..ann_to_bo.credit, author_id } }
}

fn sample_state() -> State {
  var sample = State {}
  sample.names.insert("bo", "Bo")
  sample.teams.insert("sales", sales)
  sample.teams.insert("design", Team { name: "Design", color: :pink })
  sample.teams.insert("empty", Team { name: "Empty", color: :blue })
  sample.teams.insert("closed", closed_team)
  sample.seats.insert("ann", seat_on("sales"))
  sample.seats.insert("bo", seat_on("design"))
  sample.away.insert("cy", Moment.epoch() - 24h)
  sample.notes.insert("recent", ann_to_bo)
  sample.notes.insert("old", Note { ..ann_to_bo, month: last_month })
  sample.notes.insert("boss's", Note { ..note_by("boss"), month: last_month })
  for author in ["cy", "boss"] {
    sample.notes.insert("{author}'s hidden", Note { ..note_by(author), month: last_month })
    sample.hidings.insert("{author}'s hidden", by_boss)
  }

  sample.notes.insert("reported", note_by("cy"))
  on_cys = Report { ..bo_reports, note_id: "reported", credit: note_by("cy").credit }
  sample.reports.insert("on cy's", on_cys)
  on_deleted = Report { ..bo_reports, note_id: "deleted", credit: note_by("boss").credit }
  sample.reports.insert("on boss's", on_deleted)

  sample.notes.insert("hidden lately", note_by("cy"))
  sample.hidings.insert("hidden lately", by_boss)
  sample.left_out.insert("hidden lately", ())
  sample.left_out.insert("cy's hidden", ())

  sample
}

// Returns whether the rules let `user_id` make this edit to the sample. Only "boss" is a manager.
fn is_allowed(user_id: Str, make_edit: fn(edit State)) -> Bool {
  role: Role = if user_id == "boss" { :manager } else { :colleague }
  before = sample_state()
  var after = copy before, tx = saved_state.fake_tx(user_id, Moment.epoch(), role.rank())
  make_edit(edit after)
  saved_state.run_rules(before, after, edit tx)
  tx.broken_rule is none
}

// ## Very large offices

// Each person has thanked the next `notes_each` people, and neighbors are on different teams.
pub fn large_office(people: Int, notes_each: Int) -> State {
  var db = State {}
  for author in 0..people {
    (author_id, author_team) = ("{author}", "{author % 50}")
    db.names.insert(author_id, "Someone")
    db.teams.put(author_team, sales)
    db.seats.insert(author_id, seat_on(author_team))
    for next in author + 1..=author + notes_each {
      (recipient_id, recipient_team) = ("{next % people}", "{next % people % 50}")
      credit = Credit { author_id, author_team, recipient_id, recipient_team }
      db.notes.insert(db.notes.size().zero_pad(9), Note { ..ann_to_bo, credit })
    }
  }

  db
}

// Everyone else has thanked person 0, and nobody else.
pub fn thanked_by_all(people: Int) -> State {
  var db = large_office(people, 0)
  for author in 1..people {
    credit = Credit {
      author_id: "{author}",
      author_team: "{author % 50}",
      recipient_id: "0",
      recipient_team: "0",
    }

    db.notes.insert(author.zero_pad(9), Note { ..ann_to_bo, credit })
  }

  db
}

// Every note was hidden when its month ended, and has since been restored.
pub fn all_left_out(people: Int, notes_each: Int) -> State {
  var db = large_office(people, notes_each)
  for id in db.notes.all().keys() { db.left_out.insert(id, ()) }
  db
}
