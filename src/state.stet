// What the server saves. Each file in state/ has one subject's rules, changes and queries, and
// access.stet has whatever depends on who is asking.
part access
part specs
part state/blanks
part state/hidings
part state/left_out
part state/months
part state/names
part state/notes
part state/reports
part state/teams

import calls
import time { YearMonth }
import server/backend { Staff, User }
import server/members
import server/saved_state
import server/store
import ./blanks
import ./calendar { Calendar }
import ./lookalikes
import ./roles { Role }
import ./rows {
  Color, Credit, Hiding, HidingIndexes, Note, NoteIndexes, NoteText, Reason, Report, ReportIndexes,
  Seat, SeatIndexes, Team, TeamName, UserName,
}

pub type State {
  pub calendar: Calendar = Calendar {},

  // By user id. Show these to others, and not email addresses.
  pub names: store.Table<Text, UserName> = store.Table(),
  teams: store.Table<Text, Team> = store.Table(),

  // By user id. Someone who is waiting for a team, or has left, has no seat.
  seats: store.Table<Text, Seat, store.InMemory, SeatIndexes> = store.Table(),

  // By user id, the `since` of each seat that has been given up, in case its holder returns.
  away: store.Table<Text, Moment> = store.Table(),

  // By id, which puts them in the order that they were written.
  notes: store.Table<Text, Note, store.InMemory, NoteIndexes> = store.Table(),

  // The open ones, by id, which puts them in the order that they were made.
  reports: store.Table<Text, Report, store.InMemory, ReportIndexes> = store.Table(),

  // By note id. A hidden note stays in `notes`, which only its author can change.
  hidings: store.Table<Text, Hiding, store.InMemory, HidingIndexes> = store.Table(),

  // The ids of the notes that their month's figures treat as deleted. state/left_out.stet says
  // which.
  left_out: store.Table<Text, ()> = store.Table(),
}

pub State is store.Tables

pub const database = saved_state.Database<State>.new()

// Users sign in with an email address that they've shown is theirs. Their session is in a cookie.
pub const store_options: saved_state.Options = saved_state.Options {
  members: members.Options {
    token_transport: :cookie,
    names: :confirmed_emails,
    // So that an admin who leaves can be removed by another. Any admin can then demote or disable
    // the rest.
    top_role: Role.admin.rank(),
  },
}

pub State is saved_state.Stored {
  keeps_members = true
  keeps_jobs = true
  staff_role = Role.manager.rank()  // The lowest rank for an export that takes `Staff`.

  // This runs after every change, and nothing is saved if a rule is broken. Each rule is a
  // `keeps_rule`, which tests it then, and a `proved require`, which has `stet prove` show that no
  // mutation can break it. That line never runs, so the test can't be written inside it.
  fn rules(before: State, after: State, edit tx: saved_state.Tx) {
    // A new table won't compile until it's listed here, as a reminder to give it rules.
    State {
      calendar: _,
      names: _,
      teams: _,
      seats: _,
      away: _,
      notes: _,
      reports: _,
      hidings: _,
      left_out: _,
    } = after

    keep_name_rules(before, after, edit tx)
    keep_team_rules(before, after, edit tx)
    keep_note_rules(before, after, edit tx)
    keep_report_rules(before, after, edit tx)
    keep_hiding_rules(before, after, edit tx)
    keep_month_rules(before, after, edit tx)
    keep_left_out_rules(before, after, edit tx)

    // One rule has to be written here. Stet only passes the others' `proved require` lines on to
    // the mutations if this function has such a line too. The same goes for `invariants`.
    kept_visible =
      tx.keeps_rule("no note, name or reason is made blank", is_nothing_made_blank(before, after))
    proved require kept_visible
  }

  // These are true of all the rows, so a release also tests them on the ones that it starts with.
  fn invariants(before: State, after: State, edit checks: saved_state.Checks) {
    kept_on_open_teams =
      checks.keeps_rule("nobody is on a closed team", are_seats_on_open_teams(before, after))
    proved require kept_on_open_teams
  }
}
