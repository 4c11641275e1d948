// What the server saves, and the rules that every change has to follow. access.stet says who may
// see and do what.
part access
part specs
part state/hidings
part state/names
part state/notes
part state/reports
part state/teams

import calls
import time { YearMonth }
import server/backend { Staff, User }
import server/members
import server/saved_state
import server/store
import ./blanks
import ./calendar { Calendar }
import ./lookalikes
import ./roles { Role }
import ./rows {
  Color, Credit, Hiding, HidingIndexes, Note, NoteIndexes, NoteText, Reason, Report, ReportIndexes,
  Seat, SeatIndexes, Team, TeamName, UserName,
}

pub type State {
  pub calendar: Calendar = Calendar {},

  // By user id. Show these to others, and not email addresses.
  pub names: store.Table<Text, UserName> = store.Table(),
  teams: store.Table<Text, Team> = store.Table(),

  // By user id. Someone who is waiting for a team, or has left, has no seat.
  seats: store.Table<Text, Seat, store.InMemory, SeatIndexes> = store.Table(),

  // By user id, the `since` of each seat that has been given up, in case its holder returns.
  away: store.Table<Text, Moment> = store.Table(),

  // By id, which puts them in the order that they were written.
  notes: store.Table<Text, Note, store.InMemory, NoteIndexes> = store.Table(),

  // The open ones, by id, which puts them in the order that they were made.
  reports: store.Table<Text, Report, store.InMemory, ReportIndexes> = store.Table(),

  // By note id. A hidden note stays in `notes`, which only its author can change.
  hidings: store.Table<Text, Hiding, store.InMemory, HidingIndexes> = store.Table(),

  // The ids of the notes that their month's figures treat as deleted. These are the hidden ones
  // until that month is finished, and from then on, those that were hidden when it ended.
  left_out: store.Table<Text, ()> = store.Table(),
}

pub State is store.Tables

pub const database = saved_state.Database<State>.new()

// Users sign in with an email address that they've shown is theirs. Their session is in a cookie.
pub const store_options: saved_state.Options = saved_state.Options {
  members: members.Options {
    token_transport: :cookie,
    names: :confirmed_emails,
    // So that an admin who leaves can be removed by another. Any admin can then demote or disable
    // the rest.
    top_role: Role.admin.rank(),
  },
}

pub State is saved_state.Stored {
  keeps_members = true
  keeps_jobs = true
  staff_role = Role.manager.rank()  // The lowest rank for an export that takes `Staff`.

  // This runs after every change, and nothing is saved if a rule is broken. Each `proved require`
  // has `stet prove` show that no mutation can break that rule.
  fn rules(before: State, after: State, edit tx: saved_state.Tx) {
    State { calendar: _, names, teams, seats: _, away: _, notes, reports, hidings, left_out } =
      after
    keep_name_rules(before, after, edit tx)
    keep_team_rules(before, after, edit tx)
    keep_note_rules(before, after, edit tx)
    keep_report_rules(before, after, edit tx)
    keep_hiding_rules(before, after, edit tx)

    visible = notes.all_new_values(before.notes, note => note.text, text => blanks.is_visible(text))
      and names.all_new_values(before.names, name => name, name => blanks.is_visible(name))
      and teams.all_new_values(before.teams, team => team.name, name => blanks.is_visible(name))
      and reports.all_new_values(before.reports, it => it.reason, text => blanks.is_visible(text))
      and hidings.all_new_values(before.hidings, it => it.reason, text => blanks.is_visible(text))
    kept_visible = tx.keeps_rule("no note, name or reason is made blank", visible)
    proved require kept_visible

    is_manager = is_by_manager(tx)

    follows = hidings.all_changes(before.hidings, (id, _, _) => {
      before.is_final(id, tx.now) or left_out.has(id) == hidings.has(id)
    })
      and left_out.all_changes(before.left_out, (id, _, _) => {
        left_out.has(id) == hidings.has(id) and hidings.has(id) != before.hidings.has(id)
      })

    kept_follows = tx.keeps_rule("an unfinished month leaves out just its hidden notes", follows)
    proved require kept_follows

    stays_final =
      left_out.all_changes(before.left_out, (id, _, _) => not before.is_final(id, tx.now))
    kept_final = tx.keeps_rule("a finished month keeps the notes that it counted", stays_final)
    proved require kept_final

    same_calendar = after.calendar == before.calendar
    kept_calendar = tx.keeps_rule("only a manager sets the time zone", same_calendar or is_manager)
    proved require kept_calendar

    // An earlier month would be reopened, and a later one would cut this month short.
    month_stays = same_calendar
      or (after.calendar.moved_at == tx.now
        and after.calendar.earliest == before.calendar.month_at(tx.now))
    kept_month_stays = tx.keeps_rule("a new calendar starts from the current month", month_stays)
    proved require kept_month_stays
  }

  // These are true of all the rows, so a release also tests them on the ones that it starts with.
  fn invariants(before: State, after: State, edit checks: saved_state.Checks) {
    kept_on_open_teams =
      checks.keeps_rule("nobody is on a closed team", are_seats_on_open_teams(before, after))
    proved require kept_on_open_teams
  }
}

// Whether a note's month is finished.
fn State.is_final(self, note_id: Str, now: Moment) -> Bool {
  @notes.get(note_id) is some(note) and note.month < @calendar.month_at(now)
}
