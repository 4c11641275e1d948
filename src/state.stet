// What the server saves, and the rules that every change has to follow. access.stet says who may
// see and do what.
part access
part moderation_rules
part specs
part state/notes

import calls
import time { YearMonth }
import server/backend { Staff, User }
import server/members
import server/saved_state
import server/store
import ./blanks
import ./calendar { Calendar }
import ./lookalikes
import ./roles { Role }
import ./rows {
  Color, Credit, Hiding, HidingIndexes, Note, NoteIndexes, NoteText, Reason, Report, ReportIndexes,
  Seat, SeatIndexes, Team, TeamName, UserName,
}

pub type State {
  pub calendar: Calendar = Calendar {},

  // By user id. Show these to others, and not email addresses.
  pub names: store.Table<Text, UserName> = store.Table(),
  teams: store.Table<Text, Team> = store.Table(),

  // By user id. Someone who is waiting for a team, or has left, has no seat.
  seats: store.Table<Text, Seat, store.InMemory, SeatIndexes> = store.Table(),

  // By user id, the `since` of each seat that has been given up, in case its holder returns.
  away: store.Table<Text, Moment> = store.Table(),

  // By id, which puts them in the order that they were written.
  notes: store.Table<Text, Note, store.InMemory, NoteIndexes> = store.Table(),

  // The open ones, by id, which puts them in the order that they were made.
  reports: store.Table<Text, Report, store.InMemory, ReportIndexes> = store.Table(),

  // By note id. A hidden note stays in `notes`, which only its author can change.
  hidings: store.Table<Text, Hiding, store.InMemory, HidingIndexes> = store.Table(),

  // The ids of the notes that their month's figures treat as deleted. These are the hidden ones
  // until that month is finished, and from then on, those that were hidden when it ended.
  left_out: store.Table<Text, ()> = store.Table(),
}

pub State is store.Tables

pub const database = saved_state.Database<State>.new()

// Users sign in with an email address that they've shown is theirs. Their session is in a cookie.
pub const store_options: saved_state.Options = saved_state.Options {
  members: members.Options {
    token_transport: :cookie,
    names: :confirmed_emails,
    // So that an admin who leaves can be removed by another. Any admin can then demote or disable
    // the rest.
    top_role: Role.admin.rank(),
  },
}

pub State is saved_state.Stored {
  keeps_members = true
  keeps_jobs = true
  staff_role = Role.manager.rank()  // The lowest rank for an export that takes `Staff`.

  // This runs after every change, and nothing is saved if a rule is broken. Each `proved require`
  // has `stet prove` show that no mutation can break that rule.
  fn rules(before: State, after: State, edit tx: saved_state.Tx) {
    State { calendar: _, names, teams, seats, away, notes, reports, hidings, left_out } = after
    keep_note_rules(before, after, edit tx)

    untouched =
      notes.all_changes(before.notes, (id, was, _) => was is none or not before.hidings.has(id))
    kept_untouched = tx.keeps_rule("a hidden note isn't reworded or deleted", untouched)
    proved require kept_untouched

    visible = notes.all_new_values(before.notes, note => note.text, text => blanks.is_visible(text))
      and names.all_new_values(before.names, name => name, name => blanks.is_visible(name))
      and teams.all_new_values(before.teams, team => team.name, name => blanks.is_visible(name))
      and reports.all_new_values(before.reports, it => it.reason, text => blanks.is_visible(text))
      and hidings.all_new_values(before.hidings, it => it.reason, text => blanks.is_visible(text))
    kept_visible = tx.keeps_rule("no note, name or reason is made blank", visible)
    proved require kept_visible

    is_manager = tx.role >= Role.manager.rank()

    true_reports = are_reports_truthful(before, after, tx.user_id, tx.now)
    kept_true_reports =
      tx.keeps_rule("a report has who, when and another's note, and stays so", true_reports)
    proved require kept_true_reports

    one_each = reports.all_new_values(
      before.reports,
      report => (report.note_id, report.reporter_id),
      pair => reports.count_by(it => it.note_and_reporter, pair) <= 1,
    )
    kept_one_each = tx.keeps_rule("a person has one open report on a note", one_each)
    proved require kept_one_each

    few_each = are_reporters_within_limit(before, after)
    kept_few_each = tx.keeps_rule("no new report takes its sender over the limit", few_each)
    proved require kept_few_each

    closed_by_another = reports.all_old_rows(
      before.reports,
      report => is_manager and report.credit.author_id != tx.user_id,
    )
    kept_closed_by_another =
      tx.keeps_rule("only a manager who didn't write a note closes its report", closed_by_another)
    proved require kept_closed_by_another

    none_open = reports.all_new_values(before.reports, it => it.note_id, id => not hidings.has(id))
      and hidings.all_changes(before.hidings, (id, _, _) => {
        not hidings.has(id) or reports.count_by(it => it.note, id) == 0
      })

    kept_none_open = tx.keeps_rule("a hidden note has no open report", none_open)
    proved require kept_none_open

    by_another = hidings.all_changes(before.hidings, (id, _, _) => {
      is_manager and before.notes.get(id) is some(note) and note.credit.author_id != tx.user_id
    })

    kept_by_another =
      tx.keeps_rule("only a manager who didn't write a note hides or restores it", by_another)
    proved require kept_by_another

    true_hidings = are_hidings_truthful(before, after, tx.user_id, tx.now)
    kept_true_hidings = tx.keeps_rule("a hiding says who and when, and stays so", true_hidings)
    proved require kept_true_hidings

    follows = hidings.all_changes(before.hidings, (id, _, _) => {
      before.is_final(id, tx.now) or left_out.has(id) == hidings.has(id)
    })
      and left_out.all_changes(before.left_out, (id, _, _) => {
        left_out.has(id) == hidings.has(id) and hidings.has(id) != before.hidings.has(id)
      })

    kept_follows = tx.keeps_rule("an unfinished month leaves out just its hidden notes", follows)
    proved require kept_follows

    stays_final =
      left_out.all_changes(before.left_out, (id, _, _) => not before.is_final(id, tx.now))
    kept_final = tx.keeps_rule("a finished month keeps the notes that it counted", stays_final)
    proved require kept_final

    is_joining = names.all_changes(before.names, (id, was, _) => id == tx.user_id and was is none)
    kept_names =
      tx.keeps_rule("after someone joins, only a manager sets their name", is_joining or is_manager)
    proved require kept_names

    names_stay = names.all_changes(before.names, (_, _, name) => name is not none)
    kept_names_stay = tx.keeps_rule("a name is never erased", names_stay)
    proved require kept_names_stay

    by_manager = teams.all_changes(before.teams, (_, _, _) => is_manager)
      and seats.all_changes(before.seats, (_, _, _) => is_manager)
    kept_by_manager =
      tx.keeps_rule("only a manager changes the teams or who is on them", by_manager)
    proved require kept_by_manager

    true_since = seats.all_changes(
      before.seats,
      (id, _, _) => after.let_in_at(id) == (before.let_in_at(id) else tx.now),
    ) and away.all_changes(before.away, (id, _, _) => after.let_in_at(id) == before.let_in_at(id))
    kept_true_since = tx.keeps_rule("the time when someone was first let in is kept", true_since)
    proved require kept_true_since

    same_calendar = after.calendar == before.calendar
    kept_calendar = tx.keeps_rule("only a manager sets the time zone", same_calendar or is_manager)
    proved require kept_calendar

    // An earlier month would be reopened, and a later one would cut this month short.
    month_stays = same_calendar
      or (after.calendar.moved_at == tx.now
        and after.calendar.earliest == before.calendar.month_at(tx.now))
    kept_month_stays = tx.keeps_rule("a new calendar starts from the current month", month_stays)
    proved require kept_month_stays

    none_erased = teams.all_changes(before.teams, (_, _, team) => team is not none)
    kept_none_erased = tx.keeps_rule("a team is never erased", none_erased)
    proved require kept_none_erased

    own_names = teams.all_changes(before.teams, (id, _, _) => not after.has_namesake(id))
    kept_own_names = tx.keeps_rule("no two open teams have the same name", own_names)
    proved require kept_own_names
  }

  // These are true of all the rows, so a release also tests them on the ones that it starts with.
  fn invariants(before: State, after: State, edit checks: saved_state.Checks) {
    State { teams, seats, .. } = after
    on_open_teams = seats.all_new_values(
      before.seats,
      seat => seat.team_id,
      id => after.is_open(id),
    ) and teams.all_changes(before.teams, (id, _, _) => after.is_open(id) or after.is_empty(id))
    kept_on_open_teams = checks.keeps_rule("nobody is on a closed team", on_open_teams)
    proved require kept_on_open_teams
  }
}

fn State.is_open(self, team_id: Str) -> Bool { @teams.get(team_id)?.is_closed == false }
fn State.is_empty(self, team_id: Str) -> Bool { @seats.count_by(it => it.team, team_id) == 0 }

// Whether a note's month is finished.
fn State.is_final(self, note_id: Str, now: Moment) -> Bool {
  @notes.get(note_id) is some(note) and note.month < @calendar.month_at(now)
}

fn State.let_in_at(self, person_id: Str) -> Moment? {
  if @seats.get(person_id) is some(seat) { seat.since } else { @away.get(person_id) }
}

fn State.has_namesake(self, team_id: Str) -> Bool {
  team = @teams.get(team_id) else return false
  not team.is_closed and @teams.all().to_list().any(((id, other)) => {
    id != team_id
      and not other.is_closed
      and lookalikes.key_of(other.name) == lookalikes.key_of(team.name)
  })
}

fn State.open_team(self, id: Str) -> Team {
  team = @teams.get(id) else fail calls.not_found("There's no such team.")
  if team.is_closed { fail calls.invalid("{team.name} has been closed.") }
  team
}

// ## Changing rows

pub fn State.add_team(edit self, id: Str, take team: Team) { @teams.insert(id, team) }

pub fn State.relabel_team(edit self, id: Str, name: TeamName, color: Color) {
  @teams.put(id, Team { ..@open_team(id), name, color })
}

pub fn State.close_team(edit self, id: Str) {
  team = @open_team(id)
  if not @is_empty(id) {
    fail calls.invalid("Move everyone out of {team.name} before you close it.")
  }

  @teams.put(id, Team { ..team, is_closed: true })
}

pub fn State.seat(edit self, person_id: Str, team_id: Str, now: Moment) {
  _ = @open_team(team_id)
  @seats.put(person_id, Seat { team_id, since: @let_in_at(person_id) else now })
  @away.remove(person_id)
}

pub fn State.unseat(edit self, person_id: Str) {
  seat = @seats.get(person_id) else return
  @away.put(person_id, seat.since)
  @seats.remove(person_id)
}

pub fn State.report_note(
  edit self,
  edit tx: saved_state.Tx,
  note_id: Str,
  note: Note,
  reason: Reason,
) {
  if @reports.count_by(it => it.note_and_reporter, (note_id, tx.user_id)) > 0 {
    fail calls.invalid("You've already reported this note.")
  }

  if @is_at_report_limit(tx.user_id) {
    fail calls.invalid("You already have {max_open_reports} reports waiting for a manager.")
  }

  @reports.insert(tx.new_id(), Report {
    note_id,
    credit: note.credit,
    text: note.text,
    reporter_id: tx.user_id,
    reported_at: tx.now,
    reason,
  })
}

pub fn State.close_report(edit self, id: Str) { @reports.remove(id) }

pub fn State.hide_note(edit self, edit tx: saved_state.Tx, id: Str, reason: Reason) {
  close_reports_on(edit @reports, id, tx.user_id)
  @hidings.insert(id, Hiding { id: tx.new_id(), manager_id: tx.user_id, hidden_at: tx.now, reason })
  if not @is_final(id, tx.now) { @left_out.put(id, ()) }
}

fn close_reports_on(
  edit reports: store.Table<Text, Report, store.InMemory, ReportIndexes>,
  note_id: Str,
  manager_id: Str,
) {
  claim every id: Text {
    if (old reports).row(id) is some(report) and report.note_id == note_id {
      reports.row(id) is none and report.credit.author_id != manager_id
    } else {
      reports.row(id) == (old reports).row(id)
    }
  }

  claim reports.count_by(it => it.note, note_id) == 0

  ids = reports.all_with_key(it => it.note, note_id).keys()
  if ids.any(id => reports.get(id)?.credit.author_id == manager_id) {
    panic("a report has its note's author, who can't be the one to hide it")
  }

  for done, id in ids {
    invariant every key: Text {
      reports.row(key) == if ids[..done].has(key) { none } else { (old reports).row(key) }
    }

    reports.remove(id)
  }

  prove every id: Text { not reports.rows_with(it => it.note, note_id).has(id) }
}

pub fn State.restore_note(edit self, id: Str, now: Moment) {
  @hidings.remove(id)
  if not @is_final(id, now) { @left_out.remove(id) }
}
