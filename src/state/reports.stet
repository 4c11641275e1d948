// The open reports: their rules, the changes to them, and the limit on how many someone has.
part of state

const max_open_reports = 20

// ## Rules

fn keep_report_rules(before: State, after: State, edit tx: saved_state.Tx) {
  kept_truthful = tx.keeps_rule(
    "a report has who, when and another's note, and stays so",
    are_reports_truthful(before, after, tx.user_id, tx.now),
  )
  proved require kept_truthful

  kept_one_each =
    tx.keeps_rule("a person has one open report on a note", is_no_report_repeated(before, after))
  proved require kept_one_each

  kept_within_limit = tx.keeps_rule(
    "no new report takes its sender over the limit",
    are_reporters_within_limit(before, after),
  )
  proved require kept_within_limit

  kept_closed_by_another = tx.keeps_rule(
    "only a manager who didn't write a note closes its report",
    are_reports_closed_by_another_manager(before, after, tx),
  )
  proved require kept_closed_by_another
}

fn are_reports_truthful(before: State, after: State, user_id: Str, now: Moment) -> Bool {
  after.reports.all_changes(before.reports, (_, was, new_report) => {
    report = new_report else return true
    note = before.notes.get(report.note_id) else return false
    was is none
      and report.reporter_id == user_id
      and report.reported_at == now
      and report.credit == note.credit
      and report.text == note.text
      and note.credit.author_id != user_id
  })
}

fn is_no_report_repeated(before: State, after: State) -> Bool {
  after.reports.all_new_values(
    before.reports,
    report => (report.note_id, report.reporter_id),
    pair => after.reports.count_by(it => it.note_and_reporter, pair) <= 1,
  )
}

fn are_reporters_within_limit(before: State, after: State) -> Bool {
  after.reports.all_new_values(
    before.reports,
    report => report.reporter_id,
    id => after.reports.count_by(it => it.reporter, id) <= max_open_reports,
  )
}

fn are_reports_closed_by_another_manager(before: State, after: State, tx: saved_state.Tx) -> Bool {
  after.reports.all_old_rows(
    before.reports,
    report => is_by_manager(tx) and report.credit.author_id != tx.user_id,
  )
}

// ## Changes

pub fn State.report_note(
  edit self,
  edit tx: saved_state.Tx,
  note_id: Str,
  note: Note,
  reason: Reason,
) {
  if @reports.count_by(it => it.note_and_reporter, (note_id, tx.user_id)) > 0 {
    fail calls.invalid("You've already reported this note.")
  }

  if @is_at_report_limit(tx.user_id) {
    fail calls.invalid("You already have {max_open_reports} reports waiting for a manager.")
  }

  @reports.insert(tx.new_id(), Report {
    note_id,
    credit: note.credit,
    text: note.text,
    reporter_id: tx.user_id,
    reported_at: tx.now,
    reason,
  })
}

pub fn State.close_report(edit self, id: Str) { @reports.remove(id) }

fn close_reports_on(
  edit reports: store.Table<Text, Report, store.InMemory, ReportIndexes>,
  note_id: Str,
  manager_id: Str,
) {
  claim every id: Text {
    if (old reports).row(id) is some(report) and report.note_id == note_id {
      reports.row(id) is none and report.credit.author_id != manager_id
    } else {
      reports.row(id) == (old reports).row(id)
    }
  }

  claim reports.count_by(it => it.note, note_id) == 0

  ids = reports.all_with_key(it => it.note, note_id).keys()
  if ids.any(id => reports.get(id)?.credit.author_id == manager_id) {
    panic("a report has its note's author, who can't be the one to hide it")
  }

  for done, id in ids {
    invariant every key: Text {
      reports.row(key) == if ids[..done].has(key) { none } else { (old reports).row(key) }
    }

    reports.remove(id)
  }

  prove every id: Text { not reports.rows_with(it => it.note, note_id).has(id) }
}

// ## Queries

fn State.is_at_report_limit(self, reporter_id: Str) -> Bool {
  claim result == (@reported_by(reporter_id).size() >= max_open_reports)

  count = @reports.count_by(it => it.reporter, reporter_id)
  spec indexed = @reports.rows_with(it => it.reporter, reporter_id)
  spec own = @reported_by(reporter_id)
  prove every id: Text { indexed.has(id) == own.has(id) }
  prove indexed.size() == own.size()
  count >= max_open_reports
}
