// The tests behind the rules about reports and hidden notes. Each compares the State before a
// change with the one after it.
part of state

fn are_reports_truthful(before: State, after: State, user_id: Str, now: Moment) -> Bool {
  after.reports.all_changes(before.reports, (_, was, new_report) => {
    report = new_report else return true
    note = before.notes.get(report.note_id) else return false
    was is none
      and report.reporter_id == user_id
      and report.reported_at == now
      and report.credit == note.credit
      and report.text == note.text
      and note.credit.author_id != user_id
  })
}

fn are_reporters_within_limit(before: State, after: State) -> Bool {
  after.reports.all_new_values(
    before.reports,
    report => report.reporter_id,
    id => after.reports.count_by(it => it.reporter, id) <= max_open_reports,
  )
}

const max_open_reports = 20

fn State.is_at_report_limit(self, reporter_id: Str) -> Bool {
  claim result == (@reported_by(reporter_id).size() >= max_open_reports)

  count = @reports.count_by(it => it.reporter, reporter_id)
  spec indexed = @reports.rows_with(it => it.reporter, reporter_id)
  spec own = @reported_by(reporter_id)
  prove every id: Text { indexed.has(id) == own.has(id) }
  prove indexed.size() == own.size()
  count >= max_open_reports
}

fn are_hidings_truthful(before: State, after: State, user_id: Str, now: Moment) -> Bool {
  after.hidings.all_changes(before.hidings, (_, was, new_hiding) => {
    hiding = new_hiding else return true
    was is none and hiding.manager_id == user_id and hiding.hidden_at == now
  })
}
