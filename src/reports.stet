// Reporting a note, which any reader can do, and the managers' list of open reports.
import calls { Seen }
import server/backend { Staff, Tx, User }
import ./account
import ./blanks
import ./notes { Wording }
import ./pages { page_size }
import ./parties { Party, author_of, recipient_of }
import ./rows { NoteText, Reason }
import ./state { FoundReport, State, Viewer, as_manager }

export mutation add(user: User, edit db: State, edit tx: Tx, seen: Seen<Wording>, reason: Reason) {
  claim succeeds
    == ((old db).is_insider(user)
      and (old db).saved_note(seen.value.id) is some(was)
      and (old db).saved_hiding(seen.value.id) is none
      and was.credit.author_id != old tx.user_id
      and was.text == seen.value.text
      and blanks.is_visible(reason)
      and (old db).reported_by(old tx.user_id).size() < 20
      and every id: Text {
        if (old db).saved_report(id) is some(open) {
          open.note_id != seen.value.id or open.reporter_id != old tx.user_id
        }
      })

  claim if succeeds {
    any id: Text {
      (old db).saved_report(id) is none
        and db.saved_report(id) is some(report)
        and report.note_id == seen.value.id
        and report.reason == reason
        and db.differs_only_in_report(old db, id)
    }
  }

  id = seen.value.id
  note = db.note_to_report(db.viewer(user), tx, id)
  seen.check_unchanged(Wording { id, text: note.text })
  blanks.check_reason(reason)
  db.report_note(edit tx, id, note, reason)
}

// A report never changes, so its id says all that the manager saw.
export mutation dismiss(manager: Staff, edit db: State, edit tx: Tx, id: Text) {
  claim succeeds
    == ((old db).saved_report(id) is some(report) and report.credit.author_id != old tx.user_id)
  claim if succeeds {
    db.saved_report(id) is none and db.differs_only_in_report(old db, id)
  }

  db.check_may_dismiss(manager, tx, id)
  db.close_report(id)
}

export query open_count(manager: Staff, db: State) -> Int { db.report_count(manager) }

// `today` is none if the note has been deleted.
pub data OpenReport {
  key id: Text,
  reporter: Text,
  reported_at: Moment,
  reason: Reason,
  author: Party,
  recipient: Party,
  reported_text: NoteText,
  today: Wording?,
}

// `next` is what to pass as `after` for the following page, if there is one.
pub data ReportPage { items: List<OpenReport>, next: Text? }

// Gives the oldest first.
export query page(manager: Staff, db: State, after: Text = "") -> ReportPage {
  // A manager is never shown a report on a note that they wrote.
  claim if succeeds {
    every it in result.items {
      db.saved_report(it.id) is some(saved) and saved.credit.author_id != manager.id
    }
  }

  viewer = as_manager(manager)
  found = db.page_of_reports(manager, after, page_size)
  ReportPage { items: found.items.map(it => describe(db, viewer, it)), next: found.next }
}

fn describe(db: State, viewer: Viewer, found: FoundReport) -> OpenReport {
  FoundReport { id, report, text_today } = found
  OpenReport {
    id,
    reporter: account.name_of(db, report.reporter_id),
    reported_at: report.reported_at,
    reason: report.reason,
    author: author_of(db, viewer, report.credit),
    recipient: recipient_of(db, viewer, report.credit),
    reported_text: report.text,
    today: text_today.map(text => Wording { id: report.note_id, text }),
  }
}
