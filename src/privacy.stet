// Proves that someone who is waiting for a team learns nothing of the office. Nothing calls this
// code, and main.stet imports it so that it's proved.
import calls { CallError, Edit, Seen }
import time { YearMonth }
import server/backend { Now, Tx, User }
import server/saved_state
import ./colleagues
import ./flows
import ./notes { Wording }
import ./place_notes
import ./ranking
import ./reports
import ./rows { NoteText, Reason }
import ./state { State }
import ./teams
import ./wall { Filter }

// Every export that takes a `User`, apart from those for their own account. Add a case for each new
// one.
pub type Call =
  | thankable
  | profile(id: Text)
  | flows(month: YearMonth?)
  | ranking(month: YearMonth?)
  | place_notes(person_id: Text, month: YearMonth, after: Text)
  | teams
  | wall(filter: Filter, before: Text)
  | write(recipient_id: Text, text: NoteText)
  | reword(id: Text, text: Edit<NoteText>)
  | delete(seen: Seen<Wording>)
  | report(seen: Seen<Wording>, reason: Reason)

fn make(call: Call, user: User, edit db: State, edit tx: Tx, now: Now) {
  // Email addresses are kept with the accounts, so none of these queries can show one. That doesn't
  // cover the mutations, which can reach the accounts through `tx`.
  claim never uses saved_state.Database.members

  match call {
    :thankable => _ = colleagues.thankable(user, db)
    :profile(id) => _ = colleagues.profile(user, db, id)
    :flows(month) => _ = flows.for_month(user, db, now, month)
    :ranking(month) => _ = ranking.for_month(user, db, now, month)
    :place_notes(id, month, after) => _ = place_notes.page(user, db, now, id, month, after)
    :teams => _ = teams.list(user, db)
    :wall(filter, before) => _ = wall.page(user, db, now, filter, before)
    :write(recipient_id, text) => _ = notes.write(user, edit db, edit tx, recipient_id, text)
    :reword(id, text) => _ = notes.reword(user, edit db, edit tx, id, text)
    :delete(seen) => notes.delete(user, edit db, edit tx, seen)
    :report(seen, reason) => reports.add(user, edit db, edit tx, seen, reason)
  }
}

// Whatever an outsider asks, and whatever is saved, they get one and the same refusal.
pub fn outsider_learns_nothing(
  call: Call,
  user: User,
  edit db: State,
  edit tx: Tx,
  now: Now,
) -> ProofOnly<Bool> fails nothing {
  claim result

  spec is_insider = db.is_insider(user)
  expected = calls.forbidden("A manager needs to put you on a team first.").with_code("no_team")
  make(call, user, edit db, edit tx, now) catch refusal {
    return proof_only(is_insider or (refusal is CallError(told) and identical(told, expected)))
  }

  proof_only(is_insider)
}
