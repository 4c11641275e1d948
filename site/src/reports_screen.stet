// Where a manager decides on reports, and restores hidden notes.
import calls
import locale
import ../../src/hiding { HiddenNote }
import ../../src/notes { Wording }
import ../../src/parties { Party }
import ../../src/reports { OpenReport }
import ./layout { Shell }
import ./paging { EmptyPage, PageLinks, Paging }
import ./reason_dialog { ReasonDialog }

view ReportsScreen(after: Text = "", before: Text = "") at "/reports" in Shell {
  live open = await Server.reports.page(after)
  live hidden = await Server.hiding.page(before)
  live open_paging = Paging { list: :reports, cursor: after, next: @open.next }
  live hidden_paging = Paging { list: :hidden_notes, cursor: before, next: @hidden.next }
  live address: Href = "/reports?after={after}&before={before}"

  <title>"Reports"</title>
  <main class="flow">
    <header>
      <hgroup>
        <h1>"Reports"</h1>
        <p>"Only managers see these. Any about your own notes are left for another manager."</p>
      </hgroup>
    </header>
    <section class="open-reports">
      <h2>"Open reports"</h2>
      if @open.items.is_empty() {
        <EmptyPage paging={@open_paging}>"No open reports."</EmptyPage>
      }
      <div class="cases" tabindex="-1">
        for report in @open.items { <ReportCard report={report}/> }
      </div>
      <PageLinks paging={@open_paging} address={@address}/>
    </section>
    <section class="hidden-notes">
      <h2>"Hidden notes"</h2>
      if @hidden.items.is_empty() {
        <EmptyPage paging={@hidden_paging}>"No hidden notes."</EmptyPage>
      }
      <div class="cases" tabindex="-1">
        for note in @hidden.items key note.occasion.note_id { <HiddenCard note={note}/> }
      </div>
      <PageLinks paging={@hidden_paging} address={@address}/>
    </section>
  </main>
}

view ReportCard(report: OpenReport) {
  live name = "{report.author.name}'s note to {report.recipient.name}"

  <article class="card stack">
    <People author={report.author} recipient={report.recipient}/>
    <blockquote class="quoted">{report.reported_text}</blockquote>
    match report.today {
      none => <p class="today"><span class="badge">"Since deleted"</span></p>
      some(today) => if today.text != report.reported_text {
        <p class="today"><span class="badge">"Since reworded to"</span></p>
        <blockquote class="quoted">{today.text}</blockquote>
      }
    }
    <Why who="Reported by {report.reporter}" at={report.reported_at} reason={report.reason}/>
    <div class="row">
      <button
        class="small"
        aria-label="Dismiss {report.reporter}'s report on {@name}"
        on.click={await Server.reports.dismiss(report.id)}
      >
        "Dismiss"
      </button>
      if report.today is some(today) { <HideButton wording={today} name={@name}/> }
    </div>
  </article>
}

view HideButton(wording: Wording, name: Str) {
  live decision = calls.deciding_on(wording)
  var is_hiding = false

  <button class="small" aria-label="Hide {name}" on.click={@is_hiding = true}>"Hide"</button>
  if @is_hiding {
    <ReasonDialog purpose={:hide} seen={@decision.seen} on.close={@is_hiding = false}/>
  }
}

view HiddenCard(note: HiddenNote) {
  live decision = calls.deciding_on(note.occasion)

  <article class="card stack">
    <People author={note.author} recipient={note.recipient}/>
    <blockquote class="quoted">{note.text}</blockquote>
    <Why who="Hidden by {note.hidden_by}" at={note.hidden_at} reason={note.reason}/>
    <div class="row">
      <button
        class="small"
        aria-label="Restore {note.author.name}'s note to {note.recipient.name}"
        on.click={await Server.hiding.restore(@decision.seen)}
      >
        "Restore"
      </button>
    </div>
  </article>
}

view People(author: Party, recipient: Party) {
  <h3>"From {author.name} in {author.team.name} to {recipient.name} in {recipient.team.name}"</h3>
}

view Why(who: Str, at: Moment, reason: Str) {
  <div class="why">
    <small class="muted">"{who}, {locale.date_time(at)}"</small>
    <p>{reason}</p>
  </div>
}
