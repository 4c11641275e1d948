// The notes that earned someone their place in one month.
import locale
import time { YearMonth }
import ../../src/place_notes { Entry }
import ./layout { Shell }
import ./month_picker { month_title }
import ./paging { EmptyPage, PageLinks, Paging }
import ./tags { TeamBadge }

view PlaceNotesScreen(
  month: YearMonth,
  id: Text,
  after: Text = "",
) at "/ranking/{month}/{id}" in Shell {
  live page = await Server.place_notes.page(id, month, after)
  live paging = Paging { list: :place_notes, cursor: after, next: @page.next }
  live heading = if @page.name is some(name) {
    "Notes that count for {name}"
  } else {
    "Notes that count"
  }

  <title>{@heading}</title>
  <main class="flow">
    <header>
      <hgroup>
        <h1>{@heading}</h1>
        <p><b>{month_title(month)}</b> ". Oldest first, and each colleague counts once."</p>
      </hgroup>
      <a class="button" href="/ranking?month={month}">"Back to the ranking"</a>
    </header>
    if @page.entries.is_empty() {
      <EmptyPage paging={@paging}>"No notes count for them that month."</EmptyPage>
    }
    <div class="entries">
      for entry in @page.entries { <EntryCard entry={entry}/> }
    </div>
    <PageLinks paging={@paging} address="/ranking/{month}/{id}"/>
  </main>
}

view EntryCard(entry: Entry) {
  <article class="card stack">
    <div class="row">
      <b class="author">{entry.author.name}</b>
      <TeamBadge team={entry.author.team}/>
      if entry.is_new_team { <span class="badge success new-team">"New team"</span> }
      <small class="muted end">{locale.date(entry.written_on)}</small>
    </div>
    if entry.is_hidden {
      <p><span class="badge warning">"Hidden by a manager"</span></p>
    }
    if entry.text is some(text) { <blockquote class="quoted">{text}</blockquote> }
  </article>
}
