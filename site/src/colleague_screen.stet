// One person's recent places, and the notes that earned them.
import avatar { Avatar }
import ../../src/colleagues { MonthResult }
import ../../src/wall { Filter }
import ./layout { Shell }
import ./month_picker { month_title }
import ./note_cards { NoteCards }
import ./paging { EmptyPage, PageLinks, Paging }
import ./tags { PlaceMark, TeamBadge }
import ./thank_forms { ThankDialog }

view ColleagueScreen(id: Text, before: Text = "") at "/colleagues/{id}" in Shell {
  live profile = await Server.colleagues.profile(id)
  live page = await Server.wall.page(Filter { recipient_id: id }, before)
  live paging = Paging { list: :notes, cursor: before, next: @page.next }
  var is_thanking = false

  <title>{@profile.name}</title>
  <main class="flow">
    <header>
      <Avatar class="portrait" name={@profile.name}/>
      <hgroup>
        <h1>{@profile.name}</h1>
        <p>
          if @profile.team is some(team) { <TeamBadge team={team}/> } else { "No longer on a team" }
        </p>
      </hgroup>
      if @profile.may_thank {
        <button class="primary" on.click={@is_thanking = true}>"Thank {@profile.name}"</button>
      }
    </header>
    <div class="results">
      for outcome in @profile.results key "{outcome.month}" { <ResultCard outcome={outcome}/> }
    </div>
    if @page.cards.is_empty() { <EmptyPage paging={@paging}>"No notes yet."</EmptyPage> }
    <NoteCards cards={@page.cards}/>
    <PageLinks paging={@paging} address="/colleagues/{id}"/>
    if @is_thanking {
      <ThankDialog id={id} name={@profile.name} on.close={@is_thanking = false}/>
    }
  </main>
}

view ResultCard(outcome: MonthResult) {
  <a class="result card person named" href="/ranking?month={outcome.month}">
    <PlaceMark place={outcome.place}/>
    <span class="figures">
      <b>{month_title(outcome.month)}</b>
      <small class="muted">
        "{outcome.team_count.with_noun("other team", "other teams")}, "
        {outcome.people_count.with_noun("person", "people")}
      </small>
    </span>
  </a>
}
