// The notes as they're pinned on the wall, each on paper of the thanked team's color.
import avatar { Avatar }
import calls
import editing { Draft }
import icons { Icon }
import widgets/dialog
import widgets/menus
import widgets/relative_time { RelativeTime }
import ../../src/notes { Wording }
import ../../src/wall { Card }
import ./reason_dialog { Purpose, ReasonDialog }
import ./tags { TeamBadge }

pub view NoteCards(cards: List<Card>) {
  <div class="notes" tabindex="-1">
    for card in cards { <NoteCard card={card}/> }
  </div>
}

view NoteCard(card: Card) {
  live decision = calls.deciding_on(Wording { id: card.id, text: card.text })
  var is_editing = false
  var asking_why: Purpose? = none

  action delete() {
    skip if running

    question = "Delete your note to {card.recipient.name}?"
    if await dialog.confirm(question, accept: "Delete it", is_destructive: true) {
      await Server.notes.delete(@decision.seen)
    }
  }

  <article class="note {card.recipient.team.color.name}" tabindex="-1">
    <div class="to">
      <Avatar name={card.recipient.name}/>
      <div>
        <h3><a class="person" href="/colleagues/{card.recipient.id}">{card.recipient.name}</a></h3>
        <TeamBadge team={card.recipient.team}/>
      </div>
      if card.may_edit {
        <menus.Menu class="ghost icon small" aria-label="Change your note to {card.recipient.name}">
          view label() { <Icon name={icons.ellipsis}/> }
          <menus.MenuItem on.click={@is_editing = true}>"Edit"</menus.MenuItem>
          if card.may_delete {
            <menus.MenuItem on.click={delete()}>"Delete"</menus.MenuItem>
          }
        </menus.Menu>
      } else if card.may_report {
        <menus.Menu
          class="ghost icon small"
          aria-label="Options for {card.author.name}'s note to {card.recipient.name}"
        >
          view label() { <Icon name={icons.ellipsis}/> }
          <menus.MenuItem on.click={@asking_why = :report}>"Report"</menus.MenuItem>
          if card.may_hide {
            <menus.MenuItem on.click={@asking_why = :hide}>"Hide"</menus.MenuItem>
          }
        </menus.Menu>
      }
    </div>
    if card.hidden_for is some(reason) {
      <p class="hidden-for"><span class="badge warning">"Hidden by a manager"</span> " {reason}"</p>
    }
    if card.is_uncounted {
      <p class="left-out">"Hidden when its month ended, so it doesn't count."</p>
    }
    if @is_editing {
      <NoteEditor card={card} on.close={@is_editing = false}/>
    } else {
      <p class="words">{card.text}</p>
    }
    <div class="signature">
      <span class="from">"From " <b>{card.author.name}</b> " in {card.author.team.name}"</span>
      <span class="when">
        <RelativeTime at={card.written_at} is_past={true}/>
        if card.is_edited { ", edited" }
      </span>
    </div>
  </article>
  if @asking_why is some(purpose) {
    <ReasonDialog purpose={purpose} seen={@decision.seen} on.close={@asking_why = none}/>
  }
}

view NoteEditor(card: Card, on.close) {
  var draft = Draft.of(card.text)

  <form
    edits={edit @draft}
    key={card.id}
    on.submit={
      await Server.notes.reword(card.id, form)
      await on.close()
    }
  >
    <div><textarea aria-label="Your note" value={edit @draft} required autofocus></textarea></div>
    <div class="row">
      <button class="primary small">"Save"</button>
      <button type="button" class="small" on.click={on.close()}>"Cancel"</button>
    </div>
  </form>
}
