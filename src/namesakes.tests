// A note goes to the person whom its author chose, whatever happens while it's being written.
import calls { Edit }
import test_tabs { BrowserTab, role }
import server/scenarios { wait }
import ./helpers/accounts { id_of }
import ./helpers/office { Cast }
import ./main { play }
import ./people
import ./teams { TeamDetails }

with scenarios, test_tabs

const who = "Who helped you?"
const words = "Thanks for the slides"

// Ann's notes, each as whether it's to `chosen_id`, and the team that it's credited to.
fn delivered(cast: Cast, chosen_id: Str) -> List<(Bool, Text)> {
  cast.ann.wall().map(it => (it.recipient.id == chosen_id, Text(it.recipient.team.name)))
}

type Fate = stays | moved | disabled

test "a name that was typed in full doesn't pass to a namesake" {
  fate = each(Fate.stays, Fate.moved, Fate.disabled)
  play(() => {
    cast = Cast()
    Cast { office, ann, bo, .. } = cast
    _ = office.admin.send(Server.people.invite("Bo", "bo2@example.com", :colleague, office.design))
    tab = ann.client.open_tab("/")
    tab.type(who, "Bo (Design)")
    tab.type("What did they do?", words)
    match fate {
      :stays => {}
      :moved => office.admin.send(Server.teams.move(bo.id, office.design, office.support))
      :disabled => office.admin.send(Server.people.set_disabled(bo.id, true))
    }

    wait(20s)
    tab.click("Post thanks")
    match fate {
      :stays => expect delivered(cast, bo.id) == [(true, "Design")]
      :moved => expect delivered(cast, bo.id) == [(true, "Support")]
      :disabled => {
        expect delivered(cast, bo.id) == [] and tab.value("What did they do?") == words
        expect tab.is_visible("They aren't on a team, so they can't be thanked.")
      }
    }
  })
}

// Two people called Bo start in Design, and a third in Support.
type Bo = Int where 0 <= it < 3
type Way = types_label | clicks_option

// Nothing here chooses anyone else. The first five can pass a label from one person to another.
type Event =
  | joins_design(Bo)
  | joins_support(Bo)
  | is_disabled(Bo)
  | is_renamed(Bo)
  | teams_swap_names
  | reopens_list
  | presses_escape
  | takes_back_typing
  | filters_wall

type Events = List<Event> where it.size <= 4

fn rename_team(cast: Cast, id: Str, name: Str) -> Text {
  admin = copy cast.office.admin
  team = admin.send(Server.teams.list()).first_where(it => it.id == id) else panic("it's open")
  was = TeamDetails { name: team.name, color: team.color }
  _ = admin.send(Server.teams.change(id, Edit.of(was, TeamDetails { ..was, name })))
  Text(was.name)
}

fn play_event(event: Event, cast: Cast, bos: [Text], tab: BrowserTab) {
  Cast { office, .. } = cast
  everyone = office.admin.send(Server.people.list())
  people = bos.map(id => everyone.first_where(it => it.id == id) else panic("he was invited"))
  match event {
    :joins_design(at) | :joins_support(at) => if not people[at].is_disabled {
      to = if event is :joins_design(_) { copy office.design } else { copy office.support }
      office.admin.send(Server.teams.move(bos[at], people[at].team?.id, to))
    }
    :is_disabled(at) => office.admin.send(Server.people.set_disabled(bos[at], true))
    :is_renamed(at) => {
      _ = office.admin.send(Server.people.rename(bos[at], Edit.of(people[at].name, "Bob")))
    }
    :teams_swap_names => {
      first = rename_team(cast, office.design, "Spare")
      _ = rename_team(cast, office.design, rename_team(cast, office.support, first))
    }
    :reopens_list => {
      tab.click(who)
      tab.press("down")
      tab.press("tab")
    }
    :presses_escape => tab.press_in(who, "escape")
    :takes_back_typing => {
      tab.type(who, "Bo")
      for _ in 0..2 { tab.press("escape") }
    }
    :filters_wall => tab.click("From you")
  }

  wait(20s)
}

fn check_delivery(chosen: Bo, way: Way, events: [Event]) {
  play(() => {
    cast = Cast()
    Cast { office, ann, bo, .. } = cast
    for (address, team) in [("bo2", copy office.design), ("bo3", copy office.support)] {
      _ = office.admin.send(Server.people.invite("Bo", "{address}@example.com", :colleague, team))
    }

    bos = [copy bo.id, id_of(office.admin, "bo2"), id_of(office.admin, "bo3")]
    label = ["Bo (Design)", "Bo (Design) #2", "Bo (Support)"][chosen]
    tab = ann.client.open_tab("/")
    tab.type(who, if way is :types_label { label } else { "Bo" })
    if way is :clicks_option { tab.click(role(:option, label)) }
    tab.press("tab")
    tab.type("What did they do?", words)
    for event in events { play_event(event, cast, bos, tab) }

    is_refused = tab.value(who) == "" or events.has(:is_disabled(chosen))
    tab.click("Post thanks")
    expect ann.wall().map(it => it.recipient.id) == if is_refused { [] } else { [bos[chosen]] }
    expect tab.value("What did they do?") == if is_refused { words } else { "" }
  })
}

test "a note goes to whoever was chosen, or else its words stay" (
  chosen: Bo,
  way: Way,
  events: Events,
) {
  set_time_limit(5m)
  check_delivery(chosen, way, events)
}

test "a note goes to whoever was chosen, in each way that their label can pass to someone else" {
  set_time_limit(5m)
  (chosen, event): (Bo, Event) = each(
    (0, :joins_support(0)),
    (0, :is_disabled(0)),
    (0, :is_renamed(0)),
    (0, :teams_swap_names),
    (2, :joins_support(0)),
  )
  way = each(Way.types_label, Way.clicks_option)
  check_delivery(chosen, way, [event, each(Event.reopens_list, Event.takes_back_typing)])
}
