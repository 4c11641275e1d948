// A note goes to the person whom its author chose, whatever happens while it's being written.
import test_tabs
import server/scenarios { wait }
import ./main { play }
import ./office { Cast }
import ./people
import ./teams

with scenarios, test_tabs

const who = "Who helped you?"
const words = "Thanks for the slides"

// Ann's notes, each as whether it's to `chosen_id`, and the team that it's credited to.
fn delivered(cast: Cast, chosen_id: Str) -> List<(Bool, Text)> {
  cast.ann.wall().map(it => (it.recipient.id == chosen_id, Text(it.recipient.team.name)))
}

type Fate = stays | moved | disabled

test "a name that was typed in full doesn't pass to a namesake" {
  fate = each(Fate.stays, Fate.moved, Fate.disabled)
  play(() => {
    cast = Cast()
    Cast { office, ann, bo, .. } = cast
    _ = office.admin.send(Server.people.invite("Bo", "bo2@example.com", :colleague, office.design))
    tab = ann.client.open_tab("/")
    tab.type(who, "Bo (Design)")
    tab.type("What did they do?", words)
    match fate {
      :stays => {}
      :moved => office.admin.send(Server.teams.move(bo.id, office.design, office.support))
      :disabled => office.admin.send(Server.people.set_disabled(bo.id, true))
    }

    wait(20s)
    tab.click("Post thanks")
    match fate {
      :stays => expect delivered(cast, bo.id) == [(true, "Design")]
      :moved => expect delivered(cast, bo.id) == [(true, "Support")]
      :disabled => {
        expect delivered(cast, bo.id) == [] and tab.value("What did they do?") == words
        expect tab.is_visible("They aren't on a team, so they can't be thanked.")
      }
    }
  })
}
