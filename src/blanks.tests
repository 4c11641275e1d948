// Notes and names that have nothing to see.
import json
import test_tabs { css, open_tab }
import server/scenarios { TestClient, anonymous }
import ./helpers/office { Office, Worker, hire }
import ./helpers/requests { rewording }
import ./helpers/screens { errors_on }
import ./main { play }
import ./ranking

with scenarios

const no_note = "Say what they did for you, in up to 500 characters."
const no_name = "Enter a name of up to 100 characters."
const no_reason = "Give a reason, in up to 200 characters."
const no_team_name = "Enter a name of up to 30 characters."

test "a note of only a zero-width space doesn't win first place" {
  play(() => {
    office = Office()
    (ann, bo) = (hire("Ann", office.sales), hire("Bo", office.design))
    expect ann.thank(bo, "\u{200b}") fails e and e.message == no_note
    expect ann.client.send(Server.ranking.for_month()).rows.is_empty()
  })
}

// Sends `text` to each place where a note or a name is entered. The calls are written as JSON,
// since an empty text doesn't fit their types.
fn enter_everywhere(office: Office, ann: Worker, text: Str) -> List<(Int, Text)> {
  card = ann.wall()[0]
  requests: List<(TestClient, Str, Str)> = [
    (ann.client, "notes/write", `{"recipient_id":"$BO","text":$TEXT}`),
    (ann.client, "notes/reword", `{"id":"$NOTE","text":{"was":"First","now":$TEXT}}`),
    (office.admin, "teams/add", `{"details":{"name":$TEXT,"color":"pink"}}`),
    (
      office.admin,
      "teams/change",
      `{"id":"$TEAM","details":{"was":{"name":"Design","color":"pink"},"now":{"name":$TEXT,"color":"pink"}}}`,
    ),
    (
      anonymous(),
      "account/join",
      `{"name":$TEXT,"email":"cy@example.com","password":"a-password"}`,
    ),
    (office.admin, "people/invite", `{"name":$TEXT,"email":"di@example.com","role":"colleague"}`),
    (office.admin, "people/rename", `{"id":"$BO","name":{"was":"Bo","now":$TEXT}}`),
  ]
  requests.map(((client, route, form)) => {
    body = form
      .replace("$BO", card.recipient.id)
      .replace("$NOTE", card.id)
      .replace("$TEAM", office.design)
      .replace("$TEXT", json.encode(Text(text)))
    reply =
      client.with_header("idempotency-key", "{Random.below(1 << 50)}").post("/_calls/{route}", body)

    // Stet calls an edit's field "text.now", and a form knows it as "text".
    (reply.status(), reply.body.replace(".now", ""))
  })
}

fn check_refused_as_empty(text: Str) {
  play(() => {
    office = Office()
    ann = hire("Ann", office.sales)
    ann.thank(hire("Bo", office.design), "First")
    replies = enter_everywhere(office, ann, text)
    expect replies.map(reply => reply.0) == [400; 7]
    expect replies == enter_everywhere(office, ann, "")
  })
}

const unseen: List<Text> = [
  " ", "\n", "\u{a0}", "\u{2028}", "\u{3000}",  // white space
  "\u{0}", "\u{1b}", "\u{7f}", "\u{9f}",        // control characters
  "\u{ad}", "\u{200b}", "\u{200d}", "\u{2060}", "\u{3164}", "\u{fe0f}", "\u{feff}", "\u{e0041}",
]

type Unseen = Int where 0 <= it < 17
type Blank = List<Unseen> where 1 <= it.size <= 30

test "any mix of unseen characters is refused everywhere, just as an empty text is" (drawn: Blank) {
  check_refused_as_empty(drawn.map(at => unseen[at]).join(""))
}

test "the blanks that people have entered are refused everywhere, just as an empty text is" {
  check_refused_as_empty(each("\u{200b}", "\u{0}", "\u{200e} \u{2060}"))
}

test "a note that has something to see is saved as it was sent" {
  text = each("👩‍👩‍👧", "Thanks\u{200b}", "\u{0} a", "\u{2800}")
  play(() => {
    office = Office()
    (ann, bo) = (hire("Ann", office.sales), hire("Bo", office.design))
    ann.thank(bo, "First")
    _ = ann.client.send(rewording(ann.wall()[0], text))
    ann.thank(bo, text)
    expect ann.wall().map(card => Text(card.text)) == [Text(text), Text(text)]
  })
}

test "each form says what's needed in place of a blank" with test_tabs {
  set_time_limit(2m)
  (address, clicks, field, button, message): (Str, List<Str>, Str, Str, Str) = each(
    ("/overlooked", ["Thank Bo"], "What did they do?", "Post thanks", no_note),
    ("/", ["Change your note to Bo", "Edit"], "Your note", "Save", no_note),
    ("/", ["Options for Bo's note to Ann", "Report"], "Reason", "Report note", no_reason),
    ("/", ["Options for Bo's note to Ann", "Hide"], "Reason", "Hide note", no_reason),
    ("/teams", ["New team"], "Team name", "Add team", no_team_name),
    ("/teams", ["Edit Sales"], "Team name", "Save", no_team_name),
    ("/people", ["Invite someone"], "Their name", "Invite", no_name),
    ("/people", ["Change bo@example.com", "Rename"], "Their name", "Save", no_name),
  )
  play(() => {
    office = Office()
    (ann, bo) = (hire("Ann", office.sales, :manager), hire("Bo", office.design))
    ann.thank(bo)
    bo.thank(ann)
    tab = ann.client.open_tab(address)
    for target in clicks { tab.click(target) }
    if tab.is_visible("Their email") { tab.type("Their email", "cy@example.com") }
    tab.type(field, "\u{200b}")
    tab.click(button)
    expect errors_on(tab) == [Text(message)]
    expect tab.value(field) == "\u{200b}"
  })
}

test "the form for joining refuses a blank name before it asks for a code" with test_tabs {
  play(() => {
    tab = open_tab("/")
    tab.click("Create an account")
    tab.type("Email", "cy@example.com")
    tab.type("Name", "\u{200b}")
    tab.type("Password", "a-password")
    tab.click("Join")
    expect tab.texts(css(".field-error")) == [Text(no_name)]
    expect not tab.is_visible("Code")
  })
}
