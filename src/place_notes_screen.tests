import test_tabs { BrowserTab, css }
import server/scenarios { becomes_true, move_clock }
import ./helpers/accounts { signed_in }
import ./helpers/office { Cast, hire }
import ./helpers/requests { deleting, hiding_of }
import ./helpers/screens { column }
import ./main { play }
import ./notes

with scenarios, test_tabs

fn authors_on(tab: BrowserTab) -> List<Text> { tab.texts(css("article .author")) }
fn marked_on(tab: BrowserTab) -> List<Text> { tab.texts(css("article:has(.new-team) .author")) }

test "each row of the ranking leads to its own notes, which are only for reading" {
  play(() => {
    Cast { office, ann, bo, cy, .. } = Cast()
    (al, di) = (hire("Al", office.sales), hire("Di", office.design))
    bo.thank(ann, "To Ann")
    for at, author in [copy di, copy ann, copy al, copy ann, copy cy] {
      author.thank(bo, "Note {at + 1}")
      move_clock(24h)
    }

    tab = ann.client.open_tab("/ranking")
    tab.click("Name")
    expect column(tab, 2, "b") == ["Ann", "Bo"]
    expect column(tab, 7) == ["See the notes", "See the notes"]
    tab.click("See the notes for Bo")
    expect tab.texts(css("h1, hgroup b")) == ["Notes that count for Bo", "March 2027"]
    expect authors_on(tab) == ["Di", "Ann", "Al", "Cy"] and marked_on(tab) == ["Ann", "Cy"]
    expect tab.texts(css("article .badge")) == ["New team", "New team"]
    expect tab.texts(css("article .team-badge")) == ["Design", "Sales", "Sales", "Support"]
    expect tab.texts(css("article small"))
      == ["Mar 1, 2027", "Mar 2, 2027", "Mar 3, 2027", "Mar 5, 2027"]
    expect tab.texts(css("article .quoted")) == ["Note 1", "Note 2", "Note 3", "Note 5"]
    expect tab.count(css("main button")) == 0

    ann.client.send(deleting(ann.wall()[3]))
    expect becomes_true(15s, () => authors_on(tab) == ["Di", "Al", "Ann", "Cy"])
    expect marked_on(tab) == ["Al", "Cy"]

    tab.visit("/ranking/2027-03/{cy.id}")
    expect tab.is_visible("No notes count for them that month.") and authors_on(tab) == []
  })
}

test "a finished month's row leads to that month's notes, and back, without hidden words" {
  play(() => {
    Cast { ann, bo, cy, .. } = Cast()
    ann.thank(bo, "Thanks for nothing")
    cy.thank(bo, "In March")
    card = cy.wall()[1]
    move_clock(24h * 31)
    signed_in("mo").send(hiding_of(card))
    _ = signed_in("cy").send(Server.notes.write(bo.id, "In April"))

    tab = signed_in("bo").open_tab("/ranking")
    tab.click("Previous month")
    tab.click("See the notes for Bo")
    expect authors_on(tab) == ["Ann", "Cy"] and marked_on(tab) == ["Ann", "Cy"]
    expect tab.texts(css("article p, article .quoted")) == ["Hidden by a manager", "In March"]
    tab.click("Back to the ranking")
    expect tab.is_visible("March 2027") and column(tab, 5) == ["2"]
  })
}

test "thirty notes from one team come as 24 and 6, and only the very first is marked" {
  set_time_limit(2m)
  play(() => {
    Cast { office, bo, .. } = Cast()
    names = List.filled_by(30, at => Text("P{at}"))
    for name in names { hire(name, office.sales).thank(bo) }
    tab = bo.client.open_tab("/ranking")
    expect column(tab, 4) == ["1"] and column(tab, 5) == ["30"]
    tab.click("See the notes for Bo")
    expect authors_on(tab) == names[..24] and marked_on(tab) == ["P0"]
    tab.click("Later notes")
    expect authors_on(tab) == names[24..] and marked_on(tab) == []
    expect not tab.is_visible("Later notes")
    tab.click("Oldest notes")
    expect authors_on(tab) == names[..24]
  })
}

test "on a phone, the longest note opens from the ranking, and nothing scrolls sideways" {
  play(() => {
    Cast { ann, bo, .. } = Cast()
    ann.thank(bo, "W".repeat(500))
    tab = ann.client.open_tab("/ranking")
    tab.resize(390, 800)
    expect not tab.overflows_horizontally(css("html, .ranking, tbody tr"))
    tab.click("See the notes for Bo")
    expect tab.texts(css(".quoted")) == ["W".repeat(500)]
    expect not tab.overflows_horizontally(css("html, main, article, .quoted"))
  })
}

test "on a tablet, the link stays when another column is hidden" {
  play(() => {
    Cast { ann, bo, .. } = Cast()
    ann.thank(bo)
    tab = ann.client.open_tab("/ranking")
    tab.resize(900, 800)
    tab.click("Columns")
    tab.click(css("label", text: "People"))
    tab.press("escape")
    expect tab.count(css("tbody tr > *")) == 6
    expect tab.bounding_box("See the notes for Bo").width > 0.0
  })
}
