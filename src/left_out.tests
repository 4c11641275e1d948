// What everyone is told about the notes that were hidden when their month ended.
import calls { Edit }
import test_tabs { BrowserTab, css }
import server/scenarios { move_clock }
import ./helpers/office { Cast, pass_days }
import ./helpers/requests { hidden_notes, hiding_of, restoring }
import ./helpers/screens { column, left_out_mark, words_and_marks }
import ./main { play }
import ./teams
import ./time_zone

with scenarios, test_tabs

fn ranked(tab: BrowserTab) -> List<List<Text>> {
  [column(tab, 2, "b"), column(tab, 4), column(tab, 5)]
}

fn speaks_of_hiding(tab: BrowserTab) -> Bool { tab.screen().contains("hidden") }

test "if a manager hides a rival's notes over the month's end, everyone sees that" {
  play(() => {
    var cast = Cast()
    cast.office.admin.send(Server.teams.move(cast.mo.id, none, cast.office.sales))
    cast.ann.thank(cast.bo, "From Ann")
    cast.cy.thank(cast.bo, "From Cy")
    cast.cy.thank(cast.mo, "For Mo")
    move_clock(14h)
    pass_days(edit cast, 30)  // It's now 23:00 on March 31.
    Cast { bo, cy, mo, .. } = cast
    for card in mo.wall()[1..] { mo.client.send(hiding_of(card)) }
    tab = cy.client.open_tab("/ranking")
    expect tab.is_visible("March 2027") and not speaks_of_hiding(tab)

    _ = mo.client.send(Server.time_zone.change(Edit.of("UTC", "Pacific/Kiritimati")))
    for hidden in hidden_notes(mo.client) { mo.client.send(restoring(hidden)) }
    _ = mo.client.send(Server.time_zone.change(Edit.of("Pacific/Kiritimati", "UTC")))
    tab.reload()
    expect tab.is_visible("April 2027") and not speaks_of_hiding(tab)
    tab.click("Previous month")
    expect ranked(tab) == [["Mo"], ["1"], ["1"]]
    expect tab.is_visible("2 notes were hidden when this month ended, and don't count.")

    tab.visit("/")
    expect words_and_marks(tab) == ["For Mo", left_out_mark, "From Cy", left_out_mark, "From Ann"]
    tab.visit("/colleagues/{bo.id}")
    expect words_and_marks(tab) == [left_out_mark, "From Cy", left_out_mark, "From Ann"]
  })
}

fn check_both_count(cast: Cast, on_wall: [Text]) {
  tab = cast.cy.client.open_tab("/")
  expect words_and_marks(tab) == on_wall
  tab.visit("/ranking?month=2027-03")
  expect ranked(tab) == [["Bo"], ["2"], ["2"]] and not speaks_of_hiding(tab)
  tab.close()
}

test "nothing is said of a note that was only hidden before or after its month's end" {
  play(() => {
    var cast = Cast()
    cast.ann.thank(cast.bo, "From Ann")
    cast.cy.thank(cast.bo, "From Cy")
    cards = cast.mo.wall()
    pass_days(edit cast, 9)
    cast.mo.client.send(hiding_of(cards[1]))
    pass_days(edit cast, 1)
    cast.mo.client.send(restoring(hidden_notes(cast.mo.client)[0]))
    check_both_count(cast, ["From Cy", "From Ann"])

    pass_days(edit cast, 22)  // It's now April 2.
    cast.mo.client.send(hiding_of(cards[0]))
    check_both_count(cast, ["From Ann"])
    pass_days(edit cast, 1)
    cast.mo.client.send(restoring(hidden_notes(cast.mo.client)[0]))
    check_both_count(cast, ["From Cy", "From Ann"])
  })
}

test "a month whose notes were all left out says so, and one that's hidden again has no mark" {
  play(() => {
    var cast = Cast()
    for text in ["A", "B"] { cast.ann.thank(cast.bo, text) }
    cards = cast.mo.wall()
    for card in cards { cast.mo.client.send(hiding_of(card, "Unkind")) }
    pass_days(edit cast, 31)
    Cast { ann, mo, .. } = cast
    for hidden in hidden_notes(mo.client) { mo.client.send(restoring(hidden)) }
    mo.client.send(hiding_of(cards[0], "Unkind"))

    tab = ann.client.open_tab("/ranking")
    tab.click("Previous month")
    expect tab.texts(css("main > p")) == [
      "2 notes were hidden when this month ended, and don't count.",
      "There are no notes from March 2027.",
    ]
    tab.visit("/diagram")
    expect tab.is_visible("April 2027") and tab.is_disabled("Previous month")
    tab.visit("/")
    tab.click("From you")
    expect words_and_marks(tab) == ["Hidden by a manager Unkind", "B", left_out_mark, "A"]
  })
}
