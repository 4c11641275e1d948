// Opens a data folder that the server saved in a scene at commit 353318e, when it still took any
// number of reports. Ann of Sales wrote to Bo of Design "In March", which Mo hid on 20 March 2027.
// On 1 April she wrote him the notes "1" to "25", and Cy reported each.
import test_tabs { css }
import server/scenarios { kill, move_clock, start }
import ./helpers/accounts { signed_in }
import ./helpers/requests { hidden_notes, open_reports, report_limit_refusal, reporting, restoring }
import ./helpers/screens { left_out_mark, words_and_marks }
import ./main { play_on_saved_data }
import ./reports
import ./wall { Filter }

with scenarios

const saved_folder = embed "../test/with_reports/"

fn play_in_april(scene: fn()) {
  play_on_saved_data(saved_folder, () => {
    kill()
    move_clock(24h * 33)
    start([])
    scene()
  })
}

test "a month that was already saved says what it left out, though nobody is ranked"
    with test_tabs {
  play_in_april(() => {
    (tab, mo) = (signed_in("cy").open_tab("/ranking"), signed_in("mo"))
    tab.click("Previous month")
    expect tab.is_visible("March 2027") and tab.count(css("tbody tr")) == 0
    expect tab.is_visible("1 note was hidden when this month ended, and doesn't count.")

    was = tab.screen()
    mo.send(restoring(hidden_notes(mo)[0]))
    tab.reload()
    expect tab.screen() == was
    tab.visit("/")
    tab.click("Older notes")
    expect words_and_marks(tab) == ["1", left_out_mark, "In March"]
  })
}

test "reports that were already saved all stay, and count toward the limit" {
  play_in_april(() => {
    (cy, mo) = (signed_in("cy"), signed_in("mo"))
    saved = open_reports(mo)
    expect saved.map(it => "{it.reporter} {it.reported_text}")
      == List.filled_by(25, at => Text("Cy {at + 1}"))

    cards = cy.send(Server.wall.page(Filter {})).cards
    for report in saved[20..] { mo.send(Server.reports.dismiss(report.id)) }
    expect cy.send(reporting(cards[0])) fails e and e.message == report_limit_refusal
    mo.send(Server.reports.dismiss(saved[0].id))
    cy.send(reporting(cards[0]))
    expect cy.send(reporting(cards[1])) fails e and e.message == report_limit_refusal
  })
}
