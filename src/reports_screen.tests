// The managers' Reports screen, and its number in the bar.
import test_tabs { BrowserTab, css }
import server/scenarios { becomes_true, wait }
import ./helpers/office { Cast }
import ./helpers/requests { deleting, hiding_of, reporting, rewording }
import ./main { play }
import ./teams

with scenarios, test_tabs

fn count_in_bar(tab: BrowserTab) -> List<Text> {
  tab.texts(css(`header a[href="/reports"] .nav-count`))
}

fn lines_in(tab: BrowserTab, section: Str) -> List<Text> {
  tab.texts(css(".{section} article :is(h3, blockquote, small, p, button)"))
}

test "a manager sees each report with both wordings, and dismisses one" {
  play(() => {
    Cast { ann, bo, cy, mo, .. } = Cast()
    ann.thank(bo, "Thanks for nothing")
    (card, tab) = (ann.wall()[0], mo.client.open_tab("/reports"))
    expect tab.is_visible("No open reports.") and tab.is_visible("No hidden notes.")
    expect count_in_bar(tab) == []
    wait(1h)
    bo.client.send(reporting(card))
    cy.client.send(reporting(card, "Unkind"))
    expect becomes_true(15s, () => count_in_bar(tab) == ["2 open"])
    expect lines_in(tab, "open-reports")[..6] == [
      "From Ann in Sales to Bo in Design", "Thanks for nothing",
      "Reported by Bo, Mar 1, 2027, 10:00 AM", "It's sarcastic", "Dismiss", "Hide",
    ]

    _ = ann.client.send(rewording(card, "Thanks for the slides"))
    tab.click("Dismiss Bo's report on Ann's note to Bo")
    expect count_in_bar(tab) == ["1 open"]
    expect lines_in(tab, "open-reports")[1..6] == [
      "Thanks for nothing", "Since reworded to", "Thanks for the slides",
      "Reported by Cy, Mar 1, 2027, 10:00 AM", "Unkind",
    ]
  })
}

test "a reported note is hidden and restored, and a deleted one can only be dismissed" {
  play(() => {
    Cast { ann, bo, mo, .. } = Cast()
    for text in ["First", "Second"] {
      ann.thank(bo, text)
      bo.client.send(reporting(bo.wall()[0]))
    }

    ann.client.send(deleting(ann.wall()[1]))
    wait(2h)
    tab = mo.client.open_tab("/reports")
    expect tab.texts(css(".quoted, .today, article button"))
      == ["First", "Since deleted", "Dismiss", "Second", "Dismiss", "Hide"]
    tab.click("Hide Ann's note to Bo")
    tab.type("Reason", "Unkind")
    tab.click("Hide note")
    expect count_in_bar(tab) == ["1 open"] and ann.wall().is_empty()
    expect lines_in(tab, "hidden-notes") == [
      "From Ann in Sales to Bo in Design", "Second", "Hidden by Mo, Mar 1, 2027, 11:00 AM",
      "Unkind", "Restore",
    ]

    tab.click("Restore Ann's note to Bo")
    expect tab.is_visible("No hidden notes.") and ann.wall().size == 1
    tab.click("Dismiss Bo's report on Ann's note to Bo")
    expect tab.is_visible("No open reports.") and count_in_bar(tab) == []
  })
}

test "the screen, the bar and a note's menu offer nothing about a manager's own note" {
  play(() => {
    Cast { office, bo, mo, .. } = Cast()
    office.admin.send(Server.teams.move(mo.id, none, office.sales))
    mo.thank(bo)
    bo.client.send(reporting(bo.wall()[0]))
    tab = mo.client.open_tab("/reports")
    expect tab.is_visible("No open reports.") and count_in_bar(tab) == []
    expect count_in_bar(office.admin.open_tab("/")) == ["1 open"]
    tab.click("Wall")
    tab.click("Change your note to Bo")
    expect tab.texts(css("[role=menuitem]")) == ["Edit", "Delete"]
  })
}

test "the lists of reports and of hidden notes each go on where their page ends" {
  play(() => {
    Cast { ann, bo, cy, mo, .. } = Cast()
    for number in 1..=50 {
      ann.thank(bo, "{number}")
      card = ann.wall()[0]
      reporter = if number <= 20 { copy bo.client } else { copy cy.client }
      if number <= 25 { reporter.send(reporting(card)) } else { mo.client.send(hiding_of(card)) }
    }

    tab = mo.client.open_tab("/reports")
    expect count_in_bar(tab) == ["25 open"] and tab.count(css(".quoted")) == 48
    tab.click("Later reports")
    tab.click("Hidden earlier")
    expect tab.texts(css(".quoted")) == ["25", "26"]
    tab.click("Oldest reports")
    expect tab.texts(css(".quoted"))[23..] == ["24", "26"]
    tab.click("Latest hidden")
    expect tab.texts(css(".quoted"))[23..25] == ["24", "50"]
  })
}
