// Opens a data folder that the built server saved in January 2027, at commit 0d0b0c0, when it still
// took floods and blanks. Ann of Sales wrote to Bo of Design a note of only U+200B, and then the
// notes "1" to "60". Bo's name is U+200B too, and so is that of a third, empty team.
import calls { Edit, Seen }
import test_tabs { css }
import server/scenarios { anonymous, checkpoint, kill, move_clock, start }
import ./helpers/accounts { mailed_code, signed_in }
import ./helpers/requests { all_cards, hidden_notes, hiding_of, open_reports, reporting, restoring }
import ./helpers/screens { column, words_on }
import ./main { play_on_saved_data }
import ./notes
import ./reset
import ./teams { TeamDetails }
import ./wall { Filter }

with scenarios

const saved_folder = embed "../test/earlier_release/"

fn play_on_old_data(scene: fn()) {
  play_on_saved_data(saved_folder, () => {
    // A scene hashes passwords its own way, so the saved ones don't match.
    for name in ["admin", "ann"] {
      since = checkpoint()
      anonymous().send(Server.reset.send_link("{name}@example.com"))
      anonymous().send(Server.reset.set_password(mailed_code(name, since), "a-password"))
    }

    scene()
  })
}

test "every note and ranking is as before, and the blanks can be corrected" with test_tabs {
  play_on_old_data(() => {
    tab = signed_in("ann").open_tab("/ranking?month=2027-01")
    expect column(tab, 1) == ["1"] and column(tab, 4) == ["1"] and column(tab, 5) == ["1"]
    tab.visit("/")
    var words = words_on(tab)
    for _ in 0..2 {
      tab.click("Older notes")
      words.extend(words_on(tab))
    }

    expect words.size == 61 and words[..60] == List.filled_by(60, at => Text("{60 - at}"))
    tab.click(css(".note:last-child [aria-haspopup]"))
    tab.click("Edit")
    tab.type("Your note", "Thanks for the slides")
    tab.click("Save")

    board = signed_in("admin").open_tab("/teams")
    board.click(css(".team.teal .heading button"))
    board.type("Team name", "Support")
    board.click("Save")
    board.visit("/people")
    board.click("Change bo@example.com")
    board.click("Rename")
    board.type("Their name", "Bo")
    board.click("Save")

    kill()
    start([])
    tab.reload()
    expect words_on(tab).last() == "Thanks for the slides" and tab.texts(css(".note h3"))[0] == "Bo"
    board.visit("/teams")
    expect board.texts(css(".team h2")) == ["Design", "Sales", "Support"]
  })
}

test "notes that were already saved count toward the limit" {
  play_on_old_data(() => {
    newest = signed_in("ann").send(Server.wall.page(Filter {})).cards[0]
    move_clock(Duration.from_ms(newest.written_at.ms() - checkpoint().at) + 1h)
    expect signed_in("ann").send(Server.notes.write(newest.recipient.id, "Thanks")) fails e
      and e.message.starts_with("You've written 50 notes")
  })
}

test "a team with a blank name can still change its color, or be closed" {
  play_on_old_data(() => {
    admin = signed_in("admin")
    team = admin.send(Server.teams.list()).first_where(it => it.name == "\u{200b}")
      else panic("it was saved")
    details = TeamDetails { name: team.name, color: team.color }
    _ = admin.send(Server.teams.change(team.id, Edit.of(details, TeamDetails {
      ..details,
      color: :green,
    })))

    admin.send(Server.teams.close(Seen.of(teams.TeamTag { ..team, color: :green })))
  })
}

test "an old note can be reported, hidden and restored, even a blank one" {
  play_on_old_data(() => {
    admin = signed_in("admin")
    blank = copy all_cards(admin).last() else panic("it was saved")
    admin.send(reporting(blank))
    expect open_reports(admin).map(it => Text(it.reported_text)) == ["\u{200b}"]
    admin.send(hiding_of(blank))
    admin.send(restoring(hidden_notes(admin)[0]))
    expect open_reports(admin).is_empty() and hidden_notes(admin).is_empty()
  })
}
