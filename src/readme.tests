// Follows the example in README.md, step by step.
import test_tabs { css, open_tab }
import server/scenarios { checkpoint }
import ./helpers/accounts { mailed_code, sign_in_by_form }
import ./helpers/screens { column, fill_in_thanks }
import ./main { play }

test "a new server gets from its first sign-in to a note and its ranking"
    with scenarios, test_tabs {
  play(() => {
    (tab, since) = (open_tab("/"), checkpoint())
    sign_in_by_form(tab, "admin", "a-password")
    tab.click("Teams")
    for name in ["Sales", "Design"] {
      tab.click("New team")
      tab.type("Team name", name)
      tab.click("Add team")
    }

    tab.click("People")
    for (name, team) in [("Ann", "Sales"), ("Bo", "Design")] {
      tab.click("Invite someone")
      tab.type("Their name", name)
      tab.type("Their email", "{name.lower_ascii()}@example.com")
      tab.type("Their team", team)
      tab.click("Invite")
    }

    tab.visit("/reset#{mailed_code("ann", since)}")
    tab.type("Password", "anns-own-password")
    tab.click("Set password")
    tab.click("Sign in with it")
    sign_in_by_form(tab, "ann", "anns-own-password")
    fill_in_thanks(tab, "Bo (Design)", "Thanks for fixing my slides.")
    tab.click("Post thanks")

    tab.click("Ranking")
    expect column(tab, 1) == ["1"] and column(tab, 2, "b") == ["Bo"]
    expect column(tab, 4) == ["1"] and column(tab, 5) == ["1"]
    tab.click("See the notes for Bo")
    expect tab.texts(css("article .author, .quoted")) == ["Ann", "Thanks for fixing my slides."]
  })
}
