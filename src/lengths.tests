// The longest note and names. A length counts characters, and "é" takes two bytes.
import test_tabs { css }
import server/scenarios
import ./helpers/office { Cast }
import ./helpers/screens { errors_on, fill_in_thanks }
import ./main { play }

with scenarios, test_tabs

test "a note of 501 characters is refused and stays in its form, whether it's new or reworded" {
  refusal: Text = "Say what they did for you, in up to 500 characters."
  play(() => {
    Cast { ann, .. } = Cast()
    tab = ann.client.open_tab("/")
    fill_in_thanks(tab, "Bo (Design)", "é".repeat(501))
    tab.click("Post thanks")
    expect errors_on(tab) == [refusal] and tab.value("What did they do?") == "é".repeat(501)
    expect ann.wall().is_empty()

    tab.type("What did they do?", "é".repeat(500))
    tab.click("Post thanks")
    saved = ann.wall()
    expect errors_on(tab) == [] and saved.map(card => Text(card.text)) == ["é".repeat(500)]

    tab.click("Change your note to Bo")
    tab.click("Edit")
    tab.type("Your note", "a".repeat(501))
    tab.click("Save")
    expect errors_on(tab) == [refusal] and tab.value("Your note") == "a".repeat(501)
    expect ann.wall() == saved
  })
}

test "a team's name has up to 30 characters, and a person's up to 100" {
  play(() => {
    tab = Cast().mo.client.open_tab("/teams")
    tab.click("New team")
    tab.type("Team name", "é".repeat(31))
    tab.click("Add team")
    expect errors_on(tab) == ["Enter a name of up to 30 characters."]
    tab.type("Team name", "é".repeat(30))
    tab.click("Add team")
    expect tab.texts(css(".team h2")) == ["Design", "é".repeat(30), "Sales", "Support"]

    tab.visit("/people")
    tab.click("Change bo@example.com")
    tab.click("Rename")
    tab.type("Their name", "é".repeat(101))
    tab.click("Save")
    expect errors_on(tab) == ["Enter a name of up to 100 characters."]
    tab.type("Their name", "é".repeat(100))
    tab.click("Save")
    expect tab.texts(css("tbody b")) == ["Admin", "Ann", "Cy", "é".repeat(100), "Mo"]
  })
}
