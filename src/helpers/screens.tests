// Reading what a tab shows, and filling in its forms.
import test_tabs { BrowserTab, css, role }

pub const left_out_mark = "Hidden when its month ended, so it doesn't count."

pub fn words_on(tab: BrowserTab) -> List<Text> { tab.texts(css(".note .words")) }

// Each card's words, followed by its mark if it has one.
pub fn words_and_marks(tab: BrowserTab) -> List<Text> { tab.texts(css(".note > p")) }

// The cells in one column of a table, counting from 1, or else the `inner` element of each.
pub fn column(tab: BrowserTab, number: Int, inner: Str = "") -> List<Text> {
  tab.texts(css("tbody tr > :nth-child({number}) {inner}"))
}

pub fn errors_on(tab: BrowserTab) -> List<Text> { tab.texts(css(".field-error, .form-error")) }

pub fn fill_in_thanks(tab: BrowserTab, label: Str, text: Str) {
  tab.type("Who helped you?", label.first_bytes(2))
  tab.click(role(:option, label))
  tab.type("What did they do?", text)
}
