// Reading and using a table's page.
import test_tabs { BrowserTab, css }

pub fn headline(tab: BrowserTab) -> Text { copy tab.texts(css(".stage h1"))[0] }

pub fn score_rows(tab: BrowserTab) -> List<Text> {
  tab.texts(css("tbody td")).chunks(6).map(row => row.join(" "))
}

pub fn choose_rival(tab: BrowserTab, name: Str) { tab.click(css(".rival", showing: name)) }
