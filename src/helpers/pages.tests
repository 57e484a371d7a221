// Reading and using a table's page.
import test_tabs { BrowserTab, css }
import server/scenarios { TestClient, wait }

// `window` is a width and a height, for a test that depends on the layout.
pub fn open_table(person: TestClient, code: Str, window: (Int, Int)? = none) -> BrowserTab {
  tab = person.open_tab("/tables/{code}")
  if window is some((width, height)) {
    tab.resize(width, height)
    wait(1s)
  }

  tab
}

pub fn headline(tab: BrowserTab) -> Text { copy tab.texts(css(".stage h1"))[0] }

pub fn score_rows(tab: BrowserTab) -> List<Text> {
  tab.texts(css("tbody td")).chunks(6).map(row => row.join(" "))
}

pub fn choose_rival(tab: BrowserTab, name: Str) { tab.click(css(".rival", showing: name)) }

// Whether neither the page nor this box scrolls sideways, and any `parts` are inside the box, with
// a margin.
pub fn fits(tab: BrowserTab, box: Str, parts: Str? = none) -> Bool {
  if tab.overflows_horizontally(css("html")) or tab.overflows_horizontally(css(box)) {
    return false
  }

  inner = parts else return true
  outer = tab.bounding_box(css(box))
  tab.bounding_boxes(css(inner)).all(part => {
    part.x >= outer.x + 8.0 and part.x + part.width <= outer.x + outer.width - 8.0
  })
}
