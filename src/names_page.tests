// Telling players apart where there's no room for their names.
import test_tabs { BrowserTab, css }
import server/scenarios { TestClient, wait }
import ./account { joined }
import ./challenges { pull_claimed_loops }
import ./main { play }
import ./playing { game_of }

with scenarios, test_tabs

const ordinary_names: List<Text> = [
  "Ann", "Michelle A", "Michelle B", "Daniel K", "Daniel M", "Florence",
]

// Six of the longest names, which are all this letter but at one place.
fn long_names(letter: Str, place: Int) -> List<Text> {
  ["M", "N", "O", "Q", "G", "H"].map(
    odd => "{letter.repeat(place - 1)}{odd}{letter.repeat(16 - place)}"
  )
}

fn open_window(person: TestClient, code: Str, width: Int) -> BrowserTab {
  tab = person.open_tab("/tables/{code}")
  tab.resize(width, 800)
  wait(1s)
  tab
}

test "each seat has its whole name and a number, which its loops and its choice have too" {
  set_time_limit(2m)
  (names, width) = (each(ordinary_names, long_names("W", 8)), each(1280, 375, 320))
  play(() => {
    people = names.map(name => joined(name))
    code = game_of(people)
    pull_claimed_loops(people, code, 12)
    tab = open_window(people[0], code, width)
    expect tab.texts(css(".seat-name"))[1..] == names[1..]
    expect not tab.overflows_horizontally(css("html, .seat-name"))

    numbers: List<Text> = ["1", "2", "3", "4", "5", "6"]
    expect tab.texts(css(".seats .seat-number")) == numbers
    expect tab.texts(css(".loop .seat-number")) == numbers + numbers
    expect tab.texts(css(".rival .seat-number")) == numbers[1..]

    form = tab.bounding_box(css(".betting"))
    expect width < 1280 or form.y + form.height <= 800.0
  })
}
