// Telling players apart where there's no room for their names.
import test_tabs { BrowserTab, css }
import server/scenarios { TestClient, wait }
import ./helpers/pages { open_table }
import ./helpers/players { bet_as, end_as, game_of, joined, long_names, play_again_as, start_as }
import ./helpers/ropes { pull_a_knot, pull_loops, tell_the_truth, tie_loops }
import ./main { play }
import ./tables

with scenarios, test_tabs

const ordinary_names: List<Text> = [
  "Ann", "Michelle A", "Michelle B", "Daniel K", "Daniel M", "Florence",
]

test "each seat has its whole name and a number, which its loops and its choice have too" {
  set_time_limit(2m)
  (names, width) = (each(ordinary_names, long_names(place: 8)), each(1280, 375, 320))
  play(() => {
    people = names.map(name => joined(name))
    code = game_of(people)
    pull_loops(people, code, 12, tell_the_truth)
    tab = open_table(people[0], code, window: (width, 800))
    expect tab.texts(css(".seat-name"))[1..] == names[1..]
    expect not tab.overflows_horizontally(css("html, .seat-name"))

    numbers: List<Text> = ["1", "2", "3", "4", "5", "6"]
    expect tab.texts(css(".seats .seat-number")) == numbers
    expect tab.texts(css(".loop .seat-number")) == numbers + numbers
    expect tab.texts(css(".rival .seat-number")) == numbers[1..]

    form = tab.bounding_box(css(".betting"))
    expect width < 1280 or form.y + form.height <= 800.0
  })
}

// Checks that whatever shows one of these names either has room for it, or has a number in front
// that's this player's alone, and that the screen also shows with their whole name.
fn check_names(tab: BrowserTab, names: [Text]) {
  wait(1s)
  expect not tab.overflows_horizontally(css("html, .seat-number"))
  for name in names {
    bare = css(":not(.seat-number + *)", text: name)
    expect tab.count(bare) == 0 or not tab.overflows_horizontally(bare)
  }

  (numbers, labels) = (tab.texts(css(".seat-number")), tab.texts(css(".seat-number + *")))
  expect numbers.size == labels.size
  for at, label in labels {
    for other in 0..at {
      expect (numbers[other] == numbers[at]) == (labels[other] == label)
    }

    if labels[..at].has(label) { continue }
    whole = css(":is(.seats, .payouts) .seat-number + *", text: label)
    expect tab.count(whole) > 0 and not tab.overflows_horizontally(whole)
  }
}

test "on every screen of a table, a name that's cut short still tells its player from the rest" {
  set_time_limit(10m)
  (letter, place) = each(("W", 1), ("W", 8), ("m", 16), ("Ж", 12))
  width = each(320, 700, 1280)
  play(() => {
    names = long_names(letter: letter, place: place)
    var people = names[..5].map(name => joined(name))
    code = game_of(people)
    tie_loops(people, code, 5)
    people.push(joined(names[5]))
    people[5].send(Server.tables.sit(code))
    tab = open_table(people[0], code, window: (width, 800))
    check_names(tab, names)
    pull_loops(people, code, 7, tell_the_truth)
    check_names(tab, names)
    for person in people { bet_as(person, code, :knot, 1) }
    check_names(tab, names)
    tab.click("Skip to the end")

    // The last rope is still shown when the seats change after a game, and in the next game.
    end_as(people[0], code)
    people[1].send(Server.tables.leave(code))
    joined("Newcomer").send(Server.tables.sit(code))
    check_names(tab, names)
    tab.click(css(".earlier button"))
    check_names(tab, names)
    tab.click("Close")
    play_again_as(people[0], code)
    check_names(tab, names)
    wait(5s)
    check_names(tab, names)
    start_as(people[0], code)
    tie_loops([copy people[0], copy people[2]], code, 2)
    check_names(tab, names)
  })
}

// ## Numbers after a game

// Ann, Bo and Cy play a knot that leaves them 11, 13 and 8 chips, and Ann ends the game.
fn game_that_bo_wins(people: [TestClient]) -> Text {
  code = game_of(people)
  pull_a_knot(people, code)
  bet_as(people[0], code, :knot, 1)
  bet_as(people[1], code, :knot, 3)
  bet_as(people[2], code, :clean, 2)
  end_as(people[0], code)
  code
}

test "the last rope's players keep their numbers until the next game, and a newcomer has the next" {
  play(() => {
    people = [joined("Ann"), joined("Bo"), joined("Cy")]
    code = game_that_bo_wins(people)
    people[1].send(Server.tables.leave(code))
    joined("Di").send(Server.tables.sit(code))
    ann = open_table(people[0], code)
    expect ann.texts(css(".seat-name")) == ["You", "Cy", "Di"]
    expect ann.texts(css(".seats .seat-number")) == ["1", "3", "4"]
    expect ann.texts(css(".chips")) == ["11", "8", "10"]
    expect ann.texts(css(".payouts .seat-number")) == ["1", "2", "3"]
    expect ann.texts(css(".winner")) == ["Bo wins with 13 chips"]

    ann.click("Play again")
    ann.click("Start the first rope")
    expect ann.texts(css(".seat-name")) == ["You", "Cy", "Di"]
    expect ann.texts(css(".seats .seat-number")) == ["1", "2", "3"]
  })
}

test "a host who leaves and sits down again keeps their number, but not their place" {
  play(() => {
    people = [joined("Ann"), joined("Bo"), joined("Cy")]
    code = game_that_bo_wins(people)
    people[0].send(Server.tables.leave(code))
    people[0].send(Server.tables.sit(code))
    bo = open_table(people[1], code)
    expect bo.texts(css(".seat-name")) == ["You", "Cy", "Ann"]
    expect bo.texts(css(".seats .seat-number")) == ["2", "3", "1"]

    bo.click("Play again")
    bo.click("Remove Ann")
    expect bo.texts(css(".player")) == ["Bo (you)", "Cy"]
  })
}
