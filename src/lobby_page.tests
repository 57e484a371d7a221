// Gathering at a table, through the page.
import test_tabs { css }
import server/scenarios { becomes_true, wait }
import ./helpers/pages { fits, open_table }
import ./helpers/players { game_of, joined, table_of }
import ./helpers/ropes { tie_loops }
import ./main { play }
import ./playing

with scenarios, test_tabs

test "one friend opens a table, and another finds it by its code and sits down" {
  play(() => {
    (ann, bo) = (joined("Ann").open_tab("/"), joined("Bo").open_tab("/"))
    expect ann.is_visible("You aren't at a table yet.")
    ann.click("Open a table")
    code = copy ann.texts(css(".code"))[0]
    ann.click("Copy the link")
    expect ann.copied() is some(link) and link.ends_with("/tables/{code}") and link.contains("://")

    bo.type("Table code", "XXXXXX")
    bo.click("Find table")
    expect bo.is_visible("There's no table with that code.")
    bo.type("Table code", " {code.lower_ascii()} ")
    bo.click("Find table")
    expect bo.is_visible("Play with Ann")
    bo.click("Take a seat")
    expect becomes_true(1s, () => ann.texts(css(".player")) == ["Ann (you)", "Bo"])
  })
}

test "the host sets the game's length and removes a guest, who can do neither" {
  play(() => {
    people = [joined("Ann"), joined("Bo")]
    code = table_of(people)
    (ann, bo) = (open_table(people[0], code), open_table(people[1], code))
    expect not bo.is_visible("3 ropes") and not bo.is_visible("Remove Ann")
    ann.click("3 ropes")
    expect becomes_true(1s, () => bo.is_visible("Ann will start a game of 3 ropes."))
    ann.click("Remove Bo")
    expect becomes_true(1s, () => bo.is_visible("Take a seat"))
    wait(1s)
    ann.click("Leave the table")
    expect becomes_true(1s, () => ann.is_visible("You aren't at a table yet."))
  })
}

test "the home screen lists tables that wait for a move first, and then the latest" {
  play(() => {
    (ann, bo, cy) = (joined("Ann"), joined("Bo"), joined("Cy"))
    _ = game_of([copy ann, copy bo])
    wait(1s)
    trio = [copy ann, bo, cy]
    tie_loops(trio, game_of(trio), 1)
    wait(1s)
    _ = table_of([ann])
    tab = ann.open_tab("/")
    expect tab.texts(css(".company")) == ["With Bo", "Just you so far", "With Bo and Cy"]
    expect tab.texts(css(".state")) == ["Rope 1 of 5", "Gathering", "Rope 1 of 5"]
    expect tab.texts(css(".table-card .badge")) == ["Your move"]
  })
}

test "the home screen marks a table that waits for someone who is away, and its title doesn't" {
  play(() => {
    people = [joined("Ann"), joined("Bo")]
    code = game_of(people)
    for person in people.reversed() { person.send(Server.playing.set_away(code, true)) }
    expect open_table(people[0], code).title() == "Table {code} · Knot or Nothing"
    expect people[0].open_tab("/").texts(css(".table-card .badge")) == ["Your move"]
    bo = people[1].open_tab("/")
    expect bo.count(css(".table-card")) == 1 and bo.count(css(".table-card .badge")) == 0
  })
}

// This draws W, which is the widest letter, for every place in a code.
type WidestCode {}

WidestCode is Random {
  fn below(self, n: Int) -> Int {
    if n == 20 { 17 } else { Random.below(n) }
  }

  forward bytes
}

fn main_with_widest_code() -> u8 {
  with Random = WidestCode {} { main.main() }
}

test "the widest code fits a small phone wherever it's shown" {
  scenarios.run(main_with_widest_code, () => {
    (ann, bo) = (joined("Ann").open_tab("/"), joined("Bo").open_tab("/"))
    for tab in [copy ann, copy bo] { tab.resize(320, 640) }
    ann.click("Open a table")
    expect ann.texts(css(".code")) == ["WWWWWWWWWW"] and fits(ann, ".share, .code")

    bo.type("Table code", "WWWWWWWWWW")
    expect fits(bo, ".ways-in, .ways-in input")
    bo.click("Find table")
    expect bo.is_visible("Table WWWWWWWWWW") and fits(bo, ".invitation")
    bo.click("Take a seat")

    wait(1s)
    ann.click("Start the first rope")
    expect ann.is_visible("Invite to WWWWWWWWWW") and fits(ann, ".table .row")
    ann.visit("/")
    expect ann.has_text(css(".table-card"), "WWWWWWWWWW") and fits(ann, ".table-card")
  })
}
