// A table's page in a tab that's in the background.
import test_tabs { BrowserTab, css }
import server/scenarios { becomes_true, wait }
import ./helpers/pages { headline, open_table }
import ./helpers/players { bet_as, game_of, joined, pull_as, start_as }
import ./helpers/ropes { pull_a_knot, tie_loops }
import ./main { play }
import ./playing

with scenarios, test_tabs

test "a hidden tab's title gains and loses Your move within 15 seconds" {
  play(() => {
    people = [joined("Ann"), joined("Bo"), joined("Cy")]
    code = game_of(people)
    bo = open_table(people[1], code)
    bo.hide()
    wait(1s)
    tie_loops(people, code, 1)
    expect becomes_true(15s, () => bo.title().starts_with("Your move"))
    people[1].send(Server.playing.set_away(code, true))
    expect becomes_true(15s, () => bo.title() == "Table {code} · Knot or Nothing")
  })
}

fn says_my_move(tab: BrowserTab) -> Bool { tab.title().starts_with("Your move") }

test "a hidden tab's title follows every reason to be awaited, however long it has been hidden" {
  hidden_for = each(1s, 8s, 31s, 5m)
  play(() => {
    people = [joined("Ann"), joined("Bo")]
    code = game_of(people)
    tie_loops(people, code, 7)
    ann = open_table(people[0], code)
    ann.hide()
    wait(hidden_for)
    expect not says_my_move(ann)

    pull_as(people[1], code)
    expect becomes_true(15s, () => says_my_move(ann))
    bet_as(people[0], code, :knot, 1)
    expect becomes_true(15s, () => not says_my_move(ann))
    bet_as(people[1], code, :knot, 1)
    expect becomes_true(15s, () => says_my_move(ann))
    start_as(people[0], code)
    expect becomes_true(15s, () => not says_my_move(ann))
    people[1].send(Server.playing.set_away(code, true))
    expect becomes_true(15s, () => says_my_move(ann))

    // The turn stays with Ann, since there's nobody to pass it to.
    people[0].send(Server.playing.set_away(code, true))
    expect becomes_true(15s, () => not says_my_move(ann))
  })
}

test "a hidden tab keeps the undoing and the verdict until someone is there to see them" {
  play(() => {
    people = [joined("Ann"), joined("Bo")]
    code = game_of(people)
    pull_a_knot(people, code)
    bo = open_table(people[1], code)
    bo.hide()
    wait(1s)
    for person in people { bet_as(person, code, :knot, 1) }
    start_as(people[0], code)
    wait(40s)
    expect says_my_move(bo)
    bo.show()
    expect headline(bo) == "Every bet is locked. Behold!"

    expect becomes_true(10s, () => headline(bo).starts_with("A knot!"))
    bo.hide()
    wait(10s)
    bo.show()
    expect bo.texts(css(".gain")) == ["+1", "+1"]
    wait(5.1s)
    expect headline(bo) == "Your turn"
  })
}
