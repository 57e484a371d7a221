// A table's page in a tab that's in the background.
import test_tabs { css }
import server/scenarios { becomes_true, wait }
import ./account { joined }
import ./main { play }
import ./playing { bet_as, game_of, tie_loops }

with scenarios, test_tabs

test "a hidden tab's title gains and loses Your move within 15 seconds" {
  play(() => {
    people = [joined("Ann"), joined("Bo"), joined("Cy")]
    code = game_of(people)
    bo = people[1].open_tab("/tables/{code}")
    bo.hide()
    wait(1s)
    tie_loops(people, code, 1)
    expect becomes_true(15s, () => bo.title().starts_with("Your move"))
    people[1].send(Server.playing.set_away(code, true))
    expect becomes_true(15s, () => bo.title() == "Table {code} · Knot or Nothing")
  })
}
