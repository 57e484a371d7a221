// Each person has their own minute, which runs while the table waits for them.
import test_tabs { css }
import server/scenarios { TestClient, becomes_true, kill, start, wait }
import ./helpers/pages { open_table }
import ./helpers/players {
  away_names, bet_as, game_of, goes_on_after, joined, sight_of, start_as, table_of,
}
import ./helpers/ropes { pull_a_knot, tie_loops }
import ./main { play }
import ./playing
import ./tables

with scenarios

fn step_away_and_back(player: TestClient, code: Str) {
  for is_away in [true, false] { player.send(Server.playing.set_away(code, is_away)) }
}

test "a turn's minute runs on while others come and go, and the next player has their own" {
  play(() => {
    (people, di) = ([joined("Ann"), joined("Bo"), joined("Cy")], joined("Di"))
    code = game_of(people)
    for _ in 0..3 {
      wait(15s)
      step_away_and_back(people[2], code)
    }

    wait(5s)
    di.send(Server.tables.sit(code))
    goes_on_after(10s, people[1], code)
    expect away_names(di, code) == ["Ann"] and sight_of(people[1], code).is_my_turn()
    goes_on_after(1m, people[2], code)
    expect away_names(di, code) == ["Ann", "Bo"]
  })
}

test "going on passes over only the bettors whose minute is up, and the page names them"
    with test_tabs {
  play(() => {
    (people, di) = ([joined("Ann"), joined("Bo"), joined("Cy")], joined("Di"))
    code = game_of(people)
    bo = open_table(people[1], code)
    pull_a_knot(people, code)
    wait(45s)
    bet_as(people[1], code, :knot, 2)
    wait(5s)
    di.send(Server.tables.sit(code))
    wait(9s)
    expect not bo.is_visible("Go on without them")
    wait(1s)
    expect bo.texts(css(".notice p")) == ["Still waiting for Ann and Cy."]
    bo.click("Go on without them")
    expect away_names(di, code) == ["Ann", "Cy"] and sight_of(di, code).showdowns.is_empty()

    wait(49s)
    expect not bo.is_visible("Go on without them")
    expect people[1].send(Server.playing.go_on(code)) fails e and e.message.contains("a minute")
    wait(1s)
    expect bo.texts(css(".notice p")) == ["Still waiting for Di."]
    bo.click("Go on without them")
    sight = sight_of(di, code)
    expect sight.showdowns.size == 1 and sight.seats.map(seat => seat.chips) == [10, 12, 10, 10]
  })
}

test "after a minute the table is offered a way on, and whoever was skipped can come back"
    with test_tabs {
  play(() => {
    people = [joined("Ann"), joined("Bo")]
    code = game_of(people)
    (ann, bo) = (open_table(people[0], code), open_table(people[1], code))
    expect ann.title() == "Your move · Knot or Nothing"
    wait(55s)
    expect not bo.is_visible("Go on without them")
    wait(7s)
    expect bo.is_visible("Still waiting for Ann.") and not ann.is_visible("Go on without them")
    bo.click("Go on without them")
    expect bo.is_visible("Your turn") and bo.texts(css(".doing")) == ["Away", "Playing…"]

    wait(2s)
    ann.click("I'm back")
    wait(2s)
    bo.click("Step away")
    expect becomes_true(1s, () => ann.is_visible("Your turn"))
  })
}

test "a host's minute is paused while they're away, and outlasts a restart" {
  play(() => {
    people = [joined("Ann"), joined("Bo"), joined("Cy")]
    code = game_of(people)
    pull_a_knot(people, code)
    for person in people { bet_as(person, code, :knot, 1) }
    wait(20s)
    people[0].send(Server.playing.set_away(code, true))
    wait(10s)
    people[0].send(Server.playing.set_away(code, false))
    back_at = Clock.now()
    kill()
    start([])
    goes_on_after(back_at + 40s - Clock.now(), people[1], code)
    expect sight_of(people[1], code).am_host()
    goes_on_after(50s, people[2], code)
    expect away_names(people[2], code) == ["Ann", "Bo"]
  })
}

test "nobody keeps an assistant thinking by stepping away and back" {
  play(() => {
    people = [joined("Ann"), joined("Bo")]
    code = table_of(people[..1])
    people[0].send(Server.tables.add_assistant(code))
    people[1].send(Server.tables.sit(code))
    start_as(people[0], code)
    tie_loops(people, code, 1)
    for _ in 0..5 {
      wait(1s)
      step_away_and_back(people[0], code)
    }

    expect sight_of(people[1], code).is_my_turn()
  })
}
