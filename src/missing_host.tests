// Going on without a host who has gone, after a game or in the lobby.
import tasks
import test_tabs { css }
import server/scenarios { TestClient, becomes_true, kill, start, wait }
import ./helpers/pages { open_table }
import ./helpers/players {
  away_names, bet_as, end_as, game_of, goes_on_after, joined, sight_of, start_as, table_of,
}
import ./helpers/ropes { pull_a_knot }
import ./main { play }
import ./playing
import ./tables
import ./talk

with scenarios

const too_soon = "Give the host three minutes before you go on."

fn finished_game(people: [TestClient]) -> Text {
  code = game_of(people)
  pull_a_knot(people, code)
  for person in people { bet_as(person, code, :knot, 1) }
  end_as(people[0], code)
  code
}

test "three minutes after a game the others go on without its host, who can take over again"
    with test_tabs {
  play(() => {
    (people, di, stranger) =
      ([joined("Ann"), joined("Bo"), joined("Cy")], joined("Di"), joined("Ed"))
    code = finished_game(people)
    going_on = Server.playing.go_on(code)
    bo = open_table(people[1], code)
    wait(2m)
    people[2].send(Server.talk.say(code, "Ann?"))
    wait(50s)
    expect not bo.is_visible("Go on without them")
    expect people[1].send(going_on) fails e and e.message == too_soon
    wait(20s)
    expect bo.is_visible("Still waiting for Ann.")
    bo.click("Go on without them")
    expect away_names(people[1], code) == ["Ann"]

    wait(1s)
    bo.click("Play again")
    expect bo.is_visible("Remove Cy") and not bo.is_visible("Remove Ann")
    expect people[1].send(Server.tables.remove(code, sight_of(people[0], code).my_id)) fails e
      and e.message == "You can't remove someone who sat down before you."

    ann = open_table(people[0], code)
    ann.click("I'm back")
    expect becomes_true(1s, () => bo.is_visible("Ann will start a game of 5 ropes."))
    wait(2m)
    di.send(Server.tables.sit(code))
    wait(2m)
    expect people[1].send(going_on) fails e and e.message == too_soon
    wait(1m)
    expect bo.is_visible("Go on without them") and ann.count(css(".notice")) == 0
    expect [ann.title(), bo.title()].all(title => title == "Table {code} · Knot or Nothing")
    expect stranger.send(going_on) fails e and e.kind is :forbidden
    expect people[0].send(going_on) fails e and e.message == "The table is waiting for you."
    di.send(going_on)
    expect away_names(di, code) == ["Ann"] and sight_of(people[1], code).am_host()
  })
}

test "a host's three minutes outlast a restart, and a stand-in then has three of their own" {
  is_in_lobby = each(false, true)
  play(() => {
    people = [joined("Ann"), joined("Bo"), joined("Cy")]
    names: List<Text> = ["Ann", "Bo"]
    code = if is_in_lobby { table_of(people) } else { finished_game(people) }
    for passed_over in [1, 2] {
      due = sight_of(people[2], code).moved_at + 3m
      kill()
      wait(1m)
      start([])
      wait(due - Clock.now() - 1s)
      expect people[2].send(Server.playing.go_on(code)) fails e and e.message == too_soon
      wait(1s)
      people[2].send(Server.playing.go_on(code))
      expect away_names(people[2], code) == names[..passed_over]
    }
  })
}

test "when several people go on at once, only the host is passed over" {
  play(() => {
    people = [joined("Ann"), joined("Bo"), joined("Cy"), joined("Di")]
    code = table_of(people)
    wait(3m)
    replies = simulate(
      only: [],
      () => tasks.map_index(3, i => people[i + 1].post_call(Server.playing.go_on(code))),
    )

    expect replies.count(reply => reply.status() < 300) == 1
    expect away_names(people[1], code) == ["Ann"]
  })
}

test "a stand-in can remove an assistant who was there first, and anyone who came later"
    with test_tabs {
  play(() => {
    (ann, bo, cy) = (joined("Ann"), joined("Bo"), joined("Cy"))
    code = table_of([ann])
    ann.send(Server.tables.add_assistant(code))
    for guest in [copy bo, copy cy] { guest.send(Server.tables.sit(code)) }
    for person in [ann, cy] { person.send(Server.playing.set_away(code, true)) }
    tab = open_table(bo, code)
    expect not tab.is_visible("Remove Ann")
    for name in ["Pip", "Cy"] {
      tab.click("Remove {name}")
      wait(1s)
    }

    expect tab.texts(css(".player")) == ["Ann", "Bo (you)"]
  })
}

test "a host's three minutes run from the last move, and a stand-in's minute from their start" {
  play(() => {
    people = [joined("Ann"), joined("Bo"), joined("Cy")]
    (ann, bo, cy) = (people[0], people[1], people[2])
    code = table_of(people)
    wait(2m)
    ann.send(Server.tables.set_length(code, 3))
    wait(2m)
    expect bo.send(Server.tables.set_length(code, 7)) fails e and e.kind is :forbidden
    wait(59s)
    expect bo.send(Server.playing.go_on(code)) fails e and e.message == too_soon
    wait(1s)
    bo.send(Server.playing.go_on(code))

    wait(2m)
    start_as(bo, code)
    expect sight_of(ann, code).hand.size == 6 and sight_of(bo, code).is_my_turn()
    wait(30s)
    ann.send(Server.playing.set_away(code, false))
    expect sight_of(ann, code).am_host() and sight_of(bo, code).is_my_turn()
    goes_on_after(30s, cy, code)
    expect away_names(cy, code) == ["Bo"] and sight_of(cy, code).is_my_turn()
  })
}
