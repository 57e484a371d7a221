import test_tabs { css }
import server/scenarios { becomes_true, stored_rows }
import ../share/showdown { Patter }
import ../share/sight { Tying }
import ./helpers/pages { open_table }
import ./helpers/players { bet_as, end_as, game_of, joined, sight_of, table_of, tie_as }
import ./helpers/ropes { pull_a_knot, tie_loops }
import ./main { play }
import ./playing
import ./tables

with scenarios

test "the talk has each move as rivals see it, and what people say out of turn" with test_tabs {
  play(() => {
    people = [joined("Ann"), joined("Bo")]
    code = game_of(people)
    bo = open_table(people[1], code)
    bo.click("Send")
    expect bo.is_visible("Say something, in up to 200 characters.")
    bo.type("Message", "No lies, Ann")
    bo.click("Send")
    card = copy sight_of(people[0], code).hand[0]
    tie_as(people[0], code, Tying {
      card,
      gap: 0,
      patter: Patter { direction: :left, words: "Never" },
    })

    expected: List<Text> = [
      "Rope 1",
      "You: No lies, Ann",
      "Ann tied {card.color.name} and said “left”. Never",
    ]
    expect becomes_true(1s, () => bo.texts(css(".remark")) == expected)
    expect bo.value("Message") == ""
  })
}

test "what each player says or does is shown under their own name" {
  play(() => {
    people = [joined("Ann"), joined("Bo"), joined("Cy")]
    code = game_of(people)
    tie_loops(people, code, 3)
    for person in people.reversed() { person.send(Server.talk.say(code, "Trust me")) }
    names = people[0].send(Server.talk.remarks_at(code)).map(remark => remark.name)
    expect names == ["Ann", "Ann", "Bo", "Cy", "Cy", "Bo", "Ann"]
  })
}

test "the talk says who ended a game between ropes" with test_tabs {
  play(() => {
    people = [joined("Ann"), joined("Bo")]
    code = game_of(people)
    pull_a_knot(people, code)
    for person in people { bet_as(person, code, :knot, 1) }
    people[0].send(Server.playing.set_away(code, true))
    end_as(people[1], code)
    lasts = people.map(person => open_table(person, code).texts(css(".remark:last-child")))
    expect lasts == [["Bo ended the game."], ["You ended the game."]]
  })
}

test "someone who has no seat can neither talk nor listen" {
  play(() => {
    (ann, bo) = (joined("Ann"), joined("Bo"))
    code = table_of([ann])
    ann.send(Server.talk.say(code, "Hello"))
    expect bo.send(Server.talk.say(code, "Psst")) fails e and e.kind is :forbidden
    expect bo.send(Server.talk.remarks_at(code)).is_empty()
  })
}

test "a table keeps its last 150 remarks, and they go when it does" {
  play(() => {
    ann = joined("Ann")
    code = table_of([ann])
    for _ in 0..152 { ann.send(Server.talk.say(code, "Hello?")) }
    kept = ann.send(Server.talk.remarks_at(code))
    expect kept.size == 150 and kept[0].number == 3 and kept[149].number == 152
    ann.send(Server.tables.leave(code))
    expect stored_rows("talk").is_empty()
  })
}
