// Ending a game in the middle of a rope.
import tasks
import server/scenarios { TestClient, kill, start, wait }
import ../share/bets { Bet }
import ../share/records
import ../share/sight { Tying }
import ./helpers/players {
  bet_as, chips_seen_by, end_as, game_of, joined, pull_as, sight_of, start_as, table_of,
}
import ./helpers/ropes { game_with_four_loops, pull_a_knot, tie_loops }
import ./main { play }
import ./playing
import ./tables
import ./talk

with scenarios

fn scores(player: TestClient, code: Str) -> List<Text> {
  sight = sight_of(player, code)
  expect sight.phase == :over and sight.rope.is_empty() and sight.hand.is_empty()
  records.standings(sight.showdowns).map(it => "{it.name} {it.chips}")
}

test "only the host ends a game during a rope, or whoever stands in for them" {
  play(() => {
    people = [joined("Ann"), joined("Bo"), joined("Cy")]
    code = game_with_four_loops(people)
    before = sight_of(people[2], code)
    ending = Server.playing.end_early(code, before.chapter())
    for other in [copy people[1], copy people[2], joined("Di")] {
      expect other.send(ending) fails e and e.kind is :forbidden
    }

    expect sight_of(people[2], code) == before and before.is_my_turn()

    people[0].send(Server.playing.set_away(code, true))
    expect people[0].send(ending) fails e and e.kind is :forbidden
    people[1].send(ending)
    kill()
    start([])
    for person in people { expect scores(person, code) == ["Ann 12", "Cy 11", "Bo 7"] }
    expect end_as(people[1], code) fails e and e.message == "There's no game to end."
  })
}

test "a game with no showdown goes back to its lobby, and a move for its rope is refused later" {
  play(() => {
    people = [joined("Ann"), joined("Bo")]
    (ann, code) = (people[0], table_of(people))
    ann.send(Server.tables.set_length(code, 3))
    start_as(ann, code)
    dropped = sight_of(ann, code).progress
    tie_loops(people, code, 2)
    end_as(ann, code)
    lobby = sight_of(people[1], code)
    expect lobby.phase == :gathering and lobby.length == 3 and lobby.last_game.is_empty()
    expect lobby.seats.map(seat => "{seat.name} {seat.chips}") == ["Ann 10", "Bo 10"]

    ann.send(Server.tables.add_assistant(code))
    start_as(ann, code)
    fresh = sight_of(ann, code)
    expect fresh.showdowns.is_empty() and fresh.rope.is_empty() and fresh.is_my_turn()
    expect people.all(person => sight_of(person, code).hand.size == 6)
    expect ann.send(Server.playing.tie(code, dropped, Tying {
      card: fresh.hand[0],
      gap: 0,
    })) fails e and e.message.contains("moved on")
  })
}

test "a pull, a bet or an ending that was sent for a dropped rope is refused on the next" {
  play(() => {
    people = [joined("Ann"), joined("Bo")]
    code = game_of(people)
    pull_a_knot(people, code)
    seen = sight_of(people[0], code).progress
    end_as(people[0], code)
    start_as(people[0], code)
    tie_loops(people, code, 7)
    expect people[1].send(Server.playing.pull(code, seen)) fails e
      and e.message.contains("moved on")
    pull_as(people[1], code)
    for late in [
      Server.playing.bet(code, seen, Bet { outcome: :knot, stake: 1 }),
      Server.playing.end_early(code, :rope(seen.deal)),
    ] {
      expect people[0].send(late) fails e and e.message.contains("moved on")
    }
  })
}

test "an ending outlasts more loops and a pull, but not a rope being shown or started" {
  play(() => {
    people = [joined("Ann"), joined("Bo")]
    code = game_of(people)
    pull_a_knot(people, code)
    for person in people { bet_as(person, code, :knot, 1) }
    expect people[0].send(Server.playing.end_early(code, :rope(1))) fails e
      and e.message.contains("moved on")
    start_as(people[0], code)
    expect people[0].send(Server.playing.end_early(code, :between_ropes(1))) fails e
      and e.message.contains("moved on")
    pull_a_knot(people, code)
    people[0].send(Server.playing.end_early(code, :rope(2)))
    expect scores(people[1], code) == ["Ann 11", "Bo 11"]
  })
}

test "when an ending races with a bet, either the bet is refused or it's paid" {
  play(() => {
    people = [joined("Ann"), joined("Bo")]
    code = game_of(people)
    pull_a_knot(people, code)
    seen = sight_of(people[0], code).progress
    (ending, betting) = simulate(
      only: [],
      () => tasks.all(
        () => people[0].post_call(Server.playing.end_early(code, :rope(seen.deal))),
        () => people[1].post_call(Server.playing.bet(code, seen, Bet { outcome: :knot, stake: 5 })),
      ),
    )

    is_locked = betting.status() < 300
    expect (ending.status() < 300) != is_locked
    if is_locked { bet_as(people[0], code, :knot, 1) }
    expect chips_seen_by(people[0], code) == (if is_locked { [11, 15] } else { [10, 10] })
  })
}

test "an assistant ties nothing more once the game is ended on its turn" {
  play(() => {
    ann = joined("Ann")
    code = table_of([ann])
    ann.send(Server.tables.add_assistant(code))
    start_as(ann, code)
    for _ in 0..3 {
      tie_loops([ann], code, 1)
      wait(3s)
    }

    pull_as(ann, code)
    bet_as(ann, code, :knot, 1)
    wait(3s)
    start_as(ann, code)
    expect sight_of(ann, code).awaited_names() == ["Pip"]
    end_as(ann, code)
    (ended, talk) = (sight_of(ann, code), ann.send(Server.talk.remarks_at(code)))
    expect ended.phase == :over and talk.last()?.deed == :ended_game
    wait(10s)
    expect sight_of(ann, code) == ended and ann.send(Server.talk.remarks_at(code)) == talk
  })
}
