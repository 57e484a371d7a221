import test_tabs { css }
import server/scenarios { TestClient, becomes_true, kill, start, wait }
import ../share/showdown { Patter }
import ../share/sight { Tying }
import ./dealing
import ./helpers/games { moved, small_bet, with_bets }
import ./helpers/pages { open_table }
import ./helpers/players {
  bet_as, end_as, game_of, joined, play_again_as, pull_as, sight_of, start_as, table_of, tie_as,
}
import ./helpers/ropes { pull_a_knot, tie_loops }
import ./main { play }
import ./moves
import ./seeing
import ./tables

// Plays one game among this many assistants, and returns it. Any move that's refused fails the
// test.
fn played_out(count: Int, seed: Int) -> Game {
  var game = Game { players: [], moved_at: Moment.epoch() }, move_count = 0
  for _ in 0..count { add(edit game) }
  while game.phase != :over {
    if not game.is_rope_in_play() { dealing.start_rope(edit game, dealing.shuffled_stock()) }
    mover_id = next_to_move(game)?.id else panic("the game is stuck")
    move_count += 1
    move = choose_move(seeing.sight(game, mover_id), "{seed} {move_count}")
    moves.apply(edit game, mover_id, move, Moment.epoch())
  }

  game
}

test "assistants finish games without a refused move, and their ropes end both ways" {
  set_time_limit(120s)
  count = each(2, 3, 5)
  showdowns = List.filled_by(8, seed => played_out(count, seed)).flat_map(game => game.showdowns)
  expect showdowns.size == 40
  expect showdowns.any(shown => shown.outcome == :clean)
  expect showdowns.any(shown => shown.outcome == :knot)
  expect showdowns.any(shown => shown.rope.any(tied => tied.is_bluff()))
  expect showdowns.any(shown => shown.payouts.any(payout => payout.challenge() is not none))
}

test "one person plays with an assistant, who takes its turn even after a restart"
    with scenarios, test_tabs {
  play(() => {
    ann = joined("Ann")
    code = table_of([ann])
    tab = open_table(ann, code)
    expect tab.is_disabled("Start the first rope")
    tab.click("Add an assistant")
    expect tab.texts(css(".player")) == ["Ann (you)", "Pip"]
    tab.click("Start the first rope")
    tie_loops([ann], code, 1)
    kill()
    start([])
    expect becomes_true(10s, () => sight_of(ann, code).rope.size == 2)
    expect sight_of(ann, code).rope.count(tied => tied.direction is none) == 1
  })
}

// Ann and Bo play a rope with an assistant, making a claim for every loop, and bet 1 on a knot.
fn play_a_rope(people: [TestClient], code: Str, does_ann_lie: Bool) {
  start_as(people[0], code)
  while not sight_of(people[0], code).is_at_showdown() {
    wait(2s)
    for seat, person in people {
      sight = sight_of(person, code)
      if sight.phase is :betting(_) and sight.my_bet is none { bet_as(person, code, :knot, 1) }
      if not sight.is_my_turn() { continue }
      if sight.rope.size >= 6 {
        pull_as(person, code)
        continue
      }

      card = sight.hand[0]
      said = if seat == 0 and does_ann_lie { card.direction.opposite() } else { card.direction }
      tie_as(person, code, Tying { card, gap: 0, patter: Patter { direction: said } })
    }
  }
}

// This opens tables until one leaves Pip with more than any stake, and returns its code.
fn after_two_ropes_of_lies(people: [TestClient]) -> Text {
  loop {
    code = table_of(people)
    people[0].send(Server.tables.add_assistant(code))
    for _ in 0..2 { play_a_rope(people, code, true) }
    if sight_of(people[0], code).seats[2].chips > 5 { return code }
  }
}

test "Pip challenges Ann after two ropes of lies, whether or not she lies in the third"
    with scenarios {
  lies_again = each(true, false)
  play(() => {
    people = [joined("Ann"), joined("Bo")]
    code = after_two_ropes_of_lies(people)
    play_a_rope(people, code, lies_again)
    sight = sight_of(people[0], code)
    pips = sight.showdowns[2].payouts[2]
    expect pips.challenges(sight.my_id) and (pips.challenge_gain > 0) == lies_again
  })
}

test "assistants bet two seconds apart, whatever the people do meanwhile" {
  var game = with_bets([]), times = List<Int>()
  for seat in [1, 2] { game.players[seat].is_assistant = true }
  for id in ["bo", "cy"] {
    game = moved(game, "ann", :set_away(id == "bo"), after: 1s)
    due = next_move_at(game) else panic("an assistant has yet to bet")
    times.push(due.seconds())
    game = moved(game, id, :bet(game.progress(), small_bet), after: due - game.moved_at)
  }

  expect times == [2, 4]
}

test "only the host adds assistants, who never host and don't keep a table open" with scenarios {
  play(() => {
    (ann, bo) = (joined("Ann"), joined("Bo"))
    code = table_of([ann])
    adding = Server.tables.add_assistant(code)
    ann.send(adding)
    bo.send(Server.tables.sit(code))
    expect bo.send(adding) fails e and e.kind is :forbidden
    for _ in 0..3 { ann.send(adding) }
    expect ann.send(adding) fails e and e.message == "This table is full."

    ann.send(Server.tables.leave(code))
    expect sight_of(bo, code).am_host()
    bo.send(Server.tables.leave(code))
    expect bo.send(Server.tables.visit(code)) fails e and e.kind is :not_found
  })
}

test "the host only adds assistants and removes players in the lobby" with scenarios {
  play(() => {
    people = [joined("Ann"), joined("Bo")]
    code = game_of(people)
    adding = Server.tables.add_assistant(code)
    expect people[0].send(adding) fails e and e.message == "The game has already begun."
    pull_a_knot(people, code)
    for person in people { bet_as(person, code, :knot, 1) }
    end_as(people[0], code)
    removing = Server.tables.remove(code, sight_of(people[1], code).my_id)
    expect people[0].send(adding) fails e and e.message == "The game has already begun."
    expect people[0].send(removing) fails e and e.message.contains("only removed in the lobby")
    play_again_as(people[0], code)
    people[0].send(adding)
    people[0].send(removing)
    expect sight_of(people[0], code).seats.map(seat => seat.name) == ["Ann", "Pip"]
  })
}
