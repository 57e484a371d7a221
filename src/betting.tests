import tasks
import server/scenarios { kill, start }
import ../share/cards { read_cards }
import ../share/showdown { Loop, Patter }
import ../share/sight { Progress }
import ./helpers/players {
  bet_as, chips_seen_by, game_of, joined, play_again_as, sight_of, start_as, table_of,
}
import ./helpers/ropes { pull_a_knot }
import ./main { play }
import ./playing
import ./tables

test "a clean rope pays 3 to 1, and takes the stakes of those who bet on a knot" {
  tied = read_cards("rL gR bL bR gL rR")
    .map(card => Loop { number: 1, card, player_id: "ann", patter: Patter {} })
  players = [Player { id: "ann", name: "Ann" }, Player { id: "bo", name: "Bo", chips: 7 }]
  var game = Game { players, phase: :betting("ann"), rope: tied, moved_at: Moment.epoch() }
  lock(edit game, "ann", Bet { outcome: :clean, stake: 4 })
  lock(edit game, "bo", Bet { outcome: :knot, stake: 5 })
  settle_if_ready(edit game)
  expect game.players.map(player => player.chips) == [22, 2]
  expect game.showdowns[0].payouts.map(it => (it.gain, it.chips)) == [(12, 22), (-5, 2)]
}

test "nothing is shown or paid until the last bet is locked" with scenarios {
  play(() => {
    people = [joined("Ann"), joined("Bo"), joined("Cy")]
    code = game_of(people)
    expect bet_as(people[0], code, :knot, 1) fails e
      and e.message.contains("when the rope is pulled")
    pull_a_knot(people, code)
    bet_as(people[0], code, :knot, 4)
    bet_as(people[1], code, :clean, 2)
    expect bet_as(people[1], code, :knot, 2) fails e and e.message == "Your bet is already locked."
    expect bet_as_stranger(code, sight_of(people[0], code).progress) fails e
      and e.kind is :forbidden

    waiting = sight_of(people[2], code)
    expect waiting.showdowns.is_empty() and waiting.my_bet is none
    expect waiting.seats.map(seat => (seat.has_bet, seat.chips))
      == [(true, 10), (true, 10), (false, 10)]

    bet_as(people[2], code, :knot, 1)
    expect chips_seen_by(people[1], code) == [14, 8, 11]
    expect sight_of(people[1], code).showdowns[0].rope.size == 7
    expect bet_as(people[1], code, :knot, 5) fails e and e.kind is :invalid
  })
}

fn bet_as_stranger(code: Str, seen: Progress) {
  joined("Stranger").send(Server.playing.bet(code, seen, Bet { outcome: :knot, stake: 1 }))
}

test "bets that are locked at the same moment are each paid once" with scenarios {
  play(() => {
    people = [joined("Ann"), joined("Bo"), joined("Cy")]
    code = game_of(people)
    pull_a_knot(people, code)
    betting =
      Server.playing.bet(code, sight_of(people[0], code).progress, Bet { outcome: :knot, stake: 3 })

    // Each player presses the button on two devices.
    replies = simulate(only: [], () => tasks.map_index(6, i => people[i % 3].post_call(betting)))
    expect replies.count(reply => reply.status() < 300) == 3
    expect chips_seen_by(people[0], code) == [13, 13, 13]
  })
}

test "the last bet is paid once, even if the server crashes and it's sent again" with scenarios {
  set_time_limit(5m)
  play(() => {
    people = [joined("Ann"), joined("Bo")]
    code = game_of(people)
    pull_a_knot(people, code)
    bet_as(people[0], code, :clean, 1)
    betting =
      Server.playing.bet(code, sight_of(people[1], code).progress, Bet { outcome: :knot, stake: 5 })
    same_call = people[1].with_header("idempotency-key", "last-bet")
    _ = simulate(() => same_call.post_call(betting))
    same_call.send(betting)
    kill()
    start([])
    expect chips_seen_by(people[0], code) == [9, 15]
  })
}

test "the lead still moves on by one seat after a friend has sat down" with scenarios {
  play(() => {
    people = [joined("Ann"), joined("Bo"), joined("Cy")]
    code = table_of(people[..2])
    var leaders = List<Text>()
    for count in [2, 2, 2, 3, 3] {
      if count > sight_of(people[0], code).seats.size { people[2].send(Server.tables.sit(code)) }
      start_as(people[0], code)
      leaders.append(sight_of(people[0], code).awaited_names())
      pull_a_knot(people[..count], code)
      for person in people[..count] { bet_as(person, code, :knot, 1) }
    }

    expect leaders == ["Ann", "Bo", "Ann", "Bo", "Cy"]
  })
}

test "a whole game: the lead moves on, a broke player gets a chip, and the host can play again"
    with scenarios {
  play(() => {
    (ann, bo) = (joined("Ann"), joined("Bo"))
    people = [copy ann, copy bo]
    code = table_of(people)
    ann.send(Server.tables.set_length(code, 3))
    for leader in [0, 1] {
      start_as(ann, code)
      expect sight_of(ann, code).phase == :tying(sight_of(people[leader], code).my_id)
      pull_a_knot(people, code)
      bet_as(ann, code, :knot, 2)
      bet_as(bo, code, :clean, 5)
      expect play_again_as(ann, code) fails e and e.message.contains("isn't over")
    }

    expect chips_seen_by(ann, code) == [14, 0]
    start_as(ann, code)
    pull_a_knot(people, code)
    expect bet_as(bo, code, :knot, 2) fails e and e.message.contains("more chips than you have")
    bet_as(bo, code, :knot, 1)
    bet_as(ann, code, :knot, 1)
    expect sight_of(bo, code).phase == :over and chips_seen_by(bo, code) == [15, 2]
    expect start_as(ann, code) fails e and e.message == "This game is over."

    expect play_again_as(bo, code) fails e and e.kind is :forbidden
    play_again_as(ann, code)
    expect sight_of(bo, code).phase == :gathering and chips_seen_by(bo, code) == [10, 10]
  })
}
