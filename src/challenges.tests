import random
import tasks
import server/scenarios { TestClient, kill, start }
import ../share/bets { Challenge }
import ../share/rope { Outcome }
import ./betting
import ./helpers/games { random_last_bet }
import ./helpers/players {
  bet_as, challenge_as, chips_seen_by, game_of, joined, sight_of, start_as, table_of,
}
import ./helpers/ropes { catch_ann_and_doubt_bo, game_with_chips, pull_a_told_knot, ruin_bo }
import ./main { play }
import ./playing
import ./tables

with scenarios

test "a challenge that breaks a rule is refused with the reason, and the bet stays open" {
  play(() => {
    people = [joined("Ann"), joined("Bo"), joined("Cy")]
    code = game_with_chips(people, [10, 6, 10])
    pull_a_told_knot(people, code, "T T ---")
    (bo, di, outsider) = (people[1], joined("Di"), joined("Ed"))
    di.send(Server.tables.sit(code))
    before = sight_of(bo, code)
    for (stake, rival, amount, reason) in [
      (1, "Bo", 1, "You can't challenge yourself."),
      (1, "Cy", 1, "They haven't claimed left or right on this rope."),
      (1, "Di", 1, "They haven't claimed left or right on this rope."),
      (1, id_of(outsider), 1, "They don't have a seat at this table."),
      (5, "Ann", 2, "Your stake and your challenge come to more chips than you have."),
    ] {
      expect challenge_as(bo, code, :knot, stake, rival, amount) fails e and e.message == reason
      expect sight_of(bo, code) == before
    }

    // No `Amount` holds these, so they're written into a call that would have been accepted.
    challenge = Challenge { rival_id: before.seats[0].id, amount: 1 }
    bet = Bet { outcome: :knot, stake: 5, challenge }
    for amount in [0, 4] {
      var call = bo.new_call(Server.playing.bet(code, before.progress, Bet { ..bet, stake: 1 }))
      call.body = call.body.replace(`"amount":1`, `"amount":` + "{amount}")
      expect call.send().contains("Challenge for 1 to 3 chips.") and sight_of(bo, code) == before
    }

    challenge_as(bo, code, :knot, 5, "Ann", 1)
    expect challenge_as(bo, code, :knot, 1, "Ann", 2) fails e
      and e.message == "Your bet is already locked."
    expect bet_as(bo, code, :knot, 5) fails e and e.message == "Your bet is already locked."
    expect sight_of(bo, code).my_bet == bet
    challenge_as(di, code, :knot, 1, "Ann", 3)
  })
}

fn id_of(person: TestClient) -> Text { sight_of(person, table_of([person])).my_id }

test "a challenge can't be added to a bet that's locked" {
  play(() => {
    people = [joined("Ann"), joined("Bo")]
    code = game_of(people)
    pull_a_told_knot(people, code, "L T")
    bet_as(people[1], code, :knot, 2)
    expect challenge_as(people[1], code, :knot, 2, "Ann", 1) fails e
      and e.message == "Your bet is already locked."
  })
}

// ## Settling

test "a liar pays once however many lies they told, and a wrong challenger pays their rival" {
  play(() => {
    people = [joined("Ann"), joined("Bo"), joined("Cy")]
    code = game_of(people)
    pull_a_told_knot(people, code, "LL T T")
    catch_ann_and_doubt_bo(people, code)
    expect chips_seen_by(people[0], code) == [12, 17, 4]
  })
}

test "a liar who has too little hands it out round the table, and the rest is forgiven" {
  play(() => {
    people = [joined("Ann"), joined("Bo"), joined("Cy"), joined("Di")]
    code = ruin_bo(people)
    expect chips_seen_by(people[0], code) == [12, 0, 12, 13]
    start_as(people[0], code)
    expect chips_seen_by(people[0], code) == [12, 1, 12, 13]
  })
}

test "a liar pays for a wrong challenge first, and never pays from what another liar paid them" {
  play(() => {
    people = [joined("Ann"), joined("Bo"), joined("Cy")]
    code = game_with_chips(people, [4, 6, 10])
    pull_a_told_knot(people, code, "L L T")
    challenge_as(people[0], code, :clean, 2, "Bo", 2)
    challenge_as(people[1], code, :clean, 2, "Cy", 3)
    challenge_as(people[2], code, :knot, 1, "Ann", 3)
    expect chips_seen_by(people[0], code) == [1, 0, 16]
  })
}

test "someone who sits out pays or collects, and a challenge outlasts its player's leaving" {
  (script, chips) = each(("L T T", [5, 14, 13]), ("T T T", [15, 8, 9]))
  play(() => {
    people = [joined("Ann"), joined("Bo"), joined("Cy")]
    code = game_of(people)
    pull_a_told_knot(people, code, script)
    people[0].send(Server.playing.set_away(code, true))
    challenge_as(people[2], code, :knot, 1, "Ann", 2)
    people[2].send(Server.playing.set_away(code, true))
    kill()
    start([])
    challenge_as(people[1], code, :knot, 1, "Ann", 3)
    expect chips_seen_by(people[0], code) == chips
  })
}

test "challenges that are locked at the same moment are each settled once" {
  play(() => {
    people = [joined("Ann"), joined("Bo"), joined("Cy")]
    code = game_of(people)
    pull_a_told_knot(people, code, "L T T")
    sight = sight_of(people[0], code)
    calls = [(1, 1), (0, 3), (0, 2)].map(((rival, amount)) => {
      challenge = Challenge { rival_id: sight.seats[rival].id, amount }
      Server.playing.bet(code, sight.progress, Bet { outcome: :knot, stake: 1, challenge })
    })

    // Each player presses the button on two devices.
    replies =
      simulate(only: [], () => tasks.map_index(6, i => people[i % 3].post_call(calls[i % 3])))
    expect replies.count(reply => reply.status() < 300) == 3
    expect chips_seen_by(people[0], code) == [5, 15, 13]
  })
}

// ## A slow model

// Moves the chips in the three steps that NOTES.md gives for a showdown. Returns each seat's chips,
// and what its own challenge gained.
fn settled_by_hand(game: Game, outcome: Outcome) -> List<(Int, Int)> {
  count = game.players.size
  var chips = game.players.map(player => Int(player.chips)), gains = List.filled(count, 0)
  for seat, player in game.players {
    bet = player.bet else continue
    chips[seat] += bet.stake
      * (if bet.outcome != outcome { -1 } else if outcome == :knot { 1 } else { 3 })
  }

  var debts = List.filled(count, List.filled(count, 0))  // by liar, and then by challenger
  for seat, player in game.players {
    challenge = player.bet?.challenge else continue
    rival = challenge.rival_id.to_int() else panic("an id is a seat")
    theirs = game.rope.filter(tied => tied.player_id == challenge.rival_id)
    if theirs.any(tied => tied.patter.direction != tied.card.direction) {
      debts[rival][seat] = challenge.amount
    } else {
      chips[seat] -= challenge.amount
      chips[rival] += challenge.amount
      gains[seat] = -challenge.amount
    }
  }

  for liar, held in copy chips {
    var seat: Int = liar
    for _ in 0..min(held, debts[liar].sum()) {
      seat = (seat + 1) % count
      while debts[liar][seat] == 0 { seat = (seat + 1) % count }
      debts[liar][seat] -= 1
      chips[liar] -= 1
      chips[seat] += 1
      gains[seat] += 1
    }
  }

  List.filled_by(count, seat => (chips[seat], gains[seat]))
}

test "a showdown pays what moving the chips by hand would" (seed: Int) {
  var rng = random.new(seed)
  for _ in 0..50 {
    was = random_last_bet(edit rng)
    var now = copy was
    betting.settle_if_ready(edit now)
    shown = now.showdowns[0]
    expect shown.payouts.map(it => (it.chips, Int(it.challenge_gain)))
      == settled_by_hand(was, shown.outcome)
    for seat, payout in shown.payouts {
      expect now.players[seat].chips == payout.chips == was.players[seat].chips + payout.gain
    }
  }
}
