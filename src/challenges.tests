import server/scenarios { TestClient }
import ../share/bets { Amount, Challenge, Stake }
import ../share/rope { Outcome }
import ../share/showdown { Patter }
import ../share/sight { Tying }
import ./account { joined }
import ./main { play }
import ./playing { bet_as, game_of, on_turn, pull_a_knot, pull_as, tie_as }
import ./tables { sight_of }

with scenarios

// Ties seven loops, which is always a knot, and pulls. Each seat has a word in `script`, with a
// letter for each of its first loops: L for a lie, and - for typed words but no claim. Every other
// loop has a true claim.
pub fn pull_a_told_knot(people: [TestClient], code: Str, script: Str) {
  for gap in 0..7 {
    player = on_turn(people, code)
    sight = sight_of(player, code)
    seat = sight.seats.find_where(it => it.id == sight.my_id) else panic("they have a seat")
    card = sight.hand[0]
    patter = match script.words().list()[seat].bytes.get(6 - sight.hand.size) else 'T' {
      'L' => Patter { direction: card.direction.opposite() }
      '-' => Patter { words: "it faces left" }
      else => Patter { direction: card.direction }
    }

    tie_as(player, code, Tying { card, gap, patter })
  }

  pull_as(on_turn(people, code), code)
}

// Bets and challenges the rival who has this name. Any other name is sent as it is.
pub fn challenge_as(
  player: TestClient,
  code: Str,
  outcome: Outcome,
  stake: Stake,
  rival: Str,
  amount: Amount,
) {
  sight = sight_of(player, code)
  rival_id = sight.seats.first_where(seat => seat.name == rival)?.id else rival
  bet = Bet { outcome, stake, challenge: Challenge { rival_id, amount } }
  player.send(Server.playing.bet(code, sight.progress, bet))
}

// Starts a game, and plays ropes until these people are down to these chips and another has begun.
// Whoever has no more to lose sits a rope out.
pub fn game_with_chips(people: [TestClient], chips: [Int]) -> Text {
  code = game_of(people)
  loop {
    seats = sight_of(people[0], code).seats
    if seats.map(seat => seat.chips) == chips { return code }
    pull_a_knot(people, code)
    for at, person in people {
      if seats[at].chips > chips[at] {
        bet_as(person, code, :clean, min(5, seats[at].chips - chips[at]))
      }

      person.send(Server.playing.set_away(code, true))
    }

    for person in people { person.send(Server.playing.set_away(code, false)) }
    people[0].send(Server.playing.start_rope(code))
  }
}

test "a challenge that breaks a rule is refused with the reason, and the bet stays open" {
  play(() => {
    people = [joined("Ann"), joined("Bo"), joined("Cy")]
    code = game_with_chips(people, [10, 6, 10])
    pull_a_told_knot(people, code, "T T ---")
    (bo, di, outsider) = (people[1], joined("Di"), joined("Ed"))
    di.send(Server.tables.sit(code))
    before = sight_of(bo, code)
    for (stake, rival, amount, reason) in [
      (1, "Bo", 1, "You can't challenge yourself."),
      (1, "Cy", 1, "They haven't claimed left or right on this rope."),
      (1, "Di", 1, "They haven't claimed left or right on this rope."),
      (1, id_of(outsider), 1, "They don't have a seat at this table."),
      (5, "Ann", 2, "Your stake and your challenge come to more chips than you have."),
    ] {
      expect challenge_as(bo, code, :knot, stake, rival, amount) fails e and e.message == reason
      expect sight_of(bo, code) == before
    }

    // No `Amount` holds these, so they're written into a call that would have been accepted.
    challenge = Challenge { rival_id: before.seats[0].id, amount: 1 }
    bet = Bet { outcome: :knot, stake: 5, challenge }
    for amount in [0, 4] {
      var call = bo.new_call(Server.playing.bet(code, before.progress, Bet { ..bet, stake: 1 }))
      call.body = call.body.replace(`"amount":1`, `"amount":` + "{amount}")
      expect call.send().contains("Challenge for 1 to 3 chips.") and sight_of(bo, code) == before
    }

    challenge_as(bo, code, :knot, 5, "Ann", 1)
    expect challenge_as(bo, code, :knot, 1, "Ann", 2) fails e
      and e.message == "Your bet is already locked."
    expect bet_as(bo, code, :knot, 5) fails e and e.message == "Your bet is already locked."
    expect sight_of(bo, code).my_bet == bet
    challenge_as(di, code, :knot, 1, "Ann", 3)
  })
}

fn id_of(person: TestClient) -> Text { sight_of(person, tables.table_of([person])).my_id }

test "a challenge can't be added to a bet that's locked" {
  play(() => {
    people = [joined("Ann"), joined("Bo")]
    code = game_of(people)
    pull_a_told_knot(people, code, "L T")
    bet_as(people[1], code, :knot, 2)
    expect challenge_as(people[1], code, :knot, 2, "Ann", 1) fails e
      and e.message == "Your bet is already locked."
  })
}
