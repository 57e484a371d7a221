import server/access_test { Customer }
import server/scenarios { Reply, TestClient, anonymous, kill, move_clock, start }
import server/two_worlds
import ../share/bets { Bet, Challenge }
import ../share/cards { Card, cancels, read_cards }
import ../share/showdown { Patter }
import ../share/sight { Tying }
import ./helpers/players {
  bet_as, challenge_as, end_as, game_of, joined, play_again_as, pull_as, sight_of, table_of,
}
import ./helpers/ropes { game_on_second_rope, pull_a_knot, pull_a_told_knot, tie_loops }
import ./main { play }
import ./playing
import ./tables

// This fails if a user can see or change what's another's. It finds each export by itself.
test "each route keeps users apart" with scenarios, Dealer = CrookedDealer {} {
  set_time_limit(5m)
  access_test.run(play_with_stacked_decks, set_up_users, [
    :shared("/_calls/account/join"),
    // A table's code is its invitation, so these work for whoever has it.
    :shared_input("/_calls/tables/visit /_calls/tables/sit", "code"),
  ])
}

// This is called for each of two users, on one server.
fn set_up_users(name: Str) -> Customer {
  (user, signed_out) = (joined(name), joined("old-{name}"))
  expect signed_out.post("/_calls/sign_out", "").status() == 204
  friend = joined("{name}-2")
  people = [copy user, friend]
  code = game_of(people)
  pull_a_knot(people, code)
  for person in people { bet_as(person, code, :knot, 1) }
  end_as(user, code)
  play_again_as(user, code)

  // A loop that was tied in one run can only be tied in the next if the hands are the same.
  expect deal(user, code, :in_order).status() < 300
  move_clock(1m)
  friend.send(Server.playing.go_on(code))
  user.send(Server.playing.set_away(code, false))
  tie_loops(people, code, 1)
  Customer { people, refused: [(signed_out, "/_calls/account/my_name")] }
}

// The tests below play a scene twice, changing only a secret, and fail if any route then sends a
// rival or a stranger anything different. Cy never bets, so the rope stays hidden throughout.

test "nobody else can tell which way a loop faces, even after the pull" with scenarios {
  set_time_limit(5m)
  two_worlds.run(play, worlds => {
    people = [joined("Ann"), joined("Bo"), joined("Cy")]
    var code = game_of(people)
    while card_held_both_ways(people[0], code) is none { code = game_of(people) }
    card = card_held_both_ways(people[0], code) else panic("they were dealt one")
    turned = Card { ..card, direction: card.direction.opposite() }
    seen = sight_of(people[0], code).progress
    _ = worlds.secretly_either(
      owner: people[0],
      outsiders: [copy people[1], joined("Stranger"), anonymous()],
      () => people[0].post_call(Server.playing.tie(code, seen, Tying { card, gap: 0 })),
      () => people[0].post_call(Server.playing.tie(code, seen, Tying { card: turned, gap: 0 })),
    )

    people[0].send(Server.playing.set_away(code, true))
    pull_a_knot(people[1..], code)
  })
}

// two_worlds only tries going on once it has seen that work.
fn go_on_elsewhere(host: TestClient, guest: TestClient) {
  code = table_of([copy host, copy guest])
  move_clock(3m)
  guest.send(Server.playing.go_on(code))
}

fn card_held_both_ways(player: TestClient, code: Str) -> Card? {
  hand = sight_of(player, code).hand
  hand.first_where(card => hand.any(other => cancels(card, other)))
}

test "nobody else can tell what a locked bet is" with scenarios {
  set_time_limit(5m)
  two_worlds.run(play, worlds => {
    people = [joined("Ann"), joined("Bo"), joined("Cy")]
    code = game_of(people)
    pull_a_knot(people, code)
    seen = sight_of(people[0], code).progress
    _ = worlds.secretly_either(
      owner: people[0],
      outsiders: [copy people[1], joined("Stranger"), anonymous()],
      () => people[0].post_call(Server.playing.bet(code, seen, Bet { outcome: :knot, stake: 1 })),
      () => people[0].post_call(Server.playing.bet(code, seen, Bet { outcome: :clean, stake: 5 })),
    )
  })
}

test "nobody else can tell that someone has challenged, even after they step away" with scenarios {
  set_time_limit(5m)
  two_worlds.run(play, worlds => {
    people = [joined("Ann"), joined("Bo"), joined("Cy"), joined("Di")]
    go_on_elsewhere(people[0], people[1])
    code = game_of(people)
    pull_a_told_knot(people, code, "L T T T")
    people[0].send(Server.playing.set_away(code, true))
    sight = sight_of(people[2], code)
    plain = Bet { outcome: :knot, stake: 1 }
    daring = Bet { ..plain, challenge: Challenge { rival_id: sight.seats[0].id, amount: 2 } }
    _ = worlds.secretly_either(
      owner: people[2],
      outsiders: [copy people[0], copy people[1], joined("Stranger"), anonymous()],
      () => people[2].post_call(Server.playing.bet(code, sight.progress, daring)),
      () => people[2].post_call(Server.playing.bet(code, sight.progress, plain)),
    )

    people[2].send(Server.playing.set_away(code, true))
    challenge_as(people[1], code, :knot, 1, "Ann", 3)
  })
}

test "challenging someone doesn't tell whether they lied, even if it's refused" with scenarios {
  set_time_limit(5m)
  two_worlds.run(play, worlds => {
    people = [joined("Ann"), joined("Bo"), joined("Cy")]
    go_on_elsewhere(people[0], people[1])
    var code = game_of(people)
    while card_held_both_ways(people[0], code) is none { code = game_of(people) }
    card = card_held_both_ways(people[0], code) else panic("they were dealt one")
    truth = Tying { card, gap: 0, patter: Patter { direction: card.direction } }
    lie = Tying { ..truth, card: Card { ..card, direction: card.direction.opposite() } }
    seen = sight_of(people[0], code).progress
    _ = worlds.secretly_either(
      owner: people[0],
      outsiders: [copy people[1], joined("Stranger"), anonymous()],
      () => people[0].post_call(Server.playing.tie(code, seen, truth)),
      () => people[0].post_call(Server.playing.tie(code, seen, lie)),
    )

    people[0].send(Server.playing.set_away(code, true))
    expect challenge_as(people[1], code, :knot, 1, "Ann", 1) fails _
    pull_a_knot(people[1..], code)
    expect challenge_as(people[1], code, :knot, 1, "Cy", 1) fails _
    challenge_as(people[1], code, :knot, 1, "Ann", 3)
    expect challenge_as(people[1], code, :knot, 1, "Ann", 1) fails _
  })
}

// Bo ties the first and the fourth of four loops, and Ann the third. Bo then ends the game for her.
test "nobody else can tell which way a loop faced on a dropped rope, even after a restart"
    with scenarios {
  set_time_limit(5m)
  (seat, earlier_loops, is_restarted) = each((1, 0, true), (0, 2, false))
  two_worlds.run(play, worlds => {
    people = [joined("Ann"), joined("Bo"), joined("Cy")]
    (owner, outsiders) = (people[seat], [copy people[2], joined("Stranger")])
    go_on_elsewhere(people[0], people[2])
    var code = game_on_second_rope(people)
    while card_held_both_ways(owner, code) is none { code = game_on_second_rope(people) }
    card = card_held_both_ways(owner, code) else panic("they were dealt one")
    truth = Tying { card, gap: 0, patter: Patter { direction: card.direction } }
    lie = Tying { ..truth, card: Card { ..card, direction: card.direction.opposite() } }
    tie_loops(people, code, earlier_loops)
    seen = sight_of(owner, code).progress
    _ = worlds.secretly_either(
      owner: owner,
      outsiders: outsiders,
      () => owner.post_call(Server.playing.tie(code, seen, truth)),
      () => owner.post_call(Server.playing.tie(code, seen, lie)),
    )

    tie_loops(people, code, 3 - earlier_loops)
    people[0].send(Server.playing.set_away(code, true))
    end_as(people[1], code)
    for outsider in outsiders {
      expect outsider.send(Server.playing.go_on(code)) fails _
      expect outsider.send(Server.tables.remove(code, sight_of(owner, code).my_id)) fails _
    }

    if is_restarted {
      kill()
      start([])
    }
  })
}

// ## Hands and the stock

type Stacking = shuffled | in_order | reversed

port Dealer {
  stack(how: Stacking)
  gap_for_card(number: Int) -> Int?
}

shared type CrookedDealer { how: Stacking = :shuffled, decks: Int = 0 }

CrookedDealer is Dealer {
  fn stack(edit self, how: Stacking) { (@how, @decks) = (how, 0) }

  // A shuffle puts its nth card in one of n gaps. The first and the fourth seats' decks are in
  // order either way.
  fn gap_for_card(edit self, number: Int) -> Int? {
    if @how == :shuffled or not 1 <= number <= 36 { return none }
    if number == 1 { @decks += 1 }
    if @how == :in_order or @decks is 1 | 4 { number - 1 } else { 0 }
  }
}

type StackedShuffle {}

StackedShuffle is Random {
  fn below(self, n: Int) -> Int { Dealer.gap_for_card(n) else Random.below(n) }

  forward bytes
}

fn stacked_main() -> u8 {
  with Random = StackedShuffle {} { main.main() }
}

fn play_with_stacked_decks(scene: fn()) { scenarios.run(stacked_main, scene) }

fn deal(host: TestClient, code: Str, how: Stacking) -> Reply {
  seen = sight_of(host, code).chapter()
  Dealer.stack(how)
  reply = host.post_call(Server.playing.start_rope(code, seen))
  Dealer.stack(:shuffled)
  reply
}

// The writes that two_worlds makes up are refused as stale before they get any further.
fn try_wrong_moves(player: TestClient, code: Str) {
  sight = sight_of(player, code)
  not_held = Tying { card: read_cards("bR")[0], gap: 0 }
  expect player.send(Server.playing.tie(code, sight.progress, not_held)) fails _
  expect pull_as(player, code) fails _
  expect challenge_as(player, code, :knot, 1, "Bo", 1) fails _
  if sight.phase is :tying(_) { expect bet_as(player, code, :knot, 1) fails _ }
}

// two_worlds can't make up a bet, so this gives it one to copy.
fn bet_elsewhere(people: [TestClient]) {
  code = game_of(people)
  pull_a_told_knot(people, code, "T T T")
  challenge_as(people[0], code, :knot, 1, "Bo", 1)
}

type Stage = dealt | pulled | shown

test "stacking the decks the other way changes every hand but the first and the fourth"
    with scenarios, Dealer = CrookedDealer {} {
  (how, tops) =
    each((Stacking.in_order, "rL rL rL rL rL rL"), (Stacking.reversed, "rL bR bR rL bR bR"))
  play_with_stacked_decks(() => {
    people = List.filled_by(6, number => joined("Guest {number}"))
    code = table_of(people[..3])
    _ = deal(people[0], code, how)
    for latecomer in people[3..] { latecomer.send(Server.tables.sit(code)) }
    expect people.map(person => sight_of(person, code).hand)
      == read_cards(tops).map(card => List.filled(6, card))
  })
}

// Ann's cards are the same in both worlds, and so are the stranger's if they sit down. Bo's, Cy's
// and the rest of the stock are not.
test "nobody else can tell what a hand or the stock holds, even after the showdown"
    with scenarios, Dealer = CrookedDealer {} {
  set_time_limit(5m)
  stage = each(Stage.dealt, :pulled, :shown)
  two_worlds.run(play_with_stacked_decks, worlds => {
    people = [joined("Ann"), joined("Bo"), joined("Cy")]
    go_on_elsewhere(people[1], people[0])
    if stage == :dealt { bet_elsewhere(people) }
    code = table_of(people)
    _ = worlds.secretly_either(
      owner: people[1],
      outsiders: [copy people[0], joined("Stranger"), anonymous()],
      () => deal(people[0], code, :in_order),
      () => deal(people[0], code, :reversed),
    )

    expect sight_of(people[0], code).hand == read_cards("rL ".repeat(6))
    expect sight_of(people[1], code).hand.size == 6
    try_wrong_moves(people[0], code)
    if stage == :dealt { return }

    // A rival's loop would show its color, so Ann ties them all.
    for rival in people[1..] { rival.send(Server.playing.set_away(code, true)) }
    tie_loops(people[..1], code, 6)
    pull_as(people[0], code)
    for rival in people[1..] {
      rival.send(Server.playing.set_away(code, false))
      bet_as(rival, code, :knot, 1)
    }

    try_wrong_moves(people[0], code)
    if stage == :shown { bet_as(people[0], code, :knot, 1) }
  })
}
