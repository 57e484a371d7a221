import tasks
import server/scenarios { wait }
import ../share/bets { Bet }
import ./helpers/players { bet_as, end_as, game_of, joined, sight_of, start_as }
import ./helpers/ropes { pull_a_knot, tie_loops }
import ./main { play }
import ./playing
import ./tables

with scenarios

test "turns skip a player who is away, until they come back" {
  play(() => {
    people = [joined("Ann"), joined("Bo"), joined("Cy")]
    code = game_of(people)
    tie_loops(people, code, 1)
    people[1].send(Server.playing.set_away(code, true))
    tie_loops(people, code, 3)
    people[1].send(Server.playing.set_away(code, false))
    tie_loops(people, code, 2)
    expect people.map(person => sight_of(person, code).hand.size) == [3, 5, 4]
  })
}

test "when everyone is away, the turn goes to the first to return or arrive" {
  play(() => {
    (people, cy) = ([joined("Ann"), joined("Bo")], joined("Cy"))
    code = game_of(people)
    for person in people { person.send(Server.playing.set_away(code, true)) }
    expect tie_loops(people, code, 1) fails e and e.message.contains("Come back to the table")
    people[0].send(Server.playing.set_away(code, false))
    expect sight_of(people[0], code).seats.map(seat => seat.is_awaited) == [true, false]
    people[0].send(Server.playing.set_away(code, true))
    cy.send(Server.tables.sit(code))
    expect sight_of(cy, code).seats.map(seat => seat.is_awaited) == [false, false, true]
  })
}

test "the others can go on without a slow bettor after a minute, who then stakes nothing" {
  play(() => {
    people = [joined("Ann"), joined("Bo"), joined("Cy")]
    code = game_of(people)
    pull_a_knot(people, code)
    bet_as(people[0], code, :knot, 3)
    going_on = Server.playing.go_on(code)
    wait(58s)
    expect people[0].send(going_on) fails e and e.message.contains("Give them a minute")
    wait(2s)
    expect people[1].send(going_on) fails e and e.message == "The table is waiting for you."
    expect joined("Stranger").send(going_on) fails e and e.kind is :forbidden
    people[0].send(going_on)

    people[1].send(Server.playing.set_away(code, false))
    expect bet_as(people[1], code, :knot, 5) fails e and e.kind is :invalid
    seats = sight_of(people[0], code).seats
    expect seats.map(seat => (seat.chips, seat.is_away)) == [(13, false), (10, false), (10, true)]
  })
}

test "a slow bettor gets no more time by coming back when they never left" {
  play(() => {
    people = [joined("Ann"), joined("Bo")]
    code = game_of(people)
    pull_a_knot(people, code)
    bet_as(people[0], code, :knot, 5)
    wait(50s)
    expect people[1].send(Server.playing.set_away(code, false)) fails e
      and e.message == "You're already here."
    wait(10s)
    people[0].send(Server.playing.go_on(code))
    expect sight_of(people[0], code).seats.map(seat => seat.chips) == [15, 10]
  })
}

test "stepping away doesn't take back a locked bet" {
  play(() => {
    people = [joined("Ann"), joined("Bo")]
    code = game_of(people)
    pull_a_knot(people, code)
    bet_as(people[0], code, :clean, 4)
    people[0].send(Server.playing.set_away(code, true))
    bet_as(people[1], code, :knot, 1)
    expect sight_of(people[1], code).seats.map(seat => seat.chips) == [6, 11]
  })
}

test "the next player stands in for a host who has gone, and can end the game between ropes" {
  play(() => {
    (ann, bo) = (joined("Ann"), joined("Bo"))
    code = game_of([copy ann, copy bo])
    pull_a_knot([copy ann, copy bo], code)
    bet_as(ann, code, :knot, 1)
    expect end_as(ann, code) fails e and e.message.contains("A bet is locked")
    bet_as(bo, code, :knot, 1)
    expect end_as(bo, code) fails e and e.kind is :forbidden

    wait(1m)
    bo.send(Server.playing.go_on(code))
    expect start_as(bo, code) fails e and e.message.contains("It takes two")
    end_as(bo, code)
    ann.send(Server.playing.set_away(code, false))
    expect sight_of(ann, code).am_host() and sight_of(ann, code).phase == :over
  })
}

test "a bet that races with going on is either paid in that showdown or refused" {
  play(() => {
    people = [joined("Ann"), joined("Bo")]
    code = game_of(people)
    pull_a_knot(people, code)
    bet_as(people[0], code, :knot, 1)
    wait(1m)
    late_bet =
      Server.playing.bet(code, sight_of(people[1], code).progress, Bet { outcome: :knot, stake: 5 })
    (_, reply) = simulate(
      only: [],
      () => tasks.all(
        () => people[0].post_call(Server.playing.go_on(code)),
        () => people[1].post_call(late_bet),
      ),
    )

    sight = sight_of(people[0], code)
    expect sight.showdowns.size == 1
    expect sight.seats.map(seat => (seat.chips, seat.is_away))
      == [(11, false), if reply.status() < 300 { (15, false) } else { (10, true) }]
  })
}
