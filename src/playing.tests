import server/scenarios
import ../share/showdown { Patter }
import ./helpers/players { game_of, joined, pull_as, sight_of, start_as, table_of }
import ./helpers/ropes { tie_loops }
import ./main { play }
import ./tables

with scenarios

test "only the host starts a rope, with company, and not while one is in play" {
  play(() => {
    (ann, bo) = (joined("Ann"), joined("Bo"))
    code = table_of([ann])
    expect start_as(ann, code) fails e and e.message == "It takes two to start a rope."
    bo.send(Server.tables.sit(code))
    expect start_as(bo, code) fails e and e.message == "Only the host can do that."
    start_as(ann, code)
    expect start_as(ann, code) fails e and e.message == "A rope is already in play."
    expect sight_of(ann, code).hand.size == 6 and sight_of(bo, code).hand.size == 6
  })
}

test "a loop goes where it's put, and rivals get its color and patter but not its direction" {
  play(() => {
    people = [joined("Ann"), joined("Bo")]
    code = game_of(people)
    tie_loops(people, code, 2)
    before = sight_of(people[0], code)
    (card, patter) = (before.hand[4], Patter { direction: :left, words: "Trust me" })
    people[0].send(Server.playing.tie(code, before.progress, Tying { card, gap: 1, patter }))

    (mine, theirs) = (sight_of(people[0], code), sight_of(people[1], code))
    expect mine.hand == before.hand[..4] and mine.rope[1].direction == card.direction
    expect theirs.rope.map(tied => tied.number) == [1, 3, 2]
    expect theirs.rope.map(tied => tied.direction is none) == [true, true, false]
    expect theirs.rope[1].color == card.color and theirs.rope[1].patter == patter
  })
}

test "a loop is refused out of turn, from a stranger, off the rope or from a stale screen" {
  play(() => {
    (people, stranger) = ([joined("Ann"), joined("Bo")], joined("Cy"))
    code = game_of(people)
    sight = sight_of(people[0], code)
    tying = Tying { card: sight.hand[5], gap: 0 }
    first_move = Server.playing.tie(code, sight.progress, tying)
    expect people[1].send(first_move) fails e and e.message == "It isn't your turn."
    expect stranger.send(first_move) fails e and e.message.contains("don't have a seat")
    for gap in [-1, 1] {
      expect people[0].send(Server.playing.tie(code, sight.progress, Tying {
        ..tying,
        gap,
      })) fails e and e.message == "That place isn't on the rope."
    }

    tie_loops(people, code, 2)
    expect people[0].send(first_move) fails e
      and e.message.contains("has moved on since you saw it")
  })
}

test "nobody ties a card that they don't hold" {
  play(() => {
    people = [joined("Ann"), joined("Bo")]
    code = game_of(people)
    tie_loops(people, code, 10)
    sight = sight_of(people[0], code)
    card = Card { ..sight.hand[0], direction: sight.hand[0].direction.opposite() }
    expect people[0].send(Server.playing.tie(code, sight.progress, Tying { card, gap: 0 })) fails e
      and e.message == "You don't hold that card."
  })
}

test "a rope is pulled on a turn once it has six loops, and then takes no more" {
  play(() => {
    people = [joined("Ann"), joined("Bo")]
    code = game_of(people)
    tie_loops(people, code, 5)
    expect pull_as(people[1], code) fails e and e.message.contains("until six loops")
    tie_loops(people, code, 1)
    expect pull_as(people[1], code) fails e and e.message == "It isn't your turn."
    pull_as(people[0], code)
    sight = sight_of(people[0], code)
    expect sight.phase == :betting(sight.my_id)
    tying = Tying { card: sight.hand[0], gap: 0 }
    expect people[0].send(Server.playing.tie(code, sight.progress, tying)) fails e
      and e.kind is :forbidden
  })
}

test "a rope of twelve loops has to be pulled" {
  play(() => {
    people = [joined("Ann"), joined("Bo"), joined("Cy")]
    code = game_of(people)
    tie_loops(people, code, 12)
    expect tie_loops(people, code, 1) fails e and e.message.contains("The rope is full")
    pull_as(people[0], code)
  })
}

test "latecomers are dealt in, and nobody gives up a seat or changes the length in mid-game" {
  play(() => {
    (ann, bo) = (joined("Ann"), joined("Bo"))
    code = game_of([copy ann, copy bo])
    for name in ["Cy", "Di", "Ed", "Flo"] {
      guest = joined(name)
      guest.send(Server.tables.sit(code))
      expect sight_of(guest, code).hand.size == 6
    }

    expect bo.send(Server.tables.leave(code)) fails e and e.message.contains("Seats are kept")
    expect ann.send(Server.tables.remove(code, sight_of(bo, code).my_id)) fails e
      and e.message.contains("Seats are kept")
    expect ann.send(Server.tables.set_length(code, 3)) fails e
      and e.message.contains("already begun")
  })
}
