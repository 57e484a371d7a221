import server/access_test { Customer }
import server/scenarios { move_clock }
import ./account { joined }
import ./main { play }
import ./playing { bet_as, game_of, pull_a_knot }

// This fails if a user can see or change what's another's. It finds each export by itself.
test "each route keeps users apart" with scenarios {
  set_time_limit(5m)
  access_test.run(play, set_up_users, [
    :shared("/_calls/account/join"),
    // A table's code is its invitation, so these work for whoever has it.
    :shared_input("/_calls/tables/visit /_calls/tables/sit", "code"),
  ])
}

// This is called for each of two users, on one server.
fn set_up_users(name: Str) -> Customer {
  (user, signed_out) = (joined(name), joined("old-{name}"))
  expect signed_out.post("/_calls/sign_out", "").status() == 204
  friend = joined("{name}-2")
  people = [copy user, friend]
  code = game_of(people)
  pull_a_knot(people, code)
  for person in people { bet_as(person, code, :knot, 1) }
  user.send(Server.playing.end_early(code))
  user.send(Server.playing.play_again(code))
  user.send(Server.playing.start_rope(code))
  move_clock(1m)
  friend.send(Server.playing.go_on(code))
  user.send(Server.playing.set_away(code, false))
  Customer { people, refused: [(signed_out, "/_calls/account/my_name")] }
}
