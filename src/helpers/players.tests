// People who call the server, one step at a time, as their page would.
import server/scenarios { TestClient, anonymous, as_user, wait }
import ../../share/bets { Amount, Bet, Challenge, Stake }
import ../../share/rope { Outcome }
import ../../share/sight { Sight, Tying }
import ../account
import ../playing
import ../tables

pub fn joined(name: Str) -> TestClient {
  as_user(name).with_login(anonymous().post_call(Server.account.join(name, "a-password")))
}

// Six of the longest names, which are all this letter but at one place. W is the widest letter.
pub fn long_names(letter: Str = "W", place: Int = 16) -> List<Text> {
  ["M", "N", "O", "Q", "G", "H"].map(
    odd => "{letter.repeat(place - 1)}{odd}{letter.repeat(16 - place)}"
  )
}

// Opens a table as the first of these people, and seats the rest. Returns its code.
pub fn table_of(people: [TestClient]) -> Text {
  code = people[0].send(Server.tables.open())
  for guest in people[1..] { guest.send(Server.tables.sit(code)) }
  code
}

// Seats these people and starts a rope. Returns the table's code.
pub fn game_of(people: [TestClient]) -> Text {
  code = table_of(people)
  start_as(people[0], code)
  code
}

// ## What they see

pub fn sight_of(player: TestClient, code: Str) -> Sight {
  :seated(sight) = player.send(Server.tables.visit(code)) else panic("they have no seat")
  sight
}

pub fn chips_seen_by(player: TestClient, code: Str) -> List<Int> {
  sight_of(player, code).seats.map(seat => seat.chips)
}

pub fn away_names(player: TestClient, code: Str) -> List<Text> {
  sight_of(player, code).seats.filter(seat => seat.is_away).map(seat => seat.name)
}

pub fn on_turn(people: [TestClient], code: Str) -> TestClient {
  found = people.first_where(person => {
    sight = sight_of(person, code)
    sight.phase == :tying(sight.my_id)
  })

  found else panic("it's nobody's turn")
}

// ## Their moves
// Each is sent for the table as this player sees it now.

pub fn start_as(player: TestClient, code: Str) {
  player.send(Server.playing.start_rope(code, sight_of(player, code).chapter()))
}

pub fn end_as(player: TestClient, code: Str) {
  player.send(Server.playing.end_early(code, sight_of(player, code).chapter()))
}

pub fn play_again_as(player: TestClient, code: Str) {
  player.send(Server.playing.play_again(code, sight_of(player, code).chapter()))
}

pub fn tie_as(player: TestClient, code: Str, tying: Tying) {
  player.send(Server.playing.tie(code, sight_of(player, code).progress, tying))
}

pub fn pull_as(player: TestClient, code: Str) {
  player.send(Server.playing.pull(code, sight_of(player, code).progress))
}

pub fn bet_as(player: TestClient, code: Str, outcome: Outcome, stake: Stake) {
  player.send(Server.playing.bet(code, sight_of(player, code).progress, Bet { outcome, stake }))
}

// Bets and challenges the rival who has this name. Any other name is sent as it is.
pub fn challenge_as(
  player: TestClient,
  code: Str,
  outcome: Outcome,
  stake: Stake,
  rival: Str,
  amount: Amount,
) {
  sight = sight_of(player, code)
  rival_id = sight.seats.first_where(seat => seat.name == rival)?.id else rival
  bet = Bet { outcome, stake, challenge: Challenge { rival_id, amount } }
  player.send(Server.playing.bet(code, sight.progress, bet))
}

// Going on is refused a second before this much more time has passed, and accepted once it has.
pub fn goes_on_after(time: Duration, player: TestClient, code: Str) {
  wait(time - 1s)
  expect player.send(Server.playing.go_on(code)) fails e and e.message.contains("a minute")
  wait(1s)
  player.send(Server.playing.go_on(code))
}
