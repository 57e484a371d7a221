// Starts the server on stores that earlier releases wrote. Ann, Bo and Cy sat down in that order.
import test_tabs { css }
import server/scenarios { TestClient, anonymous, as_user, wait }
import ./account
import ./helpers/pages { open_table }
import ./helpers/players { away_names, bet_as, challenge_as, end_as, goes_on_after, sight_of }
import ./helpers/ropes { tie_loops }
import ./main
import ./playing

with scenarios

const first_store = embed "../test/earlier_release/"
const later_store = embed "../test/before_challenges/"

type Release = first | before_challenges

// The scene begins just after the last move in that release's store.
fn play_on_store_of(release: Release, scene: fn([TestClient])) {
  (store, pause) = if release == :first { (first_store[..], 34s) } else { (later_store[..], 2s) }
  paths = store.map(((name, _)) => "data/{name}")
  files = List.filled_by(paths.size, at => (paths[at][..], store[at].1[..]))
  scenarios.run(main.main, files: files, () => {
    wait(pause)
    scene([signed_in("Ann"), signed_in("Bo"), signed_in("Cy")])
  })
}

// A client's idempotency keys come from its name, and the store remembers those of the first.
fn signed_in(name: Str) -> TestClient {
  as_user("{name} again")
    .with_login(anonymous().post_call(Server.account.sign_in(name, "a-password")))
}

// ## A store from the first release, a second after its last move

const finished_code = "MSMSNS"  // Ann has beaten Bo by 14 chips to 9.
const tying_code = "GJDRTQ"     // Ann has tied the first loop.
const betting_code = "ZPTQLV"   // A knot was pulled 30 seconds before Bo put 3 chips on it.

test "a saved rope is played on, and a saved bet is paid once" {
  play_on_store_of(:first, people => {
    tie_loops(people, tying_code, 3)
    expect people.map(person => sight_of(person, tying_code).hand.size) == [4, 5, 5]
    bet_as(people[0], betting_code, :clean, 2)
    bet_as(people[2], betting_code, :knot, 1)
    expect sight_of(people[0], betting_code).seats.map(seat => seat.chips) == [8, 13, 11]
  })
}

test "a saved rope can be dropped, unless it has a locked bet" {
  play_on_store_of(:first, people => {
    end_as(people[0], tying_code)
    expect sight_of(people[1], tying_code).phase == :gathering
    expect end_as(people[0], betting_code) fails e and e.message.contains("A bet is locked")
  })
}

test "in a saved game, each minute counts from the last move" {
  play_on_store_of(:first, people => {
    people[1].send(Server.playing.set_away(betting_code, true))
    people[1].send(Server.playing.set_away(betting_code, false))
    goes_on_after(59s, people[1], betting_code)
    expect away_names(people[1], betting_code) == ["Ann", "Cy"]
    expect sight_of(people[1], betting_code).seats.map(seat => seat.chips) == [10, 13, 10]
  })
}

test "a saved table is found by its link, or by typing its six letters in lower case"
    with test_tabs {
  play_on_store_of(:first, people => {
    ann = open_table(people[0], finished_code)
    expect ann.texts(css(".winner")) == ["Ann wins with 14 chips"]
    cy = people[2].open_tab("/")
    cy.type("Table code", finished_code.lower_ascii())
    cy.click("Find table")
    expect cy.is_visible("Play with Ann and Bo")
  })
}

// ## A store from the last release that had no challenges

// Everyone has made claims in two ropes, and Ann's were all false. The first left them with 12, 13
// and 9 chips. The second is a knot, and Bo has put 3 chips on that.
const bluffed_code = "ZTCZRXLLZR"

test "a saved rope that has claims on it is paid as before" {
  play_on_store_of(:before_challenges, people => {
    expect sight_of(people[0], bluffed_code).showdowns[0].payouts.map(it => it.gain) == [2, 3, -1]
    for seat in [0, 2] { bet_as(people[seat], bluffed_code, :knot, 1) }
    expect sight_of(people[0], bluffed_code).seats.map(seat => seat.chips) == [13, 16, 10]
  })
}

test "a saved bet has no challenge, and those who have yet to bet may make one" with test_tabs {
  play_on_store_of(:before_challenges, people => {
    expect sight_of(people[1], bluffed_code).my_bet is some(bet) and bet.challenge is none
    expect challenge_as(people[1], bluffed_code, :knot, 3, "Ann", 1) fails e
      and e.message == "Your bet is already locked."
    cy = open_table(people[2], bluffed_code)
    expect cy.texts(css(".rival span")) == ["Lied in 1 of 1 ropes", "Lied in 0 of 1 ropes"]
    challenge_as(people[0], bluffed_code, :knot, 1, "Bo", 2)
    challenge_as(people[2], bluffed_code, :knot, 1, "Ann", 3)
    expect sight_of(people[0], bluffed_code).seats.map(seat => seat.chips) == [8, 18, 13]
  })
}
