// Making challenges and seeing them settled, through the page.
import test_tabs { BrowserTab, css }
import server/scenarios { wait }
import ./account { joined }
import ./challenges { game_with_chips, pull_a_told_knot }
import ./main { play }
import ./playing { bet_as, game_of, pull_a_knot }
import ./tables { sight_of }

with scenarios, test_tabs

pub fn choose_rival(tab: BrowserTab, name: Str) { tab.click(css(".rival", showing: name)) }

test "the bet form offers the rivals who made a claim, and a locked challenge outlasts a reload" {
  play(() => {
    people = [joined("Ann"), joined("Bo"), joined("Cy"), joined("Di")]
    code = game_of(people)
    pull_a_told_knot(people, code, "L T -- -")
    joined("Ed").send(Server.tables.sit(code))
    people[0].send(Server.playing.set_away(code, true))
    (bo, cy) = (people[1].open_tab("/tables/{code}"), people[2].open_tab("/tables/{code}"))
    expect bo.texts(css(".rival b")) == ["Ann"] and cy.texts(css(".rival b")) == ["Ann", "Bo"]
    expect bo.texts(css(".rivals [aria-pressed=true]")) == ["No challenge"]

    bo.click("Bet on a knot")
    bo.click("Stake 2 chips")
    choose_rival(bo, "Ann")
    bo.click("Challenge for 3 chips")
    expect bo.texts(css(".terms")) == [
      "Win 2 chips if you're right, or lose 2.",
      "Win up to 3 chips if Ann lied, or pay Ann 3 if not.",
    ]

    bo.click("Lock my bet")
    for _ in 0..2 {
      expect bo.is_visible("2 chips on a knot") and bo.is_visible("You challenge Ann for 3 chips.")
      bo.reload()
    }

    wait(1s)
    expect bo.received_text().contains("rival_id") and not cy.received_text().contains("rival_id")
    choose_rival(cy, "Bo")
    cy.click("No challenge")
    cy.click("Bet on a knot")
    cy.click("Lock my bet")
    expect sight_of(people[2], code).my_bet is some(bet) and bet.challenge is none
  })
}

test "a stake and a challenge are only offered if the player can afford both" {
  play(() => {
    people = [joined("Ann"), joined("Bo")]
    code = game_with_chips(people, [10, 4])
    pull_a_told_knot(people, code, "T T")
    bo = people[1].open_tab("/tables/{code}")
    choose_rival(bo, "Ann")
    bo.click("Challenge for 3 chips")
    expect bo.is_disabled("Stake 2 chips")
    bo.click("Challenge for 1 chip")
    bo.click("Stake 2 chips")
    expect bo.is_enabled("Challenge for 2 chips") and bo.is_disabled("Challenge for 3 chips")
    expect bo.is_enabled("Stake 3 chips") and bo.is_disabled("Stake 4 chips")

    bo.click("Challenge for 2 chips")
    bo.click("No challenge")
    bo.click("Stake 4 chips")
    expect bo.is_disabled(css(".rival"))
      and bo.is_visible("Your stake leaves no chip to challenge with.")
    bo.click("Stake 3 chips")
    choose_rival(bo, "Ann")
    expect bo.is_visible("Win up to 1 chip if Ann lied, or pay Ann 1 if not.")
  })
}

test "a rival's record counts ropes and not loops, and only this game's in which they claimed" {
  play(() => {
    people = [joined("Ann"), joined("Bo"), joined("Cy")]
    code = game_of(people)
    for script in ["LL --- T", "T -L T", "L-- --- T"] {
      pull_a_told_knot(people, code, script)
      for person in people { bet_as(person, code, :knot, 1) }
      people[0].send(Server.playing.start_rope(code))
    }

    pull_a_told_knot(people, code, "L L T")
    cy = people[2].open_tab("/tables/{code}")
    expect cy.texts(css(".rival span")) == ["Lied in 2 of 3 ropes", "Lied in 1 of 1 ropes"]

    for person in people { bet_as(person, code, :knot, 1) }
    people[0].send(Server.playing.end_early(code))
    people[0].send(Server.playing.play_again(code))
    people[0].send(Server.playing.start_rope(code))
    pull_a_told_knot(people, code, "L --- T")
    cy.reload()
    expect cy.texts(css(".rival span")) == ["Lied in 0 of 0 ropes"]
  })
}

test "no challenge is offered if no rival has made a claim" {
  play(() => {
    people = [joined("Ann"), joined("Bo")]
    code = game_of(people)
    pull_a_knot(people, code)
    bo = people[1].open_tab("/tables/{code}")
    expect bo.is_visible("Lock my bet") and not bo.is_visible("No challenge")
  })
}
