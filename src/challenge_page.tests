// Making challenges and seeing them settled, through the page.
import test_tabs { css }
import server/scenarios { becomes_true, wait }
import ./helpers/pages { choose_rival, headline, open_table }
import ./helpers/players {
  bet_as, challenge_as, end_as, game_of, joined, play_again_as, sight_of, start_as,
}
import ./helpers/ropes {
  catch_ann_and_doubt_bo, game_with_chips, pull_a_knot, pull_a_told_knot, ruin_bo,
}
import ./main { play }
import ./playing
import ./tables

with scenarios, test_tabs

test "the bet form offers the rivals who made a claim, and a locked challenge outlasts a reload" {
  play(() => {
    people = [joined("Ann"), joined("Bo"), joined("Cy"), joined("Di")]
    code = game_of(people)
    pull_a_told_knot(people, code, "L T -- -")
    joined("Ed").send(Server.tables.sit(code))
    people[0].send(Server.playing.set_away(code, true))
    (bo, cy) = (open_table(people[1], code), open_table(people[2], code))
    expect bo.texts(css(".rival b")) == ["Ann"] and cy.texts(css(".rival b")) == ["Ann", "Bo"]
    expect bo.texts(css(".rivals [aria-pressed=true]")) == ["No challenge"]

    bo.click("Bet on a knot")
    bo.click("Stake 2 chips")
    choose_rival(bo, "Ann")
    bo.click("Challenge for 3 chips")
    expect bo.texts(css(".terms")) == [
      "Win 2 chips if you're right, or lose 2.",
      "Win up to 3 chips if Ann lied, or pay Ann 3 if not.",
    ]

    bo.click("Lock my bet")
    for _ in 0..2 {
      expect bo.is_visible("2 chips on a knot") and bo.is_visible("You challenge Ann for 3 chips.")
      bo.reload()
    }

    wait(1s)
    expect bo.received_text().contains("rival_id") and not cy.received_text().contains("rival_id")
    choose_rival(cy, "Bo")
    cy.click("No challenge")
    cy.click("Bet on a knot")
    cy.click("Lock my bet")
    expect sight_of(people[2], code).my_bet is some(bet) and bet.challenge is none
  })
}

test "a stake and a challenge are only offered if the player can afford both" {
  play(() => {
    people = [joined("Ann"), joined("Bo")]
    code = game_with_chips(people, [10, 4])
    pull_a_told_knot(people, code, "T T")
    bo = open_table(people[1], code)
    choose_rival(bo, "Ann")
    bo.click("Challenge for 3 chips")
    expect bo.is_disabled("Stake 2 chips")
    bo.click("Challenge for 1 chip")
    bo.click("Stake 2 chips")
    expect bo.is_enabled("Challenge for 2 chips") and bo.is_disabled("Challenge for 3 chips")
    expect bo.is_enabled("Stake 3 chips") and bo.is_disabled("Stake 4 chips")

    bo.click("Challenge for 2 chips")
    bo.click("No challenge")
    bo.click("Stake 4 chips")
    expect bo.is_disabled(css(".rival"))
      and bo.is_visible("Your stake leaves no chip to challenge with.")
    bo.click("Stake 3 chips")
    choose_rival(bo, "Ann")
    expect bo.is_visible("Win up to 1 chip if Ann lied, or pay Ann 1 if not.")
  })
}

test "a rival's record counts ropes and not loops, and only this game's in which they claimed" {
  play(() => {
    people = [joined("Ann"), joined("Bo"), joined("Cy")]
    code = game_of(people)
    for script in ["LL --- T", "T -L T", "L-- --- T"] {
      pull_a_told_knot(people, code, script)
      for person in people { bet_as(person, code, :knot, 1) }
      start_as(people[0], code)
    }

    pull_a_told_knot(people, code, "L L T")
    cy = open_table(people[2], code)
    expect cy.texts(css(".rival span")) == ["Lied in 2 of 3 ropes", "Lied in 1 of 1 ropes"]

    for person in people { bet_as(person, code, :knot, 1) }
    cy.reload()
    expect cy.texts(css(".doing")) == ["Lied 3 of 4", "Lied 2 of 2", "Lied 0 of 4"]
    end_as(people[0], code)
    play_again_as(people[0], code)
    start_as(people[0], code)
    pull_a_told_knot(people, code, "L --- T")
    cy.reload()
    expect cy.texts(css(".rival span")) == ["No record yet"]
  })
}

test "there's no record on the first rope, and after its verdict two lies count as one rope" {
  play(() => {
    people = [joined("Ann"), joined("Bo"), joined("Cy")]
    code = game_of(people)
    pull_a_told_knot(people, code, "LTL T T")
    cy = open_table(people[2], code)
    expect cy.texts(css(".rival span")) == ["No record yet", "No record yet"]
    for person in people { bet_as(person, code, :knot, 1) }
    wait(1s)
    expect cy.texts(css(".doing")) == ["Host", "", ""]
    cy.click("Skip to the end")
    expect cy.texts(css(".doing")) == ["Lied 1 of 1", "Lied 0 of 1", "Lied 0 of 1"]
  })
}

test "no challenge is offered if no rival has made a claim" {
  play(() => {
    people = [joined("Ann"), joined("Bo")]
    code = game_of(people)
    pull_a_knot(people, code)
    bo = open_table(people[1], code)
    expect bo.is_visible("Lock my bet") and not bo.is_visible("No challenge")
  })
}

test "challenges show while the rope comes undone, and their results wait for the verdict" {
  has_moved_on = each(false, true)
  play(() => {
    people = [joined("Ann"), joined("Bo"), joined("Cy")]
    code = game_of(people)
    pull_a_told_knot(people, code, "LL T T")
    cy = open_table(people[2], code)
    catch_ann_and_doubt_bo(people, code)
    if has_moved_on { start_as(people[0], code) }
    expect becomes_true(1s, () => headline(cy) == "Every bet is locked. Behold!")
    challenges: List<Text> = ["Bo challenged Ann for 3", "You challenged Bo for 2"]
    while not headline(cy).starts_with("A knot!") {
      expect cy.texts(css(".challenge")) == challenges
      expect cy.count(css(".result, .gain, .won, .lost")) == 0
      expect cy.texts(css(".chips")) == ["10", "10", "10"]
      cy.click("Step forward")
    }

    expect cy.texts(css(".challenge")) == challenges
    expect cy.texts(css(".result")) == ["Right, 3 paid", "Wrong, 2 paid"]
    expect cy.texts(css(".gain")) == ["+2", "+7", "−6"]
    expect cy.texts(css(".chips")) == ["12", "17", "4"]

    if not has_moved_on { start_as(people[0], code) }
    pull_a_told_knot(people, code, "T L T")
    wait(6s)
    expect cy.texts(css(".rival b")) == ["Ann", "Bo"]
    expect cy.texts(css(".rival span")) == ["Lied in 1 of 1 ropes", "Lied in 0 of 1 ropes"]

    cy.click("Rope 1: knot, −6")
    expect cy.texts(css("dialog .challenge")) == challenges
    expect cy.texts(css("dialog .result")) == ["Right, 3 paid", "Wrong, 2 paid"]
    expect cy.texts(css("dialog .gain")) == ["+2", "+7", "−6"]
  })
}

test "a challenge that a liar can't pay in full shows as right, with what was really paid" {
  play(() => {
    people = [joined("Ann"), joined("Bo"), joined("Cy"), joined("Di")]
    bo = open_table(people[1], ruin_bo(people))
    expect bo.texts(css(".challenge"))
      == ["Ann challenged you for 3", "Cy challenged you for 1", "Di challenged you for 3"]
    expect bo.texts(css(".result")) == ["Right, 1 paid", "Right, 1 paid", "Right, 2 paid"]
    expect bo.texts(css(".gain")) == ["+2", "−5", "+2", "+3"]
  })
}

test "someone who sat out is shown a gain only if they were challenged, and a gain can be 0" {
  play(() => {
    people = [joined("Ann"), joined("Bo"), joined("Cy")]
    code = game_of(people)
    pull_a_told_knot(people, code, "T T T")
    for person in people[1..] { person.send(Server.playing.set_away(code, true)) }
    challenge_as(people[0], code, :knot, 2, "Bo", 2)
    ann = open_table(people[0], code)
    expect ann.texts(css(".bet")) == ["2 on a knot", "sat out", "sat out"]
    expect ann.texts(css(".gain")) == ["0", "+2"]
  })
}
