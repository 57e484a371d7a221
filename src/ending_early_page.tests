// Ending a game in the middle of a rope, through the page.
import test_tabs { css, role }
import server/scenarios { becomes_true, wait }
import ./helpers/pages { headline, open_table, score_rows }
import ./helpers/players { bet_as, end_as, game_of, joined, start_as, table_of }
import ./helpers/ropes { game_with_chips, game_with_four_loops, pull_a_knot, tie_loops }
import ./main { play }
import ./playing
import ./tables

with scenarios, test_tabs

const put_away = "This rope is put away unseen, with everyone's cards, and doesn't count."
const first_rope_scores: List<Text> = ["1 Ann 12 1 0 0", "2 Cy 11 1 0 0", "3 Bo 7 0 0 0"]

test "only the host is offered the ending, is asked first, and everyone then sees the scores" {
  play(() => {
    people = [joined("Ann"), joined("Bo"), joined("Cy")]
    code = game_with_four_loops(people)
    [ann, bo, cy] = people.map(person => open_table(person, code)) else panic("three")
    expect not bo.is_visible("End the game") and not cy.is_visible("End the game")
    ann.click("End the game")
    expect ann.has_text(css("dialog"), "{put_away} Ann wins with 12 chips.")
    ann.click("Cancel")
    wait(1s)
    expect cy.count(css(".loop")) == 4 and headline(cy) == "Your turn"

    ann.click("End the game")
    ann.click("End it")
    wait(1s)
    for tab in [ann, bo, cy] {
      expect score_rows(tab) == first_rope_scores and tab.count(css(".loop, .notice")) == 0
      expect tab.is_visible("The game was ended during rope 2, which doesn't count.")
      expect tab.count(css(".earlier button")) == 1
    }

    expect bo.texts(css(".remark:last-child")) == ["Ann ended the game."]
    expect cy.texts(css(".doing")) == ["Host", "", ""]
    cy.click("Rope 1: knot, +1")
    expect cy.count(css("dialog .loop")) == 7
    bo.click("Leave the table")
    expect becomes_true(1s, () => ann.texts(css(".seat-name")) == ["You", "Cy"])
  })
}

test "a game that's ended on its first rope goes to the lobby, and the next begins afresh" {
  play(() => {
    people = [joined("Ann"), joined("Bo")]
    code = table_of(people)
    [ann, bo] = people.map(person => open_table(person, code)) else panic("two")
    ann.click("3 ropes")
    ann.click("Start the first rope")
    tie_loops(people, code, 2)
    ann.click("End the game")
    expect ann.has_text(css("dialog"), "{put_away} This game has no scores yet, so everyone goes")
    ann.click("End it")
    wait(1s)
    expect bo.is_visible("Ann will start a game of 3 ropes.") and bo.count(css(".winner")) == 0

    ann.click("Add an assistant")
    ann.click("Start the first rope")
    wait(1s)
    expect bo.is_visible("Rope 1 of 3") and headline(bo) == "Ann's turn"
    expect bo.texts(css(".chips")) == ["10", "10", "10"] and bo.count(css(".loop, .notice")) == 0
    expect bo.count(css(".playing-card")) == 6

    // Its first showdown is acted out as usual.
    ann.click("Step away")
    while not bo.is_visible("Lock my bet") {
      if bo.is_visible("Pull the rope") {
        bo.click("Pull the rope")
      } else if headline(bo) == "Your turn" {
        tie_loops(people[1..], code, 1)
      }

      wait(1s)
    }

    bet_as(people[1], code, :knot, 1)
    expect becomes_true(5s, () => headline(bo) == "Every bet is locked. Behold!")
  })
}

test "the lobby shows the last game's scores again, and doesn't act out its last rope" {
  play(() => {
    people = [joined("Ann"), joined("Bo"), joined("Cy")]
    code = game_with_four_loops(people)
    [ann, bo] = people[..2].map(person => open_table(person, code)) else panic("two")
    end_as(people[0], code)
    wait(1s)
    ann.click("Play again")
    for _ in 0..2 {
      ann.click("Start the first rope")
      wait(1s)
      expect headline(bo) == "Ann's turn" and bo.count(css(".winner, .notice")) == 0
      ann.click("End the game")
      ann.click("End it")
      wait(1s)
      for tab in [ann, bo] {
        expect score_rows(tab) == first_rope_scores
        expect tab.is_visible("These are the last game's final scores.")
      }
    }
  })
}

test "the scores leave out a chip that was given for a dropped rope, and someone who sat down" {
  play(() => {
    people = [joined("Ann"), joined("Bo"), joined("Cy")]
    code = game_with_chips(people, [10, 5, 10])
    pull_a_knot(people, code)
    for (seat, stake) in [(0, 2), (2, 1)] { bet_as(people[seat], code, :knot, stake) }
    bet_as(people[1], code, :clean, 5)
    start_as(people[0], code)
    di = joined("Di")
    di.send(Server.tables.sit(code))
    tie_loops([copy people[2], di], code, 2)
    bo = open_table(people[1], code)
    expect bo.texts(css(".chips")) == ["12", "1", "11", "10"]
    end_as(people[0], code)
    wait(1s)
    expect score_rows(bo) == ["1 Ann 12 1 0 0", "2 Cy 11 1 0 0", "3 Bo 0 0 0 0"]
    expect bo.texts(css(".chips")) == ["12", "0", "11", "10"]
  })
}

test "a stand-in is offered the ending until a bet is locked, which withdraws the question" {
  play(() => {
    people = [joined("Ann"), joined("Bo"), joined("Cy")]
    code = game_of(people)
    pull_a_knot(people, code)
    people[0].send(Server.playing.set_away(code, true))
    [ann, bo] = people[..2].map(person => open_table(person, code)) else panic("two")
    expect not ann.is_visible("End the game")
    bo.click("End the game")
    bet_as(people[2], code, :knot, 1)
    wait(1s)
    expect not bo.is_visible("End it")
    expect bo.is_visible("You can end the game once the bets are paid.")
    expect bo.is_visible("Lock my bet") and not bo.is_visible(role(:button, "End the game"))
  })
}

test "an answer that was left open doesn't end the next game" {
  play(() => {
    people = [joined("Ann"), joined("Bo")]
    code = game_of(people)
    ann = open_table(people[0], code)
    ann.click("End the game")
    ann.hide()
    end_as(people[0], code)
    start_as(people[0], code)
    ann.show()
    wait(1s)
    ann.click("End it")
    expect ann.screen().contains("The game has moved on") and headline(ann) == "Your turn"
  })
}
