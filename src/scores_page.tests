// A game's scores and earlier ropes, through the page.
import test_tabs { css }
import server/scenarios { TestClient, becomes_true, wait }
import ./helpers/pages { open_table, score_rows }
import ./helpers/players { bet_as, challenge_as, end_as, game_of, joined, start_as, table_of }
import ./helpers/ropes { game_with_chips, pull_a_clean_rope, pull_a_knot, pull_a_told_knot }
import ./main { play }
import ./playing
import ./tables

with scenarios, test_tabs

test "the final scores count chips, right bets and bluffs, and the host can play again" {
  play(() => {
    people = [joined("Ann"), joined("Bo")]
    code = pull_a_clean_rope(people)
    bet_as(people[0], code, :knot, 2)
    bet_as(people[1], code, :clean, 3)
    start_as(people[0], code)
    (ann, bo) = (open_table(people[0], code), open_table(people[1], code))
    expect bo.texts(css(".doing")) == ["Host", "Playing…"]
    pull_a_knot(people, code)
    bet_as(people[0], code, :knot, 5)
    bet_as(people[1], code, :knot, 1)
    wait(20s)
    expect ann.texts(css(".doing")) == ["Host", "Lied 1 of 1"] and not bo.is_visible("End the game")
    expect ann.texts(css(".earlier button")) == ["Rope 1: clean, −2", "Rope 2: knot, +5"]

    ann.click("End the game")
    ann.click("End it")
    expect becomes_true(1s, () => bo.is_visible("Bo wins with 20 chips"))
    expect bo.texts(css("tbody td"))
      == ["1", "Bo", "20", "2", "1", "0", "2", "Ann", "13", "1", "0", "0"]
    expect not bo.is_visible("Play again")

    bo.click("Rope 1: clean, +9")
    expect bo.texts(css("dialog .gain")) == ["−2", "+9"] and bo.count(css("dialog .loop")) == 6
    ann.click("Play again")
    expect becomes_true(1s, () => bo.is_visible("Ann will start a game of 5 ropes."))
  })
}

test "the final scores count right challenges apart from right bets" {
  play(() => {
    people = [joined("Ann"), joined("Bo"), joined("Cy")]
    code = pull_a_clean_rope(people[..2], do_both_bluff: true)
    people[2].send(Server.tables.sit(code))
    challenge_as(people[0], code, :knot, 1, "Bo", 3)
    challenge_as(people[1], code, :clean, 1, "Ann", 1)
    challenge_as(people[2], code, :clean, 1, "Bo", 3)
    end_as(people[0], code)
    ann = open_table(people[0], code)
    expect ann.texts(css("thead th"))
      == ["#", "Player", "Chips", "Right bets", "Bluffs", "Bluffs caught"]
    expect score_rows(ann) == ["1 Cy 16 1 0 1", "2 Ann 11 0 1 1", "3 Bo 8 1 1 1"]
  })
}

test "a bluff counts as caught even if the liar pays nothing, and a wrong challenge doesn't" {
  play(() => {
    people = [joined("Ann"), joined("Bo")]
    code = game_with_chips(people, [10, 3])
    pull_a_told_knot(people, code, "T L")
    challenge_as(people[0], code, :knot, 1, "Bo", 3)
    challenge_as(people[1], code, :clean, 2, "Ann", 1)
    end_as(people[0], code)
    ann = open_table(people[0], code)
    expect ann.texts(css(".result")) == ["Right, 0 paid", "Wrong, 1 paid"]
    expect score_rows(ann) == ["1 Ann 12 1 0 1", "2 Bo 0 0 1 0"]
  })
}

test "a game of seven ropes awaits its host until the last, and is then finished and scored" {
  play(() => {
    people = [joined("Ann"), joined("Bo")]
    code = table_of(people)
    people[0].send(Server.tables.set_length(code, 7))
    ann = people[0].open_tab("/")
    for number in 1..=7 {
      start_as(people[0], code)
      pull_a_knot(people, code)
      bet_as(people[0], code, :knot, 1)
      bet_as(people[1], code, :clean, 1)
      if number == 6 {
        wait(1s)
        expect ann.texts(css(".state, .table-card .badge")) == ["6 of 7 ropes played", "Your move"]
      }
    }

    for pause in [1s, 4m] {
      wait(pause)
      expect ann.texts(css(".state, .table-card .badge")) == ["Finished"]
      ann.reload()
      expect ann.texts(css(".state, .table-card .badge")) == ["Finished"]
    }

    ann.click(css(".table-card"))
    expect score_rows(ann) == ["1 Ann 17 7 0 0", "2 Bo 3 0 0 0"]
    expect ann.texts(css(".earlier button")) == List.filled_by(7, at => "Rope {at + 1}: knot, +1")
  })
}

test "players with equal chips share the win" {
  play(() => {
    people = [joined("Ann"), joined("Bo"), joined("Cy")]
    code = game_of(people)
    pull_a_knot(people, code)
    bet_as(people[0], code, :knot, 1)
    for person in people[1..] { bet_as(person, code, :knot, 3) }
    end_as(people[0], code)
    tab = open_table(people[0], code)
    expect tab.is_visible("Bo and Cy share the win with 13 chips")
    expect tab.texts(css("tbody td:first-child")) == ["1", "1", "3"]
  })
}

test "a host who is ending a game is told who will win, even if a newcomer has more chips" {
  play(() => {
    people = [joined("Ann"), joined("Bo")]
    code = game_of(people)
    pull_a_knot(people, code)
    bet_as(people[0], code, :clean, 3)
    bet_as(people[1], code, :clean, 1)
    joined("Cy").send(Server.tables.sit(code))
    ann = open_table(people[0], code)
    expect ann.texts(css(".chips")) == ["7", "9", "10"]
    ann.click("End the game")
    expect ann.has_text(css("dialog"), "Bo wins with 9 chips")
    ann.click("End it")
    expect ann.texts(css(".winner")) == ["Bo wins with 9 chips"]
  })
}

// Ann and Bo play a game of three knots, as far as their last bets, which will leave them with 9
// and 4 chips. Cy sits down after the last pull.
fn game_that_cy_joins_late(people: [TestClient]) -> Text {
  code = table_of(people[..2])
  people[0].send(Server.tables.set_length(code, 3))
  for number in 1..=3 {
    start_as(people[0], code)
    pull_a_knot(people[..2], code)
    if number == 3 { people[2].send(Server.tables.sit(code)) }
    bet_as(people[0], code, if number == 1 { :knot } else { :clean }, 1)
    bet_as(people[1], code, :clean, 2)
  }

  code
}

test "someone who never bet is left out of the scores, in the lobby too" {
  play(() => {
    people = [joined("Ann"), joined("Bo"), joined("Cy")]
    code = game_that_cy_joins_late(people)
    people[2].send(Server.playing.set_away(code, true))
    ann = open_table(people[0], code)
    for is_in_lobby in [false, true] {
      if is_in_lobby { ann.click("Play again") }
      expect ann.texts(css(".winner")) == ["Ann wins with 9 chips"]
      expect score_rows(ann) == ["1 Ann 9 1 0 0", "2 Bo 4 0 0 0"]
      expect ann.is_visible("Start the first rope") == is_in_lobby
    }
  })
}

test "someone who never bet is left out of the scores, even if a challenge made them richest" {
  play(() => {
    people = [joined("Ann"), joined("Bo"), joined("Cy")]
    code = game_of(people)
    pull_a_told_knot(people, code, "T T T")
    people[2].send(Server.playing.set_away(code, true))
    challenge_as(people[0], code, :knot, 1, "Cy", 3)
    bet_as(people[1], code, :knot, 1)
    ann = open_table(people[0], code)
    expect ann.texts(css(".chips")) == ["8", "11", "13"]
    ann.click("End the game")
    expect ann.has_text(css("dialog"), "Bo wins with 11 chips")
    ann.click("End it")
    expect score_rows(ann) == ["1 Bo 11 1 0 0", "2 Ann 8 1 0 0"]
  })
}

test "a latecomer who bets once is in the scores" {
  play(() => {
    people = [joined("Ann"), joined("Bo"), joined("Cy")]
    code = game_that_cy_joins_late(people)
    bet_as(people[2], code, :clean, 1)
    ann = open_table(people[0], code)
    expect ann.texts(css(".winner")) == ["Ann and Cy share the win with 9 chips"]
    expect score_rows(ann) == ["1 Ann 9 1 0 0", "1 Cy 9 0 0 0", "3 Bo 4 0 0 0"]
  })
}

test "nobody wins a game in which nobody bet, and the host can play again" {
  play(() => {
    people = [joined("Ann"), joined("Bo")]
    code = game_of(people)
    pull_a_knot(people, code)
    for person in people { person.send(Server.playing.set_away(code, true)) }
    ann = open_table(people[0], code)
    ann.click("I'm back")
    wait(1s)
    ann.click("End the game")
    expect ann.has_text(css("dialog"), "Nobody wins, since nobody bet.")
    ann.click("End it")
    wait(1s)
    for is_in_lobby in [false, true] {
      if is_in_lobby { ann.click("Play again") }
      expect ann.texts(css(".winner")) == ["Nobody wins, since nobody bet"]
      expect ann.count(css("table")) == 0 and ann.is_visible("Start the first rope") == is_in_lobby
    }
  })
}
