// Seeing a rope through to its verdict while the table moves on, through the page.
import test_tabs { BrowserTab, css }
import server/scenarios { TestClient, becomes_true, wait }
import ./helpers/pages { headline, open_table }
import ./helpers/players { bet_as, end_as, game_of, joined, play_again_as, start_as, table_of }
import ./helpers/ropes { pull_a_clean_rope, pull_a_knot }
import ./main { play }
import ./tables

with scenarios, test_tabs

// Ann, Bo and Cy have a rope to bet on that will come clean in three steps. Ann led it.
fn clean_rope_for_three(people: [TestClient]) -> Text {
  code = pull_a_clean_rope(people[..2])
  people[2].send(Server.tables.sit(code))
  code
}

fn notice(tab: BrowserTab) -> List<Text> { tab.texts(css(".notice p")) }

test "when the host starts the next rope, the others watch the last to its end, or catch up" {
  play(() => {
    people = [joined("Ann"), joined("Bo"), joined("Cy")]
    code = clean_rope_for_three(people)
    [ann, bo, cy] = people.map(person => open_table(person, code)) else panic("three")
    for at, person in people {
      bet_as(person, code, if at == 0 { :knot } else { :clean }, at + 1)
    }

    wait(1s)
    ann.click("Skip to the end")
    ann.click("Start rope 2")
    expect headline(ann) == "Bo's turn" and notice(ann).is_empty()

    wait(1s)
    expect headline(bo) == "Every bet is locked. Behold!"
    expect notice(bo) == ["The table has moved on, and it's your move."]
    expect notice(cy) == ["The table has moved on. It isn't your move."]
    cy.click("Catch up")
    expect headline(cy) == "Bo's turn" and cy.is_visible("Rope 2 of 5") and notice(cy).is_empty()

    for color in ["blue", "gold", "red"] {
      expect becomes_true(2s, () => headline(bo) == "Two {color} loops cancel…")
      expect bo.is_visible("Rope 1 of 5") and bo.texts(css(".chips")) == ["10", "10", "10"]
    }

    expect becomes_true(2s, () => headline(bo) == "Nothing! The rope comes clean.")
    wait(4.5s)
    expect bo.texts(css(".gain")) == ["−1", "+6", "+9"]
    expect bo.texts(css(".chips")) == ["9", "16", "19"]
    wait(0.6s)
    expect headline(bo) == "Your turn" and bo.is_visible("Rope 2 of 5") and notice(bo).is_empty()
  })
}

test "after Play again, the last rope is still undone, and the lobby shows the final scores" {
  play(() => {
    people = [joined("Ann"), joined("Bo"), joined("Cy")]
    code = table_of(people)
    people[0].send(Server.tables.set_length(code, 3))
    (ann, bo) = (open_table(people[0], code), open_table(people[1], code))
    for number, stake in [1, 1, 2] {
      start_as(people[0], code)
      pull_a_knot(people, code)
      bet_as(people[0], code, :knot, stake)
      bet_as(people[1], code, if number == 1 { :knot } else { :clean }, 1)
      bet_as(people[2], code, :clean, stake)
    }

    wait(1s)
    ann.click("Skip to the end")
    ann.click("Play again")
    expect ann.is_visible("Start the first rope")
    wait(1s)
    expect headline(bo) == "Every bet is locked. Behold!" and bo.count(css(".winner")) == 0
    expect bo.texts(css(".chips")) == ["12", "10", "8"]
    expect becomes_true(10s, () => headline(bo).starts_with("A knot!"))
    expect bo.texts(css(".gain")) == ["+2", "−1", "−2"]
    expect bo.texts(css(".chips")) == ["14", "9", "6"]

    wait(5.1s)
    for _ in 0..2 {
      expect bo.is_visible("Ann will start a game of 3 ropes.")
      expect bo.texts(css(".winner")) == ["Ann wins with 14 chips"]
      expect bo.texts(css("tbody td:nth-child(2)")) == ["Ann", "Bo", "Cy"]
      expect bo.texts(css("tbody td:nth-child(3)")) == ["14", "9", "6"]
      bo.reload()
    }

    di = open_table(joined("Di"), code)
    expect di.is_visible("Take a seat") and not di.received_text().contains(`"chips":`)
    expect bo.received_text().contains(`"chips":14`)

    ann.click("Start the first rope")
    expect becomes_true(1s, () => bo.texts(css(".chips")) == ["10", "10", "10"])
    expect bo.count(css(".winner, .earlier")) == 0 and ann.count(css(".winner, .earlier")) == 0
  })
}

type Sequel =
  | next_rope
  | next_pull
  | lobby
  | rearranged_lobby
  | next_game
  | dropped_rope
  | dropped_game

// The host of two players carries on from their first rope.
fn carry_on(people: [TestClient], code: Str, sequel: Sequel) {
  if sequel is :lobby | :rearranged_lobby | :next_game | :dropped_game {
    end_as(people[0], code)
    play_again_as(people[0], code)
  }

  if sequel is :next_rope | :next_pull | :next_game | :dropped_rope | :dropped_game {
    start_as(people[0], code)
  }

  if sequel is :dropped_rope | :dropped_game { end_as(people[0], code) }
  if sequel == :next_pull { pull_a_knot(people, code) }
  if sequel == :rearranged_lobby {
    people[0].send(Server.tables.add_assistant(code))
    people[0].send(Server.tables.leave(code))
  }
}

type Watcher = watching | stepping | just_finished | offline

test "however the table moves on, and however far someone had got, they see the verdict" {
  set_time_limit(5m)
  (sequel, watcher) = (each(Sequel.all), each(Watcher.all))
  play(() => {
    people = [joined("Ann"), joined("Bo")]
    code = game_of(people)
    pull_a_knot(people, code)
    bo = open_table(people[1], code)
    if watcher == :offline { bo.set_network(:offline) }
    bet_as(people[0], code, :clean, 1)
    bet_as(people[1], code, :knot, 4)
    wait(1s)
    if watcher == :stepping {
      bo.click("Step forward")
      bo.click("Step back")
    }

    if watcher == :just_finished { bo.click("Skip to the end") }
    carry_on(people, code, sequel)
    if watcher == :offline { bo.set_network(:ok) }
    if watcher == :stepping {
      wait(40s)
      expect headline(bo) == "Every bet is locked. Behold!" and bo.count(css(".gain")) == 0
      bo.click("Skip to the end")
    }

    expect becomes_true(30s, () => headline(bo).starts_with("A knot!"))
    wait(4s)
    expect bo.texts(css(".gain")) == ["−1", "+4"] and bo.is_visible("Catch up")
    wait(1.1s)
    expect bo.count(css(".undoing")) == 0 and not bo.is_visible("Catch up")
  })
}

test "a later rope's showdown takes the place of one that someone has paused" {
  play(() => {
    people = [joined("Ann"), joined("Bo")]
    code = pull_a_clean_rope(people)
    bo = open_table(people[1], code)
    for person in people { bet_as(person, code, :clean, 1) }
    wait(1s)
    bo.click("Step forward")
    carry_on(people, code, :next_pull)
    wait(10s)
    expect headline(bo) == "Two blue loops cancel…"

    for person in people { bet_as(person, code, :knot, 2) }
    expect becomes_true(1s, () => headline(bo) == "Every bet is locked. Behold!")
    expect bo.is_visible("Rope 2 of 5") and bo.texts(css(".chips")) == ["13", "13"]
    expect notice(bo).is_empty()
  })
}

test "a broke player's new chip only shows once they've caught up, and goes if its rope does" {
  play(() => {
    people = [joined("Ann"), joined("Bo")]
    code = game_of(people)
    bo = open_table(people[1], code)
    for _ in 0..2 {
      pull_a_knot(people, code)
      bet_as(people[0], code, :knot, 2)
      bet_as(people[1], code, :clean, 5)
      wait(1s)
      start_as(people[0], code)
    }

    wait(1s)
    expect bo.is_visible("Rope 2 of 5") and bo.texts(css(".chips")) == ["12", "5"]
    bo.click("Skip to the end")
    expect bo.texts(css(".chips")) == ["14", "0"]
    bo.click("Catch up")
    expect bo.texts(css(".chips")) == ["14", "1"]
    end_as(people[0], code)
    wait(1s)
    expect bo.texts(css(".chips")) == ["14", "0"]
  })
}
