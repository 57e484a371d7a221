// Betting and watching the rope come undone, through the page.
import test_tabs { css }
import server/scenarios { becomes_true, wait }
import ./helpers/pages { headline, open_table }
import ./helpers/players { bet_as, end_as, game_of, joined, play_again_as, start_as }
import ./helpers/ropes { pull_a_clean_rope, pull_a_knot }
import ./main { play }

with scenarios, test_tabs

test "a bet's terms are shown before it's locked, and rivals only see that it is" {
  play(() => {
    people = [joined("Ann"), joined("Bo"), joined("Cy")]
    code = game_of(people)
    pull_a_knot(people, code)
    (ann, bo) = (open_table(people[0], code), open_table(people[1], code))
    expect ann.is_disabled("Lock my bet")
    ann.click("Bet on a knot")
    ann.click("Stake 4 chips")
    expect ann.is_visible("Win 4 chips if you're right, or lose 4.")
    ann.click("Bet on a clean rope")
    expect ann.is_visible("Win 12 chips if you're right, or lose 4.")
    ann.click("Lock my bet")
    expect ann.is_visible("4 chips on a clean rope") and ann.is_visible("Waiting for Bo and Cy.")
    expect becomes_true(1s, () => bo.texts(css(".doing")) == ["Bet locked", "Betting…", "Betting…"])
    expect ann.received_text().contains(`"stake":`) and not bo.received_text().contains(`"stake":`)
  })
}

test "a player isn't offered a stake that they can't afford" {
  play(() => {
    people = [joined("Ann"), joined("Bo")]
    code = game_of(people)
    for _ in 0..2 {
      pull_a_knot(people, code)
      for person in people { bet_as(person, code, :clean, 4) }
      start_as(people[0], code)
    }

    pull_a_knot(people, code)
    ann = open_table(people[0], code)
    expect ann.is_enabled("Stake 2 chips") and ann.is_disabled("Stake 3 chips")
  })
}

test "a clean rope is undone from the inside out, and the chips move only at the end" {
  play(() => {
    people = [joined("Ann"), joined("Bo")]
    code = pull_a_clean_rope(people)
    ann = open_table(people[0], code)
    bet_as(people[0], code, :clean, 4)
    bet_as(people[1], code, :knot, 3)
    expect becomes_true(1s, () => headline(ann) == "Every bet is locked. Behold!")
    expect ann.texts(css(".bet")) == ["4 on a clean rope", "3 on a knot"]
    expect ann.count(css(".loop .arrow")) == 6 and ann.texts(css(".bluff")) == ["Bluff!"]
    expect ann.texts(css(".loop figcaption span")) == ["You", "You", "You", "Bo", "Bo", "Bo"]

    wait(3.5s)
    for undone, color in ["blue", "gold", "red"] {
      expect headline(ann) == "Two {color} loops cancel…"
      expect ann.count(css(".canceling .{color}")) == 2 and ann.count(css(".gone")) == 2 * undone
      expect ann.texts(css(".chips")) == ["10", "10"] and ann.count(css(".gain")) == 0
      expect not ann.is_visible("Start rope 2")
      wait(1.6s)
    }

    expect headline(ann) == "Nothing! The rope comes clean." and ann.count(css(".gone")) == 6
    expect ann.texts(css(".gain")) == ["+12", "−3"] and ann.texts(css(".chips")) == ["22", "7"]
    ann.click("Start rope 2")
    expect ann.is_visible("Rope 2 of 5") and headline(ann) == "Bo's turn"
  })
}

test "someone who arrives after a knot sees the result, and can step through it" {
  play(() => {
    people = [joined("Ann"), joined("Bo")]
    code = game_of(people)
    pull_a_knot(people, code)
    for person in people { bet_as(person, code, :knot, 2) }
    bo = open_table(people[1], code)
    stuck = bo.count(css(".stuck"))
    expect stuck % 2 == 1 and stuck + bo.count(css(".gone")) == 7
    expect headline(bo).starts_with("A knot! {stuck} loop")
    expect bo.is_visible("Ann will start the next rope.")

    bo.click("Watch again")
    bo.click("Step forward")
    bo.click("Step back")
    wait(10s)
    expect headline(bo) == "Every bet is locked. Behold!" and bo.texts(css(".gain")) == ["+2", "+2"]
    bo.click("Skip to the end")
    expect bo.count(css(".stuck")) == stuck
  })
}

test "a tab that slept through the lobby still acts out the next game's first rope" {
  play(() => {
    people = [joined("Ann"), joined("Bo")]
    code = game_of(people)
    pull_a_knot(people, code)
    for person in people { bet_as(person, code, :knot, 2) }
    bo = open_table(people[1], code)
    bo.hide()
    wait(1m)
    end_as(people[0], code)
    play_again_as(people[0], code)
    start_as(people[0], code)
    bo.show()
    pull_a_knot(people, code)
    wait(2s)
    for person in people { bet_as(person, code, :knot, 1) }
    expect becomes_true(1s, () => headline(bo) == "Every bet is locked. Behold!")
  })
}
