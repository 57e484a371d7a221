// A host's request that's held up while they play on from another device.
import test_tabs { BrowserTab, css }
import server/scenarios { TestClient, wait }
import ./helpers/pages { open_table }
import ./helpers/players {
  bet_as, chips_seen_by, end_as, game_of, joined, play_again_as, sight_of, start_as, table_of,
}
import ./helpers/ropes { pull_a_knot }
import ./main { play }
import ./tables

with scenarios, test_tabs

const too_late = "The game has moved on since you saw it."

// Plays a knot that leaves Ann and Bo with 12 and 7 chips, if it's a game's first rope.
fn play_first_rope(people: [TestClient], code: Str) {
  pull_a_knot(people, code)
  bet_as(people[0], code, :knot, 2)
  bet_as(people[1], code, :clean, 3)
}

// Presses a button, whose request only arrives after what happens meanwhile.
fn press_late(tab: BrowserTab, button: Str, meanwhile: fn()) {
  tab.set_network(:offline)
  tab.click(button)
  meanwhile()
  tab.set_network(:ok)
  wait(5s)
}

fn ask_to_end_after_first_rope(people: [TestClient]) -> (Text, BrowserTab) {
  code = game_of(people)
  play_first_rope(people, code)
  ann = open_table(people[0], code)
  ann.click("End the game")
  expect ann.has_text(css("dialog"), "Ann wins with 12 chips.")
  (code, ann)
}

test "an ending that arrives after another rope is refused" {
  play(() => {
    people = [joined("Ann"), joined("Bo")]
    (code, ann) = ask_to_end_after_first_rope(people)
    press_late(ann, "End it", () => {
      start_as(people[0], code)
      pull_a_knot(people, code)
      bet_as(people[0], code, :clean, 5)
      bet_as(people[1], code, :knot, 5)
    })

    expect sight_of(people[1], code).phase == :between_ropes and ann.screen().contains(too_late)
    expect chips_seen_by(people[1], code) == [7, 12]
    wait(10s)
    ann.click("Start rope 3")
    expect ann.is_visible("Rope 3 of 5")
  })
}

test "an ending that arrives after the next game's first rope is refused" {
  play(() => {
    people = [joined("Ann"), joined("Bo")]
    (code, ann) = ask_to_end_after_first_rope(people)
    press_late(ann, "End it", () => {
      end_as(people[0], code)
      play_again_as(people[0], code)
      start_as(people[0], code)
      play_first_rope(people, code)
    })

    expect sight_of(people[1], code).phase == :between_ropes and ann.screen().contains(too_late)
  })
}

test "an ending stands if someone only sat down meanwhile" {
  play(() => {
    (people, cy) = ([joined("Ann"), joined("Bo")], joined("Cy"))
    (code, ann) = ask_to_end_after_first_rope(people)
    press_late(ann, "End it", () => cy.send(Server.tables.sit(code)))
    expect ann.texts(css(".winner")) == ["Ann wins with 12 chips"]
  })
}

test "a start of the second rope doesn't start a game from the lobby" {
  play(() => {
    people = [joined("Ann"), joined("Bo")]
    code = game_of(people)
    play_first_rope(people, code)
    ann = open_table(people[0], code)
    press_late(ann, "Start rope 2", () => {
      end_as(people[0], code)
      play_again_as(people[0], code)
    })

    expect sight_of(people[1], code).phase == :gathering and ann.screen().contains(too_late)
  })
}

test "Play again is refused if it arrives at the end of the next game" {
  play(() => {
    people = [joined("Ann"), joined("Bo")]
    code = game_of(people)
    play_first_rope(people, code)
    end_as(people[0], code)
    ann = open_table(people[0], code)
    press_late(ann, "Play again", () => {
      play_again_as(people[0], code)
      start_as(people[0], code)
      play_first_rope(people, code)
      end_as(people[0], code)
    })

    expect sight_of(people[1], code).phase == :over and ann.screen().contains(too_late)
  })
}

test "a start of the first rope deals to someone who sat down meanwhile" {
  play(() => {
    people = [joined("Ann"), joined("Bo"), joined("Cy")]
    code = table_of(people[..2])
    ann = open_table(people[0], code)
    press_late(ann, "Start the first rope", () => people[2].send(Server.tables.sit(code)))
    expect people.map(person => sight_of(person, code).hand.size) == [6, 6, 6]
  })
}
