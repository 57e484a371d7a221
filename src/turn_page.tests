// Taking turns, through the page.
import test_tabs { BrowserTab, css }
import server/scenarios { becomes_true, wait }
import ../share/cards { Card }
import ./helpers/pages { headline, open_table }
import ./helpers/players { game_of, joined, sight_of, table_of }
import ./helpers/ropes { tie_loops }
import ./main { play }
import ./playing

with scenarios, test_tabs

fn face(card: Card) -> Text { "{card.color.name} {card.direction.name}" }

fn pick_card(tab: BrowserTab, position: Int) {
  tab.click(css(".hand > :nth-child({position + 1})"))
}

test "the host starts a rope, and a loop shows its direction only to whoever tied it" {
  play(() => {
    people = [joined("Ann"), joined("Bo")]
    code = table_of(people)
    (ann, bo) = (open_table(people[0], code), open_table(people[1], code))
    expect not bo.is_visible("Start the first rope")
    ann.click("Start the first rope")
    hand = sight_of(people[0], code).hand
    expect ann.texts(css(".hand button")) == hand.map(face) and ann.is_disabled("Tie the loop")
    expect becomes_true(1s, () => bo.is_visible("Ann's turn")) and not bo.is_visible("Tie the loop")

    pick_card(ann, 3)
    ann.click("Say “right”")
    ann.type("Your patter", "Would I lie?")
    ann.click("Tie the loop")
    expect ann.texts(css(".loop b")) == [face(hand[3])]
    expect ann.count(css(".loop .facing-{hand[3].direction.name}")) == 1
    expect becomes_true(1s, () => bo.is_visible("Your turn"))
    expect bo.texts(css(".loop b")) == ["{hand[3].color.name} ?"]
      and bo.count(css(".loop .arrow")) == 0
    expect bo.texts(css(".bubble")) == ["“right”"]
      and bo.texts(css(".latest q")) == ["Would I lie?"]
    bo.hover(css(".loop"))
    expect becomes_true(1s, () => bo.texts(css("[role=tooltip]")) == ["“Would I lie?”"])
  })
}

test "a loop is previewed and tied in the place that was chosen, once, if the reply is lost" {
  play(() => {
    people = [joined("Ann"), joined("Bo"), joined("Cy")]
    code = game_of(people)
    tie_loops(people, code, 2)
    cy = open_table(people[2], code)
    expect cy.is_visible("Pick a card. The rope needs 4 more loops before anyone can pull.")
    pick_card(cy, 0)
    expect cy.is_disabled("Tie the loop")
    cy.click("Between loops 1 and 2")
    expect cy.texts(css(".loop figcaption span")) == ["Ann", "New", "Bo"]

    cy.set_network(:lost_reply(1))
    cy.click("Tie the loop")
    wait(30s)
    expect cy.texts(css(".loop figcaption span")) == ["Ann", "You", "Bo"]
    expect cy.count(css(".hand button")) == 5 and cy.count(css(".hand [aria-pressed=true]")) == 0
  })
}

test "Pull is offered on a player's turn once six loops are down" {
  play(() => {
    people = [joined("Ann"), joined("Bo")]
    code = game_of(people)
    tie_loops(people, code, 5)
    (ann, bo) = (open_table(people[0], code), open_table(people[1], code))
    expect not bo.is_visible("Pull the rope")
    tie_loops(people, code, 1)
    wait(1s)
    expect not bo.is_visible("Pull the rope")
    ann.click("Pull the rope")
    expect becomes_true(1s, () => bo.is_visible("Ann pulled. Knot or nothing?"))
  })
}

test "a full rope offers nowhere to tie, even to a player who has cards left" {
  play(() => {
    people = [joined("Ann"), joined("Bo"), joined("Cy")]
    code = game_of(people)
    tie_loops(people, code, 12)
    ann = open_table(people[0], code)
    expect ann.is_visible("You can't tie any more. It's time to pull.")
      and ann.is_visible("Pull the rope")
    expect ann.count(css(".gap")) == 0 and ann.count(css(".hand button")) == 2
  })
}

test "a card stays lifted while the pointer rests on its bottom edge" {
  play(() => {
    people = [joined("Ann"), joined("Bo")]
    ann = open_table(people[0], game_of(people))
    (card, hand) = (css(".hand > :nth-child(1)"), css(".hand"))
    ann.resize(1280, 800)
    (resting, row) = (ann.bounding_box(card), ann.bounding_box(hand))
    ann.point_at(hand, resting.x - row.x + resting.width / 2.0, resting.height - 1.0)
    for _ in 0..5 {
      wait(0.2s)
      expect ann.bounding_box(card).y < resting.y - 3.0
    }
  })
}

test "a player who is left alone ties their whole hand, pulls and bets, but can't start again" {
  play(() => {
    people = [joined("Ann"), joined("Bo")]
    code = game_of(people)
    people[1].send(Server.playing.set_away(code, true))
    tie_loops(people[..1], code, 6)
    ann = open_table(people[0], code)
    expect ann.is_visible("You can't tie any more. It's time to pull.")
    expect ann.count(css(".gap")) == 0 and not ann.is_visible("Tie the loop")

    ann.click("Pull the rope")
    ann.click("Bet on a knot")
    expect ann.count(css(".rival")) == 0 and not ann.is_visible("No challenge")
    ann.click("Lock my bet")
    expect headline(ann) == "Every bet is locked. Behold!"
    expect ann.texts(css(".bet")) == ["1 on a knot", "sat out"]

    ann.click("Skip to the end")
    ann.click("Start rope 2")
    expect ann.screen().contains("It takes two to start a rope.")
    expect sight_of(people[0], code).phase == :between_ropes
  })
}
