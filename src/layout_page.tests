// How a full table with wide names fits, on a phone that's 320 pixels wide, and on a laptop.
import test_tabs { BoundingBox, BrowserTab, css }
import server/scenarios { TestClient, wait }
import ../share/showdown { Patter }
import ./helpers/pages { choose_rival, fits, open_table }
import ./helpers/players { challenge_as, end_as, game_of, joined, long_names }
import ./helpers/ropes { pull_a_told_knot, pull_loops, tie_loops }
import ./main { play }

with scenarios, test_tabs

const small_phone = (320, 640)

fn six_people() -> List<TestClient> { long_names().map(name => joined(name)) }

fn right_of(box: BoundingBox) -> F64 { box.x + box.width }

// Checks that each line of the rope but the last runs up to a bend, which leads to the next line.
// Returns the number of lines.
fn check_bends(tab: BrowserTab) -> Int {
  (pieces, shown) = (tab.bounding_boxes(css(".loop, .gap")), tab.bounding_box(css(".bends")))
  bends =
    tab.bounding_boxes(css(".bend")).filter(bend => bend.y + bend.height <= shown.y + shown.height)
  breaks = List
    .filled_by(pieces.size - 1, at => at + 1)
    .filter(at => pieces[at].y > pieces[at - 1].y + 1.0)
  expect bends.size == breaks.size
  for line, at in breaks {
    (bend, last, first) = (bends[line], pieces[at - 1], pieces[at])
    expect (right_of(bend) - right_of(last) - 14.0).abs() < 1.0
      and (first.x - bend.x - 14.0).abs() < 1.0
    expect last.y < bend.y < last.y + last.height and (first.y - last.y - bend.height).abs() < 1.0
  }

  breaks.size + 1
}

test "a long rope's lines are joined, its buttons cover no loop, and the turn fits its card" {
  (loops, lines) = each((2, 1), (5, 2), (11, 3), (12, 2))
  play(() => {
    people = six_people()
    code = game_of(people)
    tie_loops(people, code, loops)
    tab = open_table(people[loops % 6], code, window: small_phone)
    expect check_bends(tab) == lines
    expect fits(tab, ".turn", parts: ".turn :is(button, input, .segmented)")
    if loops == 12 { return }

    tab.click(css(".hand > :nth-child(1)"))
    for _ in 0..2 {
      drawings = tab.bounding_boxes(css(".loop"))
      for button in tab.bounding_boxes(css(".gap button")) {
        expect not drawings.any(drawing => drawing.overlaps(button))
      }

      expect check_bends(tab) >= lines and fits(tab, ".stage", parts: ".loop, .gap")
      tab.click(if tab.count(css(".preview")) == 0 { "At the end" } else { "At the start" })
      wait(1s)
    }
  })
}

test "a challenge fits from its form to the final scores, and so do the rules" {
  play(() => {
    people = six_people()
    code = game_of(people)
    pull_a_told_knot(people, code, "L T T L T T")
    tab = open_table(people[0], code, window: small_phone)
    tab.click("Bet on a knot")
    choose_rival(tab, long_names()[3])
    expect fits(tab, ".betting", parts: ".betting :is(button, p, b, span)")
      and fits(tab, ".stage", parts: ".stage h1")
    tab.click("Lock my bet")
    expect fits(tab, ".betting", parts: ".betting :is(h2, p)")

    for seat in 1..6 {
      challenge_as(people[seat], code, :knot, 5, long_names()[(seat + 1) % 6], 3)
    }

    wait(2s)
    expect check_bends(tab) == 2
    tab.click("Skip to the end")
    expect fits(tab, ".card:has(.payouts)", parts: ".payouts li, .challenge, .result, .gain")
    expect tab.count(css(".result")) == 6

    end_as(people[0], code)
    wait(1s)
    expect fits(tab, ".scores", parts: ".scores :is(h2, th, td)")
    tab.click(css(".earlier button"))
    expect fits(tab, "dialog", parts: "dialog :is(li, .challenge, .result)")
    tab.click("Close")
    tab.click("How to play")
    expect fits(tab, "dialog", parts: "dialog li")
  })
}

test "the rope and the whole bet form fit a window of 1280 by 800, without scrolling" {
  loops = each(6, 10, 11, 12)
  play(() => {
    people = six_people()
    code = game_of(people)
    pull_loops(people, code, loops, _ => Patter { direction: :left, words: "W".repeat(80) })
    tab = open_table(people[1], code, window: (1280, 800))
    for step in [css(".rival", showing: long_names()[3]), "Bet on a knot", "No challenge"] {
      tab.click(step)
      form = tab.bounding_box(css(".betting"))
      expect tab.bounding_box(css(".logo")).y >= 0.0 and form.y + form.height <= 800.0
      expect fits(tab, ".betting", parts: ".betting :is(button, p)")
        and tab.count(css(".rival")) == 5
    }
  })
}
