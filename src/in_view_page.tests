// What's in a player's window when a rope comes undone, and when the table has something to tell
// them.
import test_tabs { BoundingBox, BrowserTab, css }
import server/scenarios { TestClient, becomes_true, wait }
import ./account { joined }
import ./challenges { pull_claimed_loops }
import ./main { play }
import ./playing { bet_as, game_of }
import ./showdown_page { headline }

with scenarios, test_tabs

// A tab, and the height of its window.
data Device { tab: BrowserTab, height: F64 }

fn open_device(person: TestClient, code: Str, width: Int, height: Int) -> Device {
  tab = person.open_tab("/tables/{code}")
  tab.resize(width, height)
  wait(1s)
  Device { tab, height: F64(height) }
}

// Whether every match is wholly in the window.
fn Device.shows(self, target: Str) -> Bool {
  @tab.bounding_boxes(target).all(box => box.y >= 0.0 and box.y + box.height <= @height + 0.5)
}

fn Device.notices(self) -> List<BoundingBox> {
  if @tab.count(css(".notice")) == 0 { [] } else { @tab.bounding_boxes(css(".notice")) }
}

// Whether every match is wholly in the window, with no notice over it.
fn Device.shows_clear(self, target: Str) -> Bool {
  notices = @notices()
  @shows(target)
    and @tab.bounding_boxes(target).all(box => not notices.any(notice => notice.overlaps(box)))
}

fn Device.shows_undoing(self) -> Bool { @shows_clear(css(".undoing :is(h1, .rope)")) }

fn Device.is_at_verdict(self) -> Bool {
  headline(@tab).starts_with("A knot!") or headline(@tab).starts_with("Nothing!")
}

// Checks that the undoing is in view from now until its verdict has been there for a second.
fn Device.watch_to_verdict(self) {
  while not @is_at_verdict() {
    expect @shows_undoing()
    wait(0.8s)
  }

  expect @shows_undoing()
  wait(1s)
  expect @shows_undoing()
}

fn Device.lock_a_bet(self) {
  @tab.tap("Bet on a knot")
  @tab.tap("Lock my bet")
}

fn four_people() -> List<TestClient> { [joined("Ann"), joined("Bo"), joined("Cy"), joined("Di")] }

test "someone who scrolled down to lock a bet sees each notice, and the whole undoing" {
  set_time_limit(2m)
  (width, height) = each((390, 664), (375, 667))
  play(() => {
    people = four_people()
    code = game_of(people)
    pull_claimed_loops(people, code, 8)
    bo = open_device(people[1], code, width, height)
    bo.lock_a_bet()
    wait(1m)
    expect bo.shows("Go on without them")

    for seat in [0, 2, 3] { bet_as(people[seat], code, :knot, 1) }
    expect becomes_true(1s, () => headline(bo.tab) == "Every bet is locked. Behold!")
    expect bo.shows_undoing()
    people[0].send(Server.playing.start_rope(code))
    expect becomes_true(1s, () => bo.tab.is_visible("The table has moved on, and it's your move."))
    expect bo.shows(css(".notice p")) and bo.shows("Catch up")
    bo.watch_to_verdict()
  })
}

test "the rope waits for someone who is typing in the talk" {
  set_time_limit(2m)
  play(() => {
    people = four_people()
    code = game_of(people)
    pull_claimed_loops(people, code, 8)
    bo = open_device(people[1], code, 390, 664)
    bo.lock_a_bet()
    wait(1s)
    bo.tab.tap("Message")
    bo.tab.type("Message", "I knew it")
    for seat in [0, 2, 3] { bet_as(people[seat], code, :knot, 1) }
    for letter in " all along".chars {
      wait(2s)
      expect bo.tab.is_focused("Message") and bo.shows_clear("Message")
      bo.tab.press(if letter == ' ' { "space" } else { "{letter}" })
    }

    bo.tab.tap("Send")
    wait(1s)
    expect bo.tab.texts(css(".message")) == ["You: I knew it all along"]
    expect headline(bo.tab) == "Every bet is locked. Behold!"
    bo.watch_to_verdict()
  })
}
