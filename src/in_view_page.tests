// What's in a player's window when a rope comes undone, and when the table has something to tell
// them.
import test_tabs { BoundingBox, BrowserTab, css }
import server/scenarios { TestClient, becomes_true, wait }
import ./helpers/pages { headline, open_table }
import ./helpers/players { bet_as, game_of, joined, long_names, start_as }
import ./helpers/ropes { pull_loops, tell_the_truth }
import ./main { play }
import ./playing

with scenarios, test_tabs

// A tab, and the height of its window.
data Device { tab: BrowserTab, height: F64 }

fn Device.new(person: TestClient, code: Str, width: Int, height: Int) -> Device {
  Device { tab: open_table(person, code, window: (width, height)), height: F64(height) }
}

// Whether every match is wholly in the window.
fn Device.shows(self, target: Str) -> Bool {
  @tab.bounding_boxes(target).all(box => box.y >= 0.0 and box.y + box.height <= @height + 0.5)
}

fn Device.notices(self) -> List<BoundingBox> {
  if @tab.count(css(".notice")) == 0 { [] } else { @tab.bounding_boxes(css(".notice")) }
}

// Whether every match is wholly in the window, with no notice over it.
fn Device.shows_clear(self, target: Str) -> Bool {
  notices = @notices()
  @shows(target)
    and @tab.bounding_boxes(target).all(box => not notices.any(notice => notice.overlaps(box)))
}

fn Device.shows_undoing(self) -> Bool { @shows_clear(css(".undoing :is(h1, .rope)")) }

fn Device.is_at_verdict(self) -> Bool {
  headline(@tab).starts_with("A knot!") or headline(@tab).starts_with("Nothing!")
}

// Checks that the undoing is in view from now until its verdict has been there for a second.
fn Device.watch_to_verdict(self) {
  while not @is_at_verdict() {
    expect @shows_undoing()
    wait(0.8s)
  }

  expect @shows_undoing()
  wait(1s)
  expect @shows_undoing()
}

fn Device.lock_a_bet(self) {
  @tab.tap("Bet on a knot")
  @tab.tap("Lock my bet")
}

fn four_people() -> List<TestClient> { [joined("Ann"), joined("Bo"), joined("Cy"), joined("Di")] }

test "someone who scrolled down to lock a bet sees each notice, and the whole undoing" {
  set_time_limit(2m)
  (width, height) = each((390, 664), (375, 667))
  play(() => {
    people = four_people()
    code = game_of(people)
    pull_loops(people, code, 8, tell_the_truth)
    bo = Device(people[1], code, width, height)
    bo.lock_a_bet()
    wait(1m)
    expect bo.shows("Go on without them")

    for seat in [0, 2, 3] { bet_as(people[seat], code, :knot, 1) }
    expect becomes_true(1s, () => headline(bo.tab) == "Every bet is locked. Behold!")
    expect bo.shows_undoing()
    start_as(people[0], code)
    expect becomes_true(1s, () => bo.tab.is_visible("The table has moved on, and it's your move."))
    expect bo.shows(css(".notice p")) and bo.shows("Catch up")
    bo.tab.focus("Catch up")
    bo.watch_to_verdict()
  })
}

test "the rope waits for someone who is typing in the talk" {
  set_time_limit(2m)
  play(() => {
    people = four_people()
    code = game_of(people)
    pull_loops(people, code, 8, tell_the_truth)
    bo = Device(people[1], code, 390, 664)
    bo.lock_a_bet()
    wait(1s)
    bo.tab.tap("Message")
    bo.tab.type("Message", "I knew it")
    for seat in [0, 2, 3] { bet_as(people[seat], code, :knot, 1) }
    for letter in " all along".chars {
      wait(2s)
      expect bo.tab.is_focused("Message") and bo.shows_clear("Message")
      bo.tab.press(if letter == ' ' { "space" } else { "{letter}" })
    }

    bo.tab.tap("Send")
    wait(1s)
    expect bo.tab.texts(css(".message")) == ["You: I knew it all along"]
    expect headline(bo.tab) == "Every bet is locked. Behold!"
    bo.watch_to_verdict()
  })
}

// ## Any window, wherever it's scrolled

fn Device.scroll(self, pixels: F64) {
  @tab.scroll_by(css("html"), 0.0, pixels)
  wait(0.3s)
}

// Checks that this many notices are in the window, each clear of the others, all the way from the
// top of the page to the bottom.
fn Device.check_notices_everywhere(self, count: Int) {
  @scroll(-5000.0)
  for _ in 0..4 {
    notices = @notices()
    expect notices.size == count and @shows(css(".notice"))
    expect notices.all(one => notices.count(other => one.overlaps(other)) == 1)
    expect not @tab.overflows_horizontally(css("html, .notice"))
    @scroll(300.0)
  }

  @scroll(5000.0)
  expect @shows(css(".notice")) and @shows_clear("Message")
}

// What the second player is doing when the rope is shown, and so which notices they'll get.
type Place = at_the_top | at_the_form | at_the_talk | away

const windows = [(320, 568), (375, 667), (390, 844), (667, 375), (1280, 600), (1280, 800)]

test "in any window, wherever it's scrolled, the undoing and every notice are in view" {
  set_time_limit(10m)
  ((width, height), place) = (each(windows), each(Place.all))
  (seats, loops) = if place == :at_the_form { (3, 7) } else { (6, 12) }
  play(() => {
    people = long_names()[..seats].map(name => joined(name))
    code = game_of(people)
    pull_loops(people, code, loops, tell_the_truth)
    device = Device(people[1], code, width, height)
    device.lock_a_bet()
    if place == :away { people[1].send(Server.playing.set_away(code, true)) }
    if place == :at_the_top { device.scroll(-5000.0) }
    if place == :at_the_talk { device.scroll(5000.0) }
    for seat, person in people {
      if seat != 1 { bet_as(person, code, :knot, 1) }
    }

    expect becomes_true(1s, () => headline(device.tab) == "Every bet is locked. Behold!")
    expect device.shows_undoing()
    start_as(people[0], code)
    expect becomes_true(1s, () => device.tab.is_visible("Catch up"))
    device.watch_to_verdict()

    device.check_notices_everywhere(if place == :away { 2 } else { 1 })
  })
}

test "someone who scrolls away from an undoing is left there, until they watch it again" {
  set_time_limit(2m)
  play(() => {
    people = four_people()
    code = game_of(people)
    pull_loops(people, code, 8, tell_the_truth)
    bo = Device(people[1], code, 390, 664)
    for person in people { bet_as(person, code, :knot, 1) }
    expect becomes_true(1s, () => headline(bo.tab) == "Every bet is locked. Behold!")
    bo.scroll(220.0)
    while not bo.is_at_verdict() {
      wait(0.8s)
      expect not bo.shows_undoing()
    }

    bo.tab.tap("Watch again")
    bo.watch_to_verdict()
  })
}

type Finish = sends | erases | leaves_the_field | scrolls_to_the_rope

test "however someone stops typing, they then see the whole undoing, and no notice is in the way" {
  set_time_limit(5m)
  finish = each(Finish.all)
  play(() => {
    people = four_people()
    code = game_of(people)
    pull_loops(people, code, 12, tell_the_truth)
    bo = Device(people[1], code, 375, 667)
    bo.scroll(5000.0)
    bo.tab.type("Message", "I")
    field = bo.tab.bounding_box("Message")
    for person in people { bet_as(person, code, :knot, 1) }
    wait(1s)
    start_as(people[0], code)
    wait(30s)
    expect bo.shows("Catch up") and bo.shows_clear("Message")
    expect (bo.tab.bounding_box("Message").y - field.y).abs() < 1.0

    match finish {
      :sends => bo.tab.press("enter")
      :erases => bo.tab.press("backspace")
      :leaves_the_field => bo.tab.tap(css(".talk h2"))
      :scrolls_to_the_rope => bo.scroll(bo.tab.bounding_box(css(".undoing")).y)
    }

    wait(1s)
    expect headline(bo.tab) == "Every bet is locked. Behold!"
    bo.watch_to_verdict()
  })
}

test "where the talk is beside the rope, typing doesn't hold the undoing up" {
  set_time_limit(2m)
  play(() => {
    people = four_people()
    code = game_of(people)
    pull_loops(people, code, 8, tell_the_truth)
    bo = Device(people[1], code, 1280, 800)
    bo.tab.type("Message", "I knew it")
    for person in people { bet_as(person, code, :knot, 1) }
    expect becomes_true(11s, () => bo.is_at_verdict())
    expect bo.shows_undoing() and bo.tab.is_focused("Message") and bo.shows_clear("Message")
  })
}
